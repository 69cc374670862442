#!/bin/sh
# Runs the example house with nearly the most patches that are allowed.
set -eu
house="$(dirname "$0")/../examples/wharenui.json"

sed 's/"supply_watts"/"patch_size": 0.115, &/' "$house" | "$PROGRAM" compare - > out
grep -q 'in 31,480 patches' out

# Finer patches tighten the ceiling on the post, which admits a slightly better layout.
grep -q '^Layout 1  *10,800  *97.6% .* recommended$' out
