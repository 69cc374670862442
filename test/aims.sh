#!/bin/sh
# Runs the example house with each side mount listed a second time, facing straight down. The search
# has to finish on these 27 mounts, and choose at most one aim at each place.
set -eu
house="$(dirname "$0")/../examples/wharenui.json"

sed -E '/"name": "(left|right) /{N; p; s/", "heaters"/ down&/; s/, "aim": [^}]*[}]//;}' "$house" |
  "$PROGRAM" compare - > out
grep -q '^Layout 1  *12,000  *98.0% .* recommended$' out
grep -q '^Layout 2  *10,800  *97.5% ' out
grep -q '^Layout 3  *9,600  *94.9% ' out
grep -q '^No safe layout reaches the target everywhere.$' out
awk '/^Layout .:/ { layout = $2 } /^Four big strips:/ { exit }
  $2 ~ /^(left|right)$/ && seen[layout, $2, $3]++ { exit 1 }' out
