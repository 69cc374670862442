#!/bin/sh
# Runs the example house through the built program, whose vector instructions the tests only imitate.
set -eu
house="$(dirname "$0")/../examples/wharenui.json"

"$PROGRAM" compare "$house" > out
grep -q '^Layout 1  *10,950  *97.7% .* \$31.54  \$1,892.16  recommended$' out
grep -q '^No safe layout reaches the target everywhere.$' out
grep -q '^Four big strips .* OVER A LIMIT$' out

# Only the committee's own layout, which comes last, has a surface that's over its limit.
test "$(sed '/^Four big strips:/q' out | grep -c 'OVER$')" = 0

# Larger patches keep the plain calculation to a few seconds.
sed 's/"supply_watts"/"patch_size": 0.5, &/' "$house" | "$PROGRAM" check - > out
grep -q '^They all match.$' out
