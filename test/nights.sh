#!/bin/sh
# Runs both larger examples through the built program with kinds of night. Every search has to finish.
set -eu
examples="$(dirname "$0")/../examples"

# Names a house's two sleeping areas, and gives it the nights in $2.
with_nights() {
  sed -e 's/"across": \[0.25,/"name": "left", &/' -e 's/"across": \[[57].75,/"name": "right", &/' \
    -e "s/\"supply_watts\"/\"nights\": [$2], &/" "$examples/$1"
}

with_nights wharenui.json '{"name": "Left", "count": 60, "areas": ["left"]}' |
  "$PROGRAM" compare - --layouts 1 > out
grep -q '^Layout 1  *10,950 .* \$1,892.16  \$1,010.88  recommended$' out
grep -q '^  *Left  *60  5,850  *97.2% ' out

# The ten nights range from one that needs few of the heaters to one that needs nearly all.
nights='{"name": "One side", "count": 6, "areas": ["right"]}'
for share in 10 20 30 40 50 60 70 80 90; do
  nights="$nights, {\"name\": \"Keep $share\", \"count\": 6, \"areas\": [\"left\", \"right\"]"
  nights="$nights, \"keep_percent\": $share}"
done

with_nights large.json "$nights" | "$PROGRAM" compare - > out
test "$(grep -c '^  *Keep ' out)" = 27
test "$(grep -c 'cut short\|falls short' out)" = 0
grep -q '^  *Keep 30  *6  *8,700  *57.4% .*  1 3 5 8 11 14 17$' out
grep -q '^  *Keep 50  *6  *12,000  *76.3% .*  2 3 4 5 8 10 12 13 15 17$' out

# The same nights keep mounts 1 and 3 on. Keep 30 above had both on already, so it mustn't change.
keeping=$(echo "$nights" | sed 's/"count": 6/&, "always_on": ["left 3", "left 1"]/g')
with_nights large.json "$keeping" | "$PROGRAM" compare - --layouts 1 > out
test "$(grep -c '\$.*  1 \(2 \)\?3\( \|$\)' out)" = 10
test "$(grep -c 'cut short\|falls short\|To stay within' out)" = 0
grep -q '^  *Keep 30  *6  *8,700  *57.4% .*  1 3 5 8 11 14 17$' out
