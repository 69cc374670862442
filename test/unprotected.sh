#!/bin/sh
# A house with nothing protected has to be about as quick as it is with a limit that rules nothing
# out, and get layouts that are just as good.
set -eu
examples="$(dirname "$0")/../examples"

# Prints house.json as far as its protected surfaces, and ends it with those in $1.
protecting() {
  sed '/"protected"/,$d' house.json
  echo "\"protected\": [$1]}"
}

# Prints the watts and the warmth of each layout in a report.
figures() {
  awk '/^Layout .*\$/ { print $3, $4 }' "$1"
}

# The allowance for time is wide, since the machine may be busy.
expect_quick() {
  start=$(date +%s)
  protecting '{"name": "Loose", "on": "left_wall", "limit": 1000000}' | "$PROGRAM" compare - > loose
  seconds=$((4 + 4 * ($(date +%s) - start)))
  protecting '' | timeout "$seconds" "$PROGRAM" compare - > out || {
    echo "there's no report within $seconds s, with nothing protected" >&2
    exit 1
  }

  test "$(figures out)" = "$(figures loose)"
  test "$(grep -c 'cut short' out)" = 0
  protecting '' | "$PROGRAM" compare - | cmp - out
}

sed -e 's/\[0.25, 2.25\], "along": [^}]*/[0, 2.25], "along": [0.75, 13.5]/' \
  -e 's/\[5.75, 7.75\], "along": [^}]*/[5.25, 8], "along": [0.5, 13]/' \
  "$examples/wharenui.json" > house.json
expect_quick
grep -q '^Layout 1  15,900   99.9%    36.59  60.28 .* recommended$' out
grep -q '^Layout 2  14,250   99.7%    31.55  57.57 ' out
grep -q '^Layout 3  12,750   99.0%    29.16  52.07 ' out

# Both examples, with fine patches and kinds of night, and targets that are hard or easy to meet.
nights='{"name": "Left", "count": 20, "areas": ["left"], "keep_percent": 50}'
nights="$nights, {\"name\": \"Full\", \"count\": 40, \"areas\": [\"left\", \"right\"]}"
for example in wharenui.json large.json; do
  for target in 40 10; do
    sed -e '/"patch_size"/d' -e "s/\"target\": 40/\"target\": $target/" \
      -e 's/"across": \[0.25,/"name": "left", &/' -e 's/"across": \[[57].75,/"name": "right", &/' \
      -e "s/\"supply_watts\"/\"patch_size\": 0.15, \"nights\": [$nights], &/" \
      "$examples/$example" > house.json
    expect_quick
  done
done
