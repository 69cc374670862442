#!/bin/sh
# Runs the large example through the built program. It has 22 mounts, and its search has to finish.
set -eu

"$PROGRAM" compare "$(dirname "$0")/../examples/large.json" > out
grep -q '^Layout 1  *19,200  *98.5% .* recommended$' out
grep -q '^Layout 2  *17,250  *97.5% ' out
grep -q '^Layout 3  *15,450  *94.2% ' out
grep -q '^No safe layout reaches the target everywhere.$' out
test "$(grep -c 'OVER$' out)" = 0
