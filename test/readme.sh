#!/bin/sh
# Plays README.md's example with the built program, $PROGRAM.
set -eu

# The example has the line that's typed, and leaves out the welcome and the farewell.
sed -n '/^```text$/,/^```$/p' "$(dirname "$0")/../README.md" | grep -v -x -e '```.*' -e f3 > shown
echo f3 | "$PROGRAM" | sed -n '/^Night 1 of/,/^You are over f3/p' > played
[ -s played ]
diff shown played
