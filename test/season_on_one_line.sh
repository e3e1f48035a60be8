#!/bin/sh
# Gives the built program, $PROGRAM, a whole season on one line.
set -eu
. "$(dirname "$0")/helpers/outline.sh"

# All fifteen nights leave the same file, ending and log as the same moves do one at a time.
moves='e4 d6 c5 c6 e6 d7 f6 g7 g4 stay stay f3 f6 g5 f7'
printf '%s\n' $moves log | "$PROGRAM" --save slowly.txt | sed -n '/^You rain on f7/,$p' > slowly
printf '%s\n' "$moves" log | "$PROGRAM" --save at_once.txt | sed -n '/^You rain on f7/,$p' > at_once
cmp slowly.txt at_once.txt
diff slowly at_once
grep -q '^You win: 513,000' at_once

# The moves that are left at the ending are dropped.
expect_outline 'f4 d3 d5 e3 e4 d5 e5 e6 d7 e7 e6 stay\ne6 e5\nlog\n' --plain seronera <<'END'
Night 1 of 15     Living 1,000,000   Arrived 0   Lost 0
You are over e4.
You rain on f4.
You rain on d3.
You rain on d5.
You rain on e3.
You rain on e4.
You rain on d5.
You rain on e5.
You rain on e6.
You rain on d7.
You rain on e7.
The plain is empty.
You win: 679,000 stand in the river.
The season is done. (undo, log, quit)
No night is left to play.
The season is done. (undo, log, quit)
The season so far, on seronera:
    in all                       321,000   679,000
The season is done. (undo, log, quit)
END
