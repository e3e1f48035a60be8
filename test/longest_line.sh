#!/bin/sh
# Gives the built program, $PROGRAM, all fifteen nights on one line. That has to leave the same file,
# ending and log as the same moves do one at a time.
set -eu

moves='e4 d6 c5 c6 e6 d7 f6 g7 g4 stay stay f3 f6 g5 f7'
printf '%s\n' $moves log | "$PROGRAM" --save slowly.txt | sed -n '/^You rain on f7/,$p' > slowly
printf '%s\n' "$moves" log | "$PROGRAM" --save at_once.txt | sed -n '/^You rain on f7/,$p' > at_once
cmp slowly.txt at_once.txt
diff slowly at_once
grep -q '^You win: 513,000' at_once
