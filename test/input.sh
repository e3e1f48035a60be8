#!/bin/sh
# Gives the built program, $PROGRAM, input that no player would type.
set -eu

# A line of 10 MB, and one that isn't text, are refused without costing a night.
{ head -c 10000000 /dev/zero | tr '\0' 'x'; printf '\n\377\000\033[2J\n'; } | "$PROGRAM" > out
[ "$(grep -c "don't know that sound" out)" = 2 ]
[ "$(grep -c '^Night' out)" = 1 ]

# Moves that go on long after the ending play no more nights.
yes stay | head -n 100015 | "$PROGRAM" > out
[ "$(grep -c '^Night' out)" = 15 ]
[ "$(grep -c '^The dry storm wins' out)" = 1 ]
[ "$(grep -c '^No night is left to play' out)" = 100000 ]

# A line of 10 MB of moves plays the season, and drops the rest. One slip at its end spoils it all.
yes stay | head -n 2000000 | tr '\n' ' ' > moves
{ cat moves; echo moo; cat moves; echo; cat moves; } | "$PROGRAM" > out
[ "$(grep -c "don't know that sound" out)" = 1 ]
[ "$(grep -c '^You rain on' out)" = 15 ]
[ "$(grep -c '^Night' out)" = 1 ]
[ "$(grep -c '^The dry storm wins' out)" = 1 ]
[ "$(grep -c '^No night is left to play' out)" = 1 ]
