#!/bin/sh
# Gives the built program, $PROGRAM, input that no player would type.
set -eu

# A line of 10 MB, and one that isn't text, are refused without costing a night.
{ head -c 10000000 /dev/zero | tr '\0' 'x'; printf '\n\377\000\033[2J\n'; } | "$PROGRAM" > out
[ "$(grep -c "don't know that sound" out)" = 2 ]
[ "$(grep -c '^Night' out)" = 1 ]

# Input that never stops doesn't outlast the season.
yes stay | "$PROGRAM" > out
[ "$(grep -c '^Night' out)" = 15 ]
tail -n 1 out | grep -q '^The dry storm wins'
