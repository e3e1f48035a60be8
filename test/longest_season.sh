#!/bin/sh
# Plays all fifteen nights with the built program, $PROGRAM, and then resumes them. The second
# sitting has to answer just as the first did, apart from the count of nights taken back.
set -eu

{ yes stay | head -n 15; printf '%s\n' undo board why log stay; } | "$PROGRAM" --save full.txt > played
[ "$(wc -l < full.txt)" = 18 ]
printf '%s\n' undo board why log stay | "$PROGRAM" --save full.txt > resumed
sed -n '/^You take back/,$p' played | sed 's/taken back: 1$/taken back: 2/' > expected
sed -n '/^You take back/,$p' resumed | diff expected -
grep -q '^The dry storm wins' expected
