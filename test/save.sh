#!/bin/sh
# Gives the built program, $PROGRAM, save files on a real disk.
set -eu

refused() {
  status=0
  echo stay | timeout 30 "$PROGRAM" --save "$1" > out 2> err || status=$?
  [ "$status" = 2 ]
  [ ! -s out ]
  grep -q "$2" err
}

# A pipe is refused at once, though nothing will ever be written to it.
mkfifo pipe
refused pipe pipe

# A finished season resumes, and its last night can be taken back and played again.
season() {
  printf '%s\n' 'The Other Thunder 1' 'plain seronera' "taken back $1" \
    'c3 f4' 'e1 d3' 'g3 d5' 'i1 e3' 'g3 e4' 'e3 d5' 'c5 e5' 'a7 e6' 'a5 d7' 'c5 e7'
}

season 0 > won.txt
printf '%s\n' stay why undo e7 board log | "$PROGRAM" --save won.txt > out
season 1 | cmp - won.txt
cat > expected <<'END'
You return to seronera.
You win: 679,000 stand in the river.
The season is done. (undo, log, quit)
No night is left to play.
The season is done. (undo, log, quit)
No night is left to play.
The season is done. (undo, log, quit)
You take back night 10: e7.
Night 10 of 15     Living 367,000   Arrived 312,000   Lost 321,000
You are over d7. Where to? (a square, stay, try SQUARE, why, undo, help, quit)
You rain on e7.
You win: 679,000 stand in the river.
Nights taken back: 1
The season is done. (undo, log, quit)
You win: 679,000 stand in the river.
Nights taken back: 1
The season is done. (undo, log, quit)
The season so far, on seronera:
    in all                       321,000   679,000
Nights taken back: 1
The season is done. (undo, log, quit)
END
tail -n +7 out | grep -E '^(You|No|Night|The season|    in all)' | diff expected -

# No night can follow the end, though the storm's square and the rain's are the last ones again.
{ season 0; echo 'c5 e7'; } > long.txt
cp long.txt before
refused long.txt 'line 14 .* ended'
cmp before long.txt

# A large file of something else is refused.
head -c 100000000 /dev/zero > large
refused large 'line 1 '
