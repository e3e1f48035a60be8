#!/bin/sh
# Types lines of several moves at the built program, $PROGRAM, past the ending and with --save.
set -eu
. "$(dirname "$0")/session.sh"

session 'f4 d3 d5 e3 e4 d5 e5 e6 d7 e7 e6 stay\ne6 e5\nlog\n' --plain seronera <<'END'
Night 1 of 15     Living 1,000,000   Arrived 0   Lost 0
You are over e4.
You rain on f4.
You rain on d3.
You rain on d5.
You rain on e3.
You rain on e4.
You rain on d5.
You rain on e5.
You rain on e6.
You rain on d7.
You rain on e7.
The plain is empty.
You win: 679,000 stand in the river.
The season is done. (undo, log, quit)
No night is left to play.
The season is done. (undo, log, quit)
The season so far, on seronera:
    in all                       321,000   679,000
The season is done. (undo, log, quit)
END

session 'f4 d3 d5\n' --plain seronera --save season.txt <<'END'
Night 1 of 15     Living 1,000,000   Arrived 0   Lost 0
You are over e4.
You rain on f4.
You rain on d3.
You rain on d5.
Night 4 of 15     Living 821,000   Arrived 0   Lost 179,000
You are over d5.
END
printf '%s\n' 'The Other Thunder 1' 'plain seronera' 'taken back 0' 'c3 f4' 'e1 d3' 'g3 d5' \
  | cmp - season.txt

session 'e3 e4\nlog\n' --save season.txt <<'END'
You return to seronera.
Night 4 of 15     Living 821,000   Arrived 0   Lost 179,000
You are over d5.
You rain on e3.
You rain on e4.
Night 6 of 15     Living 784,000   Arrived 0   Lost 216,000
You are over e4.
The season so far, on seronera:
    in all                       216,000         0
You are over e4.
END
