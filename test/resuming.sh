#!/bin/sh
# Saves seasons on a real disk with the built program, $PROGRAM, and returns to them.
set -eu
. "$(dirname "$0")/helpers/outline.sh"
. "$(dirname "$0")/helpers/save_file.sh"

# All of a line's nights are saved, and the next sitting goes on from the last.
expect_outline 'f4 d3 d5\n' --plain seronera --save season.txt <<'END'
Night 1 of 15     Living 1,000,000   Arrived 0   Lost 0
You are over e4.
You rain on f4.
You rain on d3.
You rain on d5.
Night 4 of 15     Living 821,000   Arrived 0   Lost 179,000
You are over d5.
END
holds season.txt seronera 0 'c3 f4' 'e1 d3' 'g3 d5'

expect_outline 'e3 e4\nlog\n' --save season.txt <<'END'
You return to seronera.
Night 4 of 15     Living 821,000   Arrived 0   Lost 179,000
You are over d5.
You rain on e3.
You rain on e4.
Night 6 of 15     Living 784,000   Arrived 0   Lost 216,000
You are over e4.
The season so far, on seronera:
    in all                       216,000         0
You are over e4.
END

# A later sitting takes up the file that an earlier one left, and saves to it with no warning.
printf '%s\n' 'f3 g4 g1' undo | "$PROGRAM" --save later.txt > out
printf '%s\n' undo g4 'undo 2' e4 quit | "$PROGRAM" --save later.txt >> out
[ "$(grep -c "wasn't saved" out)" = 0 ]
holds later.txt ndutu 4 'i3 e4'

# A finished season resumes, and its last night can be taken back and played again.
won_file 0 > won.txt
expect_outline 'stay\nwhy\nundo\ne7\nboard\nlog\n' --save won.txt <<'END'
You return to seronera.
The plain is empty.
You win: 679,000 stand in the river.
The season is done. (undo, log, quit)
No night is left to play.
The season is done. (undo, log, quit)
No night is left to play.
The season is done. (undo, log, quit)
You take back night 10: e7.
Night 10 of 15     Living 367,000   Arrived 312,000   Lost 321,000
You are over d7.
You rain on e7.
The plain is empty.
You win: 679,000 stand in the river.
Nights taken back: 1
The season is done. (undo, log, quit)
The plain is empty.
You win: 679,000 stand in the river.
Nights taken back: 1
The season is done. (undo, log, quit)
The season so far, on seronera:
    in all                       321,000   679,000
Nights taken back: 1
The season is done. (undo, log, quit)
END
won_file 1 | cmp - won.txt

# The count goes on past the largest machine word.
save_file ndutu 18446744073709551615 'i3 f3' 'i1 g4' > count.txt
expect_outline 'undo\nlog\n' --save count.txt --plain ndutu <<'END'
You return to ndutu.
Night 3 of 15     Living 883,000   Arrived 0   Lost 117,000
You are over g4.
You take back night 2: g4.
Night 2 of 15     Living 943,000   Arrived 0   Lost 57,000
You are over f3.
The season so far, on ndutu:
    in all                        57,000         0
Nights taken back: 18446744073709551616
You are over f3.
END
holds count.txt ndutu 18446744073709551616 'i3 f3'
