#!/bin/sh
# Types lines of several moves at the built program, $PROGRAM.
set -eu

# Takes what's typed and then the options. The outline of the replies has to match standard input.
session() {
  typed=$1
  shift
  printf "$typed" | "$PROGRAM" "$@" > out
  grep -E '^(You (rain|take|win|return|are over)|No|Night|Fewer|The (plain|season)|    in all)' out \
    | sed 's/ Where to.*//' > outline
  diff - outline
}

session 'f3 g4\nwhy\nlog\n' <<'END'
Night 1 of 15     Living 1,000,000   Arrived 0   Lost 0
You are over e4.
You rain on f3.
You rain on g4.
Night 3 of 15     Living 883,000   Arrived 0   Lost 117,000
You are over g4.
    in all                       104,000         0
    in all                       256,000   274,000
You are over g4.
The season so far, on ndutu:
    in all                       117,000         0
You are over g4.
END

session '  F3   g4 Stay g1 \nlog\n' <<'END'
Night 1 of 15     Living 1,000,000   Arrived 0   Lost 0
You are over e4.
You rain on f3.
You rain on g4.
You rain on g4.
You rain on g1.
Night 5 of 15     Living 780,000   Arrived 0   Lost 220,000
You are over g1.
The season so far, on ndutu:
    in all                       220,000         0
You are over g1.
END

session 'f3 g4 g1\nundo\nundo 2\nf3 g4\nlog\n' <<'END'
Night 1 of 15     Living 1,000,000   Arrived 0   Lost 0
You are over e4.
You rain on f3.
You rain on g4.
You rain on g1.
Night 4 of 15     Living 812,000   Arrived 0   Lost 188,000
You are over g1.
You take back night 3: g1.
Night 3 of 15     Living 883,000   Arrived 0   Lost 117,000
You are over g4.
You take back nights 1 to 2: f3 g4.
Night 1 of 15     Living 1,000,000   Arrived 0   Lost 0
You are over e4.
You rain on f3.
You rain on g4.
Night 3 of 15     Living 883,000   Arrived 0   Lost 117,000
You are over g4.
The season so far, on ndutu:
    in all                       117,000         0
Nights taken back: 3
You are over g4.
END

session 'stay stay stay stay stay stay stay stay stay\n' --plain grumeti <<'END'
Night 1 of 15     Living 1,000,000   Arrived 0   Lost 0
You are over d4.
You rain on d4.
You rain on d4.
You rain on d4.
You rain on d4.
You rain on d4.
You rain on d4.
You rain on d4.
You rain on d4.
Fewer than half are left. You can't win now, but you can still bring some home.
You rain on d4.
Night 10 of 15     Living 413,000   Arrived 0   Lost 587,000
You are over d4.
END

session 'f4 d3 d5 e3 e4 d5 e5 e6 d7 e7 e6 stay\ne6 e5\nlog\n' --plain seronera <<'END'
Night 1 of 15     Living 1,000,000   Arrived 0   Lost 0
You are over e4.
You rain on f4.
You rain on d3.
You rain on d5.
You rain on e3.
You rain on e4.
You rain on d5.
You rain on e5.
You rain on e6.
You rain on d7.
You rain on e7.
The plain is empty.
You win: 679,000 stand in the river.
The season is done. (undo, log, quit)
No night is left to play.
The season is done. (undo, log, quit)
The season so far, on seronera:
    in all                       321,000   679,000
The season is done. (undo, log, quit)
END

session 'f4 d3 d5\n' --plain seronera --save season.txt <<'END'
Night 1 of 15     Living 1,000,000   Arrived 0   Lost 0
You are over e4.
You rain on f4.
You rain on d3.
You rain on d5.
Night 4 of 15     Living 821,000   Arrived 0   Lost 179,000
You are over d5.
END
printf '%s\n' 'The Other Thunder 1' 'plain seronera' 'taken back 0' 'c3 f4' 'e1 d3' 'g3 d5' \
  | cmp - season.txt

session 'e3 e4\nlog\n' --save season.txt <<'END'
You return to seronera.
Night 4 of 15     Living 821,000   Arrived 0   Lost 179,000
You are over d5.
You rain on e3.
You rain on e4.
Night 6 of 15     Living 784,000   Arrived 0   Lost 216,000
You are over e4.
The season so far, on seronera:
    in all                       216,000         0
You are over e4.
END
