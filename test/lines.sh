#!/bin/sh
# Types lines of several moves at the built program, $PROGRAM. Lines that reach the ending are in
# season_on_one_line.sh.
set -eu
. "$(dirname "$0")/helpers/outline.sh"

# Only a line's last night has its plain drawn, and why and log go by all of its nights.
expect_outline 'f3 g4\nwhy\nlog\n' <<'END'
Night 1 of 15     Living 1,000,000   Arrived 0   Lost 0
You are over e4.
You rain on f3.
You rain on g4.
Night 3 of 15     Living 883,000   Arrived 0   Lost 117,000
You are over g4.
    in all                       104,000         0
    in all                       256,000   274,000
You are over g4.
The season so far, on ndutu:
    in all                       117,000         0
You are over g4.
END

# Case and spaces don't matter, and stay is a move like any other.
expect_outline '  F3   g4 Stay g1 \nlog\n' <<'END'
Night 1 of 15     Living 1,000,000   Arrived 0   Lost 0
You are over e4.
You rain on f3.
You rain on g4.
You rain on g4.
You rain on g1.
Night 5 of 15     Living 780,000   Arrived 0   Lost 220,000
You are over g1.
The season so far, on ndutu:
    in all                       220,000         0
You are over g1.
END

# Undo counts in nights, and not in lines.
expect_outline 'f3 g4 g1\nundo\nundo 2\nf3 g4\nlog\n' <<'END'
Night 1 of 15     Living 1,000,000   Arrived 0   Lost 0
You are over e4.
You rain on f3.
You rain on g4.
You rain on g1.
Night 4 of 15     Living 812,000   Arrived 0   Lost 188,000
You are over g1.
You take back night 3: g1.
Night 3 of 15     Living 883,000   Arrived 0   Lost 117,000
You are over g4.
You take back nights 1 to 2: f3 g4.
Night 1 of 15     Living 1,000,000   Arrived 0   Lost 0
You are over e4.
You rain on f3.
You rain on g4.
Night 3 of 15     Living 883,000   Arrived 0   Lost 117,000
You are over g4.
The season so far, on ndutu:
    in all                       117,000         0
Nights taken back: 3
You are over g4.
END

# News is told with its own night, even in the middle of a line.
expect_outline 'stay stay stay stay stay stay stay stay stay\n' --plain grumeti <<'END'
Night 1 of 15     Living 1,000,000   Arrived 0   Lost 0
You are over d4.
You rain on d4.
You rain on d4.
You rain on d4.
You rain on d4.
You rain on d4.
You rain on d4.
You rain on d4.
You rain on d4.
Fewer than half are left. You can't win now. Bring some home if you can.
You rain on d4.
Night 10 of 15     Living 413,000   Arrived 0   Lost 587,000
You are over d4.
END
