#!/bin/sh
# Reads what the built program, $PROGRAM, says as the rain loses in each of two ways.
set -eu
. "$(dirname "$0")/helpers/outline.sh"

# A loss in which some arrive.
expect_outline 'd4 d6 d7 b6 b6 a7 a7 c7 e7 b7 e7 b7 d7 c7\nwhy\ne7\n' <<'END'
Night 1 of 15     Living 1,000,000   Arrived 0   Lost 0
You are over e4.
You rain on d4.
You rain on d6.
You rain on d7.
You rain on b6.
You rain on b6.
You rain on a7.
You rain on a7.
You rain on c7.
You rain on e7.
You rain on b7.
Fewer than half are left. You can't win now. Bring some home if you can.
You rain on e7.
You rain on b7.
You rain on d7.
You rain on c7.
Night 15 of 15     Living 178,000   Arrived 216,000   Lost 606,000
You are over c7.
    in all                             0         0
    in all                        20,000         0
You are over c7.
You rain on e7.
The season is over.
The dry storm wins: you are 284,000 short.
The season is done. (undo, log, quit)
END
expect_ending <<'END'
The season is over.
Living 178,000   Arrived 216,000   Lost 606,000

  "Four nights ago I said sixty-seven thousand. Count them."
  "Some of them drank. They will tell the calves that thunder means water."

The dry storm wins: you are 284,000 short.
END

# On that game's night 15, why had only one move to hide.
sed -n '/^The line behind tonight/,/^You are over/p' out | sed '$d' > why
diff - why <<'END'
The line behind tonight's prophecy. Your own move stays hidden.
     night     storm      rain  lie down    arrive
        15        c7         ?         0         0
    in all                             0         0

The line behind last night's:
     night     storm      rain  lie down    arrive
        14        c5        d4    20,000         0
        15        c7        c2         0         0
    in all                        20,000         0

END

# A loss in which none do.
expect_outline 'e6 d4 d6 b7 c7 b5 b6 c7 d7 g7 f7 h7 f7 c7 e7\n' --plain seronera <<'END'
Night 1 of 15     Living 1,000,000   Arrived 0   Lost 0
You are over e4.
You rain on e6.
You rain on d4.
You rain on d6.
You rain on b7.
You rain on c7.
You rain on b5.
You rain on b6.
You rain on c7.
Fewer than half are left. You can't win now. Bring some home if you can.
You rain on d7.
You rain on g7.
You rain on f7.
You rain on h7.
You rain on f7.
You rain on c7.
You rain on e7.
The season is over.
The dry storm wins: you are 500,000 short.
The season is done. (undo, log, quit)
END
expect_ending <<'END'
The season is over.
Living 226,000   Arrived 0   Lost 774,000

  "Four nights ago I said eighty-one thousand. It was one hundred and
   fourteen thousand."
  "I only ever made a sound. They did the rest."

The dry storm wins: you are 500,000 short.
END
