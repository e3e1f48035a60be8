#!/bin/sh
# Reads what the built program, $PROGRAM, says as the rain wins in each of two ways.
set -eu
. "$(dirname "$0")/helpers/outline.sh"

# A win that empties the plain.
expect_outline 'c4 d4 f3 e4 e3 f5 e4 f5 g4 f6 c6 e7\ne7\ntry e7\n' --plain grumeti <<'END'
Night 1 of 15     Living 1,000,000   Arrived 0   Lost 0
You are over d4.
You rain on c4.
You rain on d4.
You rain on f3.
You rain on e4.
You rain on e3.
You rain on f5.
You rain on e4.
You rain on f5.
You rain on g4.
You rain on f6.
You rain on c6.
You rain on e7.
Night 13 of 15     Living 205,000   Arrived 388,000   Lost 407,000
You are over e7.
You rain on e7.
The plain is empty.
You win: 593,000 stand in the river.
The season is done. (undo, log, quit)
No night is left to play.
The season is done. (undo, log, quit)
END
expect_ending <<'END'
The plain is empty.
Living 0   Arrived 593,000   Lost 407,000

  "Four nights ago I said twenty-three thousand. Count them."
  "They will never know which of us it was. I will."

You win: 593,000 stand in the river.
END

# A win with a herd still on the plain after night 15.
expect_outline 'e4 d6 c5 c6 e6 d7 f6 g7 g4 g4 g4 f3 f6 g5 f7 a1\n' <<'END'
Night 1 of 15     Living 1,000,000   Arrived 0   Lost 0
You are over e4.
You rain on e4.
You rain on d6.
You rain on c5.
You rain on c6.
You rain on e6.
You rain on d7.
You rain on f6.
You rain on g7.
Half the million has reached the river. You have won. Bring the rest if you can.
You rain on g4.
You rain on g4.
You rain on g4.
You rain on f3.
You rain on f6.
You rain on g5.
You rain on f7.
The season is over.
You win: 513,000 stand in the river.
The season is done. (undo, log, quit)
END
expect_ending <<'END'
The season is over.
Living 99,000   Arrived 513,000   Lost 388,000

  "Four nights ago I said thirteen thousand. It was twenty-four thousand."
  "They will never know which of us it was. I will."

You win: 513,000 stand in the river.
END
