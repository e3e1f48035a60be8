#!/bin/sh
# Wins a whole game on each plain with the built program, $PROGRAM. The storm always answers the
# same way, so a change to the rules or to its search may call for new moves here.
set -eu

win() {
  plain=$1
  arrived=$2
  shift 2
  printf '%s\n' "$@" | "$PROGRAM" --plain "$plain" > out
  # The verdict is followed by the prompt and the reply to quit, which take five lines.
  verdict=$(tail -n 6 out | head -n 1)
  if [ "$verdict" != "You win: $arrived stand in the river." ]; then
    echo "$plain: expected a win with $arrived, but got: $verdict"
    exit 1
  fi

  # Each night prints one tally, as do the ending and quitting, and each of them totals a million.
  tr -d , < out | awk -v expected=$(($# + 2)) '
    /Living/ { seen += 1; if ($(NF - 4) + $(NF - 2) + $NF != 1000000) { print; wrong = 1 } }
    END { exit wrong || seen != expected }'

  # Everything fits an 80-column terminal.
  awk 'length > 80 { print; wrong = 1 } END { exit wrong }' out
}

win ndutu 513,000 e4 d6 c5 c6 e6 d7 f6 g7 g4 g4 g4 f3 f6 g5 f7
win seronera 679,000 f4 d3 d5 e3 e4 d5 e5 e6 d7 e7
win grumeti 593,000 c4 d4 f3 e4 e3 f5 e4 f5 g4 f6 c6 e7 e7
