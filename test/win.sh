#!/bin/sh
# Wins a whole game on each plain with the built program, $PROGRAM. The storm always answers the
# same way, so a change to the rules or to its search may call for new moves here.
set -eu

win() {
  plain=$1
  arrived=$2
  shift 2
  printf '%s\n' "$@" | "$PROGRAM" --plain "$plain" > out
  verdict=$(tail -n 1 out)
  if [ "$verdict" != "You win: $arrived stand in the river." ]; then
    echo "$plain: expected a win with $arrived, but got: $verdict"
    exit 1
  fi

  # Each night prints one tally and the ending another, and each of them totals a million.
  tr -d , < out | awk -v expected=$(($# + 1)) '
    /Living/ { seen += 1; if ($(NF - 4) + $(NF - 2) + $NF != 1000000) { print; wrong = 1 } }
    END { exit wrong || seen != expected }'

  # Everything fits an 80-column terminal.
  awk 'length > 80 { print; wrong = 1 } END { exit wrong }' out
}

win ndutu 623,000 e4 d6 c5 c6 e6 d7 f6 g7 g4 g4 g4 f3 f6 g5 f7
win seronera 675,000 e4 d3 d5 e5 b5 e5 c4 c5 b5 d5 c6 c7
win grumeti 604,000 c3 e2 c3 d3 d5 a5 d5 e6 e4 e6 d7 b6 d7
