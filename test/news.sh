#!/bin/sh
# Loses half the million with the built program, $PROGRAM, and reads the news.
set -eu

too_late="Fewer than half are left. You can't win now, and no herd can arrive in time."
perhaps="Fewer than half are left. You can't win now. Bring some home if you can."

# Takes a plain, what's typed, and each piece of news that should come.
news() {
  printf "$2" | "$PROGRAM" --plain "$1" > out
  shift 2
  printf '%s\n' "$@" > expected
  grep '^Fewer' out | diff expected -
}

# Five nights are left, and every herd is six steps from the river.
news ndutu 'e4 d6 d3 c1 a1 c1 a1 a1 b1 e1\n' "$too_late"

news ndutu 'e4 f3 e2 d2 c2 a3 b5 a6 b7\n' "$perhaps"
news ndutu 'e6 d5 c6 c7 e6 d6 e7 e4 d5 d5 e6 g6 e5 d7\n' "$perhaps"

# Those who have already arrived don't count. The news comes again when its night is played again.
news grumeti 'e2 d4 c5 b7 a6 b7 a7 a6 b5 b2 stay\nundo 2\nb2\n' "$too_late" "$too_late"
