# A helper for the scripts that type lines of several moves.

# Takes what's typed and then the options. The outline of the replies has to match standard input.
session() {
  typed=$1
  shift
  printf "$typed" | "$PROGRAM" "$@" > out
  grep -E '^(You (rain|take|win|return|are over)|No|Night|Fewer|The (plain|season)|    in all)' out \
    | sed 's/ Where to.*//' > outline
  diff - outline
}
