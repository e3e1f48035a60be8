# Plays a sitting from start to finish, and checks the gist of its replies.

# Takes what's typed and then the options. Standard input has the lines that the replies should
# have, less the welcome, the plains, the herds' steps, the storm's words and the prompt's question.
# The whole output is left in `out`.
expect_outline() {
  typed=$1
  shift
  printf "$typed" | "$PROGRAM" "$@" > out
  sed '1,/Type help for the rules\.$/d' out \
    | grep -E '^(You|No|Night|Fewer|Half|The (plain|season|dry storm wins)|    in all)' \
    | sed 's/ Where to? (a square, stay, try SQUARE, why, undo, help, quit)$//' > outline
  diff - outline
}

# Standard input has the ending that `out` should have, from its first line to the verdict.
expect_ending() {
  awk '/^The (plain is empty|season is over)/, /^(You win|The dry storm wins)/' out > ending
  diff - ending
}
