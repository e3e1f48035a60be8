# Keeps games open and talks to them a line at a time, so that their file can change meanwhile. A
# game is named by the descriptor that types at it, and the next descriptor reads its replies.
first=3
second=5
unsaved="Your season wasn't saved."
changed="Your season wasn't saved, because its file has changed."

# Reads a game's reply, as far as its prompt or the end of its output.
listen() {
  while IFS= read -r line; do
    printf '%s\n' "$line"
    case $line in *'quit)') break ;; esac
  done <&$(($1 + 1)) > reply
}

# Takes a game and its file.
sit_down() {
  mkfifo typed told
  timeout 120 "$PROGRAM" --save "$2" < typed > told 3>&- 4>&- 5>&- 6>&- &
  echo $! > "pid$1"
  eval "exec $1> typed $(($1 + 1))< told"
  rm typed told
  listen "$1"
}

# The latest reply has to begin with these lines, after its blank one.
begins() {
  printf '%s\n' '' "$@" > expected
  head -n $(($# + 1)) reply | diff expected -
}

# Takes a game, what's typed at it, and the lines that its reply has to begin with.
say() {
  echo "$2" >&"$1"
  listen "$1"
  shift 2
  begins "$@"
}

# Ends a game's input. It has to exit with the given code.
leave() {
  eval "exec $1>&-"
  listen "$1"
  status=0
  wait "$(cat "pid$1")" || status=$?
  [ "$status" = "$2" ]
}
