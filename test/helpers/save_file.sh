# Spells out save files.

# Takes a plain, the count of nights taken back, and each night. Prints the file that has them.
save_file() {
  printf '%s\n' 'The Other Thunder 1' "plain $1" "taken back $2"
  shift 2
  for night in "$@"; do echo "$night"; done
}

# Takes a file, and then the plain, the count and the nights that it has to hold.
holds() {
  file=$1
  shift
  save_file "$@" | diff - "$file"
}

# Takes the count. Prints the file of a season that's won on seronera in ten nights.
won_file() {
  save_file seronera "$1" \
    'c3 f4' 'e1 d3' 'g3 d5' 'i1 e3' 'g3 e4' 'e3 d5' 'c5 e5' 'a7 e6' 'a5 d7' 'c5 e7'
}
