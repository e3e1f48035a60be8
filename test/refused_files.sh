#!/bin/sh
# Gives the built program, $PROGRAM, files on a real disk that it has to refuse.
set -eu
. "$(dirname "$0")/helpers/save_file.sh"

# Takes a file, and a pattern for the reason.
refused() {
  status=0
  echo stay | timeout 30 "$PROGRAM" --save "$1" > out 2> err || status=$?
  [ "$status" = 2 ]
  [ ! -s out ]
  grep -q "$2" err
}

# A pipe is refused at once, though nothing will ever be written to it.
mkfifo pipe
refused pipe pipe

# No night can follow the end, though the storm's square and the rain's are the last ones again.
{ won_file 0; echo 'c5 e7'; } > long.txt
cp long.txt before
refused long.txt 'line 14 .* ended'
cmp before long.txt

# A large file of something else is refused.
head -c 100000000 /dev/zero > large
refused large 'line 1 '
