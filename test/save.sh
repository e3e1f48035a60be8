#!/bin/sh
# Gives the built program, $PROGRAM, save files on a real disk.
set -eu

refused() {
  status=0
  echo stay | timeout 30 "$PROGRAM" --save "$1" > out 2> err || status=$?
  [ "$status" = 2 ]
  [ ! -s out ]
  grep -q "$2" err
}

# A pipe is refused at once, though nothing will ever be written to it.
mkfifo pipe
refused pipe pipe
