#!/bin/sh
# Takes the built program, $PROGRAM, through the life of a small store. It runs in an empty folder.
set -eu

# Usage: expect_output TEXT COMMAND...
expect_output() {
  printf "$1" > expected
  shift
  "$PROGRAM" archive "$@" > actual
  diff expected actual
}

mvs=$(printf '\341\240\216')
printf 'ᠬᠠᠷ%sᠠ ᠮᠣᠷᠢ\n' "$mvs" > horse.txt
printf 'ᠨᠠᠷᠠᠨ ᠰᠠᠷ%sᠠ\n' "$mvs" > sky.txt

"$PROGRAM" archive init
"$PROGRAM" archive add horse.txt
"$PROGRAM" archive add sky.txt
expect_output 'horse.txt\t29\t1\nsky.txt\t32\t2\n' list
