#!/bin/sh
# Times the built program, $PROGRAM, with the standard table and with one that ignores thousands of
# scattered characters, out of order and on both sides of the text's own.
set -eu

printf 'U+%X\n' $(seq 12000 -2 8000) $(seq 768 2 4768) > table
printf 'U+%X..U+10FFFF\n' $(seq 65536 67535) >> table
yes 'ᠨᠣᠮ ᠤᠨ' | head -n 1000000 > canon
"$PROGRAM" standard init
"$PROGRAM" long init --table table

# Usage: milliseconds STORE COMMAND...
milliseconds() {
  start=$(date +%s%3N)
  "$PROGRAM" "$@" > "$1.out" && echo $(($(date +%s%3N) - start))
}

# The extra second is for the other scripts, which run at the same time.
for command in 'add canon' 'spellings ᠤᠨ'; do
  usual=$(milliseconds standard $command)
  taken=$(milliseconds long $command)
  echo "$command: $taken ms, against $usual"
  test "$taken" -le $((2 * usual + 1000))
  cmp standard.out long.out
done
