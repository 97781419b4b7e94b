#!/bin/sh
# Runs the built program, $PROGRAM, with --word on four million matches, half of them whole words.
set -eu

yes 'ᠠ ᠠᠭ' | head -n 1000000 > first
cp first second
"$PROGRAM" archive init
"$PROGRAM" archive add first
"$PROGRAM" archive add second

test "$("$PROGRAM" archive count ᠠ)" = 4000000
test "$("$PROGRAM" archive count ᠠ --word)" = 2000000
test "$("$PROGRAM" archive spellings ᠠ --word | cut -f 1,2 | tr '\t' ' ')" = '2000000 2'

# A space sorts before ᠭ, so the whole words are just the first half of all the matches.
"$PROGRAM" archive find ᠠ --word --page-size 1000 --page 2000 > words
"$PROGRAM" archive find ᠠ --page-size 1000 --page 2000 > all
test "$(tail -n 1 words)" = 'page 2000 of 2000, 2,000,000 matches'
test "$(head -n 1000 words)" = "$(head -n 1000 all)"
