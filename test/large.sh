#!/bin/sh
# Runs the built program, $PROGRAM, on the text that's hardest for a suffix array: two copies of one
# letter, repeated four million times. Anything that took quadratic time wouldn't finish.
set -eu

yes ᠠ | head -n 4000000 | tr -d '\n' > first
cp first second
"$PROGRAM" archive init
"$PROGRAM" archive add second
"$PROGRAM" archive add first
test "$("$PROGRAM" archive count ᠠᠠᠠ)" = 7999996

"$PROGRAM" archive find ᠠᠠᠠ --page-size 10000 --page 401 > before
test "$(head -n 2 before | cut -f 1 | tr '\n' ' ')" = 'first:1:1999998 second:1:1999998 '

"$PROGRAM" archive merge
"$PROGRAM" archive find ᠠᠠᠠ --page-size 10000 --page 401 > after
cmp before after
"$PROGRAM" archive show second | cmp - second

# With a different last letter, all of this copy's matches come after all of the others'.
{ cat first; printf ᠡ; } > third
"$PROGRAM" archive add third
"$PROGRAM" archive find ᠠ --page-size 100000 --page 80 > late
test "$(tail -n 3 late | head -n 2 | cut -f 1 | tr '\n' ' ')" = 'first:1:1 second:1:1 '
