#!/bin/sh
# Runs the built program, $PROGRAM, with a query that has countless variants and a million matches,
# a table of 20,000 lines, and a run of two million gaps.
set -eu

printf 'same U+%X U+%X\n' $(seq 131072 171071) > table
printf 'same U+1823 U+1824\ngap U+0020 U+000A\n' >> table
yes 'ᠣ ᠤ' | head -n 500000 > verses
{ printf ᠠ; yes ' ' | head -n 1000000; printf ᠡ; } > blank
"$PROGRAM" archive init --table table
"$PROGRAM" archive add verses blank
"$PROGRAM" archive show-table | cmp - table

query=$(yes ᠤ | head -n 100)
test "$("$PROGRAM" archive count "$query")" = 999901
test "$("$PROGRAM" archive spellings "$query" | cut -f 1 | tr '\n' ' ')" = '499951 499950 '
test "$("$PROGRAM" archive find "$query" --page-size 1 | cut -s -f 1)" = verses:499951:1

test "$("$PROGRAM" archive count ' ')" = 1000001
test "$("$PROGRAM" archive find ' ᠡ' | cut -s -f 1)" = blank:1:2
