#!/bin/sh
# Runs each slow search of the built program, $PROGRAM, while a manuscript is revised without a
# pause. The revisions go on until the searches have ended, or for two minutes.
set -eu

yes 'ᠨᠣᠮ ᠤᠨ' | head -n 2000000 > canon
echo ᠤᠨ > draft
"$PROGRAM" archive init
"$PROGRAM" archive add canon
"$PROGRAM" archive add draft

deadline=$(($(date +%s) + 120))
while [ ! -e searched ]; do
  test "$(date +%s)" -lt "$deadline" || { echo 'the searches outlasted the revisions'; exit 1; }
  "$PROGRAM" archive add --replace draft
done &
writer=$!
trap 'touch searched; wait' EXIT

test "$("$PROGRAM" archive spellings ᠤᠨ | cut -f 1,2 | tr '\t' ' ')" = '2000001 2'
test "$("$PROGRAM" archive count ᠤᠨ --word)" = 2000001
test "$("$PROGRAM" archive find ᠤᠨ --word | tail -n 1)" = 'page 1 of 100001, 2,000,001 matches'

touch searched
wait "$writer"
