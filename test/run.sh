#!/bin/sh
# Takes the built program, $PROGRAM, through the life of a small store. It runs in an empty folder.
set -eu

# Usage: expect_output TEXT COMMAND...
expect_output() {
  printf "$1" > expected
  shift
  "$PROGRAM" archive "$@" > actual
  diff expected actual
}

mvs=$(printf '\341\240\216')
printf 'ᠬᠠᠷ%sᠠ ᠮᠣᠷᠢ\n' "$mvs" > horse.txt
printf 'ᠨᠠᠷᠠᠨ ᠰᠠᠷ%sᠠ\n' "$mvs" > sky.txt

"$PROGRAM" archive init
"$PROGRAM" archive add horse.txt
"$PROGRAM" archive add sky.txt
expect_output 'horse.txt\t29\t1\nsky.txt\t32\t2\n' list
expect_output '3\n' count ᠷᠠ

found="sky.txt:1:9\tᠰᠠ\tᠷ${mvs}ᠠ\t\\\\n
horse.txt:1:3\tᠬᠠ\tᠷ${mvs}ᠠ\t ᠮ
sky.txt:1:3\tᠨᠠ\tᠷᠠ\tᠨ \npage 1 of 1, 3 matches\n"
expect_output "$found" find ᠷᠠ --context 2
"$PROGRAM" archive merge
expect_output "$found" find ᠷᠠ --context 2
"$PROGRAM" archive show sky.txt | cmp - sky.txt

# A query that isn't UTF-8 is refused, and not just reported as absent.
code=0
"$PROGRAM" archive count "$(printf '\341\240')" 2> error || code=$?
test "$code" = 2
grep -q 'has to be UTF-8' error

# A query may have the private-use characters that the runtime uses for such bytes, like U+10FE80.
glyph=$(printf '\364\217\272\200')
printf 'ᠨ%s' "$glyph" > glyph.txt
"$PROGRAM" archive add glyph.txt
expect_output '1\n' count "$glyph"
expect_output 'glyph.txt:1:2\tᠨ\t\\u{10fe80}\t\npage 1 of 1, 1 match\n' find "$glyph"

# Output that can't be written is a failure like any other.
for command in list 'show sky.txt' 'count ᠷ' 'find ᠷ' 'spellings ᠷ' show-table check; do
  code=0
  "$PROGRAM" archive $command >&- 2> error || code=$?
  test "$code" = 1
  grep -q 'concordance: "standard output"' error
done

# While an old catalog is in place, no file changes.
cp archive/catalog earlier
printf 'ᠨᠣᠮ' > book.txt
"$PROGRAM" archive add book.txt
cp archive/catalog latest
cp earlier archive/catalog
cksum archive/* > sums
for command in merge check; do
  code=0
  "$PROGRAM" archive $command > report 2> error || code=$?
  test "$code" = 1
done

printf '"archive/segment-5" is newer than the catalog, which affects:\n  book.txt\n' | diff - report
cksum archive/* | diff sums -
cp latest archive/catalog
expect_output '1\n' count ᠨᠣᠮ

# Twenty writers and their readers at once, which sets off merges too.
writers=
for number in $(seq 20); do
  printf 'ᠷᠠ' > "leaf-$number"
  { "$PROGRAM" archive add "leaf-$number" && "$PROGRAM" archive find ᠷᠠ > /dev/null; } &
  writers="$writers $!"
done

for writer in $writers; do wait "$writer"; done
expect_output '23\n' count ᠷᠠ
expect_output 'no damage found\n' check

# A count needs no more open files than the system allows, however many segments there are.
"$PROGRAM" many init
for size in 1 2 3 4 5 6 7 11 12 13 14 15 16 17 101 102 103 104 105 106 107; do
  printf "%${size}s" x > "size-$size"
  "$PROGRAM" many add "size-$size"
done

test "$(ulimit -n 16; "$PROGRAM" many count x)" = 21
