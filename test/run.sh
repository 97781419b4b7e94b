#!/bin/sh
# Tries the built program, $PROGRAM, on small stores. Each check starts in a folder of its own, with
# an empty store and two transcriptions.
set -eu

mvs=$(printf '\341\240\216')  # The vowel separator, U+180E.

set_up() {
  printf 'ᠬᠠᠷ%sᠠ ᠮᠣᠷᠢ\n' "$mvs" > horse.txt
  printf 'ᠨᠠᠷᠠᠨ ᠰᠠᠷ%sᠠ\n' "$mvs" > sky.txt
  archive init
}

archive() { "$PROGRAM" archive "$@"; }

# Usage: expect_output TEXT COMMAND...
expect_output() {
  printf "$1" > expected
  shift
  archive "$@" > actual
  diff expected actual
}

# Usage: expect_exit CODE COMMAND...
# The message is left in the file `error`.
expect_exit() {
  expected_code=$1
  shift
  code=0
  archive "$@" 2> error || code=$?
  test "$code" = "$expected_code"
}

a_merge_changes_no_answer() {
  archive add horse.txt
  archive add sky.txt
  expect_output 'horse.txt\t29\t1\nsky.txt\t32\t2\n' list
  expect_output '3\n' count ᠷᠠ

  found="sky.txt:1:9\tᠰᠠ\tᠷ${mvs}ᠠ\t\\\\n
horse.txt:1:3\tᠬᠠ\tᠷ${mvs}ᠠ\t ᠮ
sky.txt:1:3\tᠨᠠ\tᠷᠠ\tᠨ \npage 1 of 1, 3 matches\n"
  expect_output "$found" find ᠷᠠ --context 2
  archive merge
  expect_output "$found" find ᠷᠠ --context 2
  archive show sky.txt | cmp - sky.txt
}

# Any other is refused, and not just reported as absent.
a_query_has_to_be_utf8() {
  archive add horse.txt
  expect_exit 2 count "$(printf '\341\240')"
  grep -q 'has to be UTF-8' error
}

# The runtime uses some, like U+10FE80, for the bytes of an argument that aren't UTF-8.
a_query_may_have_private_use_characters() {
  glyph=$(printf '\364\217\272\200')
  printf 'ᠨ%s' "$glyph" > glyph.txt
  archive add horse.txt glyph.txt
  expect_output '1\n' count "$glyph"
  expect_output 'glyph.txt:1:2\tᠨ\t\\u{10fe80}\t\npage 1 of 1, 1 match\n' find "$glyph"
}

lost_output_is_a_failure() {
  archive add horse.txt sky.txt
  for command in list 'show sky.txt' 'count ᠷ' 'find ᠷ' 'spellings ᠷ' show-table check; do
    expect_exit 1 $command >&-
    grep -q 'concordance: "standard output"' error
  done
}

no_file_changes_under_an_old_catalog() {
  archive add horse.txt
  cp archive/catalog earlier
  archive add sky.txt  # This seals segment-2.
  cp archive/catalog latest
  cp earlier archive/catalog
  cksum archive/* > sums

  expect_exit 1 merge
  expect_exit 1 check > report
  printf '"archive/segment-2" is newer than the catalog, which affects:\n  sky.txt\n' | diff - report
  cksum archive/* | diff sums -
  cp latest archive/catalog
  expect_output '1\n' count ᠨᠠᠷᠠᠨ
}

# There are enough of them to set off merges too.
twenty_writers_and_readers_run_at_once() {
  archive add horse.txt sky.txt
  expect_output '3\n' count ᠷᠠ
  writers=
  for number in $(seq 20); do
    printf 'ᠷᠠ' > "leaf-$number"
    { archive add "leaf-$number" && archive find ᠷᠠ > /dev/null; } &
    writers="$writers $!"
  done

  for writer in $writers; do wait "$writer"; done
  expect_output '23\n' count ᠷᠠ
  expect_output 'no damage found\n' check
}

# No eight of these have a similar size, so they stay in 21 segments.
a_count_keeps_to_the_limit_on_open_files() {
  for size in 1 2 3 4 5 6 7 11 12 13 14 15 16 17 101 102 103 104 105 106 107; do
    printf "%${size}s" x > "size-$size"
    archive add "size-$size"
  done

  test "$(ulimit -n 16; archive count x)" = 21
}

for check in \
  a_merge_changes_no_answer \
  a_query_has_to_be_utf8 \
  a_query_may_have_private_use_characters \
  lost_output_is_a_failure \
  no_file_changes_under_an_old_catalog \
  twenty_writers_and_readers_run_at_once \
  a_count_keeps_to_the_limit_on_open_files
do
  echo "$check"
  mkdir "$check"
  (cd "$check"; set_up; "$check")
done
