# Notes

## Rules that must always hold
1. A count includes every occurrence, even those that overlap, and only in current transcriptions.
2. Putting in an ignored character, swapping a character for another on its `same` line, or swapping
   a run of gaps for another, in a manuscript or a query, never changes what `count` prints or the
   order of `find`'s matches.
3. No match, and no context, runs from one manuscript into another.
4. A quoted passage has exactly the characters that were transcribed.
5. Results come in the same order however the manuscripts are divided into segments, and the pages
   list each match once.
6. With `--word`, `find` lists just the whole-word matches, in the same order and with the same
   passages as without it.
7. With or without `--word`, `count`, `find` and `spellings` agree on how many matches there are.
   `spellings` counts each of them once, under the text that `find` quotes.
8. A search that runs during changes finishes, with the right answer for one state of the store.
9. A change is saved whole or not at all, and is never lost once the command has reported it. After
   a kill or a power cut at any moment, the store takes the next change without help.
10. A refused command leaves every answer as it was.
11. A damaged file is reported, and never gives a wrong answer. But `check` never advises removing a
    manuscript merely because a read failed.
12. Restoring an old catalog, or copying a backup over the store, never leads the program to delete
    or overwrite a newer segment, within the limits that README.md gives. A segment is newer if it
    was sealed by a successful change that came after the one that wrote the present catalog. A
    change counts as successful once it takes effect, even if it's killed before it can say so.

## Other rules

### Searches
- Matches are ordered by the code points that the text which follows counts as, up to the end of the
  manuscript. A text that ends sooner comes first.
- A query that's empty, or has only ignored characters, is refused.
- An ignored character is quoted with the character before it, and doesn't count toward `--context`.
- A transcription's lines end at LF. Columns count the original's code points from 1, including
  ignored ones.
- Finding nothing isn't a failure, and a page past the last one is empty.
- Each page comes from the store as it is then, so adding or removing a manuscript can shift pages.
- A search holds every segment open, so a deleted one's space is freed when the search ends. With
  more segments than the system lets it open, `find` fails, and `count` and `spellings` fail if a
  change deletes one of the older segments meanwhile.

### Tables
- Nothing but the table is applied to text. There's no Unicode normalization, and a space, a line
  break or a byte-order mark is an ordinary character unless the table lists it.
- The standard table doesn't list the narrow no-break space (U+202F), since it's a visible gap.
- A table's `same` and `gap` are in lower case, and take no ranges. Its lines may end with LF, CR LF
  or CR.

### Changes
- A manuscript's name is its file's name without the folders, and can't hold control characters.
- `add` refuses a name that's already stored unless it's given `--replace`, and a batch in which two
  files have the same name. `remove` refuses a name that isn't stored.
- Earlier versions of a transcription can't be read back, but may stay on disk until `merge`.
- A segment takes up to 128 MiB of text, so a larger batch or merge gives several. A larger
  manuscript gets a segment to itself, up to a limit of about 4 GiB, as positions have 32 bits.
- `add` also merges any eight segments of similar size that have at most 16 MiB of text each.
- An interrupted change may leave unused files, which the next successful change deletes.

### Damage
- A command fails if it reads a damaged block. To mend the store, all the manuscripts that `check`
  names are replaced or removed in one command. A damaged catalog needs a backup of the store.
- A segment, or any block of a file, counts as damaged if it comes from another version of this
  store, just as it does if it comes from another store.
- A damaged receipt stops `check` and every change until it's deleted. Searches don't read it.

### Old catalogs
- `check` lists every manuscript in a newer segment, including any that were later replaced or
  removed. While there's a newer segment, it gives only the advice for that, and none for damage.
- The numbers of newer segments that were moved out aren't used again. If such a file is put back
  after a later change, it's no longer newer, and the next change deletes it.
- A catalog from another store, or from a copy that has since gone its own way, counts as old: the
  segments here that it doesn't know are kept as newer. They're set aside instead if the receipts
  show that it was written after them, at the same path.
