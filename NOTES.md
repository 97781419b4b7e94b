# Notes

## Open questions
None.

## Rules that must always hold
1. A count includes every occurrence, even those that overlap, and only in current transcriptions.
2. A character that the archivist's table ignores never spoils a match, in a manuscript or in a query.
3. No match, and no context, runs from one manuscript into another.
4. A quoted passage has exactly the characters that were transcribed.
5. Results come in the same order however the manuscripts are divided into segments, and the pages
   list each match once.
6. A change is saved whole or not at all, and is never lost once the command has reported it.
7. A damaged file is reported, and never gives a wrong answer.
8. Restoring an old catalog, or copying a backup over the store, never leads the program to delete or
   overwrite a newer segment, within the limits that README.md gives. A segment is newer if it was
   sealed by a successful change that came after the one that wrote the present catalog.
9. After a kill or a power cut at any moment, the store is whole and takes the next change without
   help.
10. A refused command leaves every answer as it was.
11. Swapping a character for another on its `same` line, or a run of gaps for another, in a
    manuscript or a query, never changes what `count` prints or the order of `find`'s matches.
12. `spellings` counts each of `find`'s matches once, under the text that `find` quotes, so its first
    column adds up to what `count` prints.
13. With `--word`, `find` lists just the whole-word matches, each once, in the same order and with
    the same passages as without it.
14. With `--word`, `count`, `find` and `spellings` agree on how many matches there are.
15. `check` never advises removing a manuscript merely because a read failed.
16. A search that runs during changes finishes, with the right answer for one state of the store.

## Other rules
- Matches are ordered by the code points that the text which follows counts as, up to the end of the
  manuscript. A text that ends sooner comes first, and ties go by manuscript name.
- Nothing but the table is applied to text. There's no Unicode normalization, and a space, a line
  break or a byte-order mark is an ordinary character unless the table lists it.
- The standard table doesn't list the narrow no-break space (U+202F), since it's a visible gap.
- A table's `same` and `gap` are in lower case, and take no ranges. A character can't be repeated
  even within one such line. Where two lines clash, the later one is named.
- A whole word has a break just before it and just after it. The breaks are a manuscript's start and
  end, space, tab, LF, CR, U+FEFF, U+1800 to U+1805, U+1808, U+1809 and `.` `,` `:` `;` `!` `?`.
- `--word` looks past ignored characters, even breaks (rule 2). If one character on a `same` line is
  a break, they all are, and the same goes for the gaps, even U+202F (rule 11).
- A query that's empty, or has only ignored characters, is refused.
- An ignored character is quoted with the character before it, and doesn't count toward `--context`.
- A transcription's lines end at LF. Columns count the original's code points from 1, including
  ignored ones. A table's lines may end with LF, CR LF or CR.
- Finding nothing isn't a failure, and a page past the last one is empty.
- Each page comes from the store as it is then, so adding or removing a manuscript can shift pages.
- A search holds every segment open, so a deleted one's space is freed when the search ends. With
  more segments than the system lets it open, `find` fails, and `count` and `spellings` fail if a
  change deletes one of the older segments meanwhile.
- A manuscript's name is its file's name without the folders, and can't hold control characters.
- `add` refuses a name that's already stored unless it's given `--replace`, and a batch in which two
  files have the same name. `remove` refuses a name that isn't stored. Nothing changes then.
- Earlier versions of a transcription can't be read back, but may stay on disk until `merge`.
- A segment takes up to 128 MiB of text, so a larger batch or merge gives several. A larger
  manuscript gets a segment to itself, up to a limit of about 4 GiB, as positions have 32 bits.
- `add` also merges any eight segments of similar size that have at most 16 MiB of text each.
- A command fails if it reads a damaged block. Replacing or removing all the manuscripts that
  `check` names, in one command, mends the store. A damaged catalog needs a backup of the store.
- A segment, or any block of a file, counts as damaged if it comes from another store or another
  version of this one. Segments that were sealed before there were fingerprints are told apart only
  by their manuscripts' names and sizes, until `merge` seals them again.
- An earlier build calls a store damaged once this one has changed it. One from before there were
  `same` and `gap` lines also does so if this one just made it.
- An interrupted change may leave unused files, which the next successful change deletes.
- A change counts as successful once it takes effect, even if it's killed before it can say so.
- `check` lists every manuscript in a newer segment, including any that were later replaced or
  removed. While there's a newer segment, it gives only the advice for that, and none for damage.
- The numbers of newer segments that were moved out aren't used again. If such a file is put back
  after a later change, it's no longer newer, and the next change deletes it.
- A catalog from another store, or from a copy that has since gone its own way, counts as old: the
  segments here that it doesn't know are kept as newer. They're set aside instead if the receipts
  show that it was written after them, at the same path.
- A damaged receipt stops `check` and every change until it's deleted. Searches don't read it.
- A file that isn't valid UTF-8 is refused as that, even if it's UTF-16.
