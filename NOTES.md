# Notes

## Open questions
- **Does "in order of surrounding text" include the text before a match?** SPEC.md describes only
  an index by the text that follows, so that is the order here. Sorting an ending by the stems before
  it would need a second suffix array, over the reversed text.
- **Should the narrow no-break space (U+202F) before an ending be ignored?** It changes letter
  shapes, but it's also a visible gap, so the standard table keeps it. An archivist can list it.
- **Should segments that are newer than the catalog be kept?** If only the file `catalog` is
  restored from a backup, later manuscripts are no longer listed, `check` doesn't mention them, and
  the next change deletes their segments. They look just like what an interrupted change leaves.
  Setting such files aside would save them, but someone would have to clear them after each crash.
- **Should an interrupted change's files be deleted before the next change, and not after it?**
  Today a retry needs room for them as well as its own, which a nearly full disk may not have.

## Rules that must always hold
1. A count includes every occurrence, even those that overlap, and only in current transcriptions.
2. A character in the archivist's table never spoils a match, in a manuscript or in a query.
3. No match, and no context, runs from one manuscript into another.
4. A quoted passage has exactly the characters that were transcribed.
5. Results come in the same order however the manuscripts are divided into segments, and the pages
   list each match once.
6. A change is saved whole or not at all, and is never lost once the command has reported it.
7. A damaged file is reported, and never gives a wrong answer.

## Other rules
- Matches are ordered by the code points of the stripped text that follows, up to the end of the
  manuscript. A text that ends sooner comes first, and ties go by manuscript name.
- Nothing but the table is applied to text. There's no Unicode normalization, and a space, a line
  break or a byte-order mark is an ordinary character unless the table lists it.
- A query that's empty, or has only ignored characters, is refused.
- An ignored character is quoted with the character before it, and doesn't count toward `--context`.
- A transcription's lines end at LF. Columns count the original's code points from 1, including
  ignored ones. A table's lines may end with LF, CR LF or CR.
- Finding nothing isn't a failure, and a page past the last one is empty.
- Each page comes from the store as it is then, so adding or removing a manuscript can shift pages.
- A manuscript's name is its file's name without the folders, and can't hold control characters.
- `add` refuses a name that's already stored unless it's given `--replace`, and a batch in which two
  files have the same name. `remove` refuses a name that isn't stored. Nothing changes then.
- Earlier versions of a transcription can't be read back, but may stay on disk until `merge`.
- A segment takes up to 128 MiB of text, so a larger batch or merge gives several. A larger
  manuscript gets a segment to itself, up to a limit of about 4 GiB, as positions have 32 bits.
- `add` also merges any eight segments of similar size that have at most 16 MiB of text each.
- A command fails if it reads a damaged block. Replacing or removing all the manuscripts that
  `check` names, in one command, mends the store. A damaged catalog needs a backup of the store.
- `check` counts a missing segment or a disk error as damage. If it can't read a segment for another
  reason, such as a lack of permission, it just fails, and names no manuscripts.
- A segment, or any block of a file, counts as damaged if it comes from another store or another
  version of this one. Segments that were sealed before there were fingerprints are told apart only
  by their manuscripts' names and sizes, until `merge` seals them again.
- A build from before there were fingerprints calls a store damaged once this one has changed it.
- An interrupted change may leave unused files, which the next successful change deletes.
