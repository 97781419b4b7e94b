# Concordance for Mongolian script

This program is for scholars who search an archive of manuscripts in traditional Mongolian script.
It keeps their transcriptions in a folder, called a *store*. It finds any sequence of characters in
them, even a stem or an ending inside a word, and lists each occurrence in its context.

Searches ignore the invisible characters that select letter shapes, but quotations keep them. The
archivist's *table* lists those characters, and can also let searches see past look-alike letters,
spacing and line breaks.

## Try it

Run these lines from the top of the project. They build the program, make a store named `archive`,
add two manuscripts and search them. `\341\240\216` is the invisible vowel separator, U+180E.

```sh
stet build
cp tmp/main tmp/concordance && cd tmp
printf 'ᠬᠠᠷ\341\240\216ᠠ ᠮᠣᠷᠢ' > horse.txt
printf 'ᠨᠠᠷᠠᠨ ᠰᠠᠷ\341\240\216ᠠ' > sky.txt
./concordance archive init
./concordance archive add horse.txt sky.txt
./concordance archive find ᠷᠠ
```

`find` prints three matches, and the first two have the separator inside them:

```
sky.txt:1:9	ᠨᠠᠷᠠᠨ ᠰᠠ	ᠷ᠎ᠠ	
horse.txt:1:3	ᠬᠠ	ᠷ᠎ᠠ	 ᠮᠣᠷᠢ
sky.txt:1:3	ᠨᠠ	ᠷᠠ	ᠨ ᠰᠠᠷ᠎ᠠ
page 1 of 1, 3 matches
```

Each match gets a line with four fields between tabs: `manuscript:line:column`, the text before, the
match and the text after. The matches are in order of the text that follows them.

## Commands

Each one follows `concordance STORE`, where STORE is the store's folder. A batch of manuscripts is
*sealed* as a *segment*, which is a file that holds their texts and an index, and never changes. The
file `catalog` says which segment has each manuscript's current text.

| Command | What it does |
|-|-|
| `init [--table FILE]` | Makes an empty store |
| `add [--replace] FILE...` | Seals a batch. Each UTF-8 file is a manuscript, and gives it its name |
| `remove NAME...` | Withdraws manuscripts |
| `list` | Prints each manuscript's name, size in bytes and segment |
| `show NAME` | Prints a transcription, byte for byte |
| `count QUERY [--word]` | Counts the matches, including those that overlap |
| `find QUERY [--word] [--page N] [--page-size N] [--context N] [--json]` | Lists matches in order of the text that follows them |
| `spellings QUERY [--word]` | Lists the ways in which the matches were typed |
| `merge` | Merges the segments, and frees the space of old transcriptions |
| `show-table`, `set-table FILE` | Prints the table, or replaces it for all the manuscripts |
| `check` | Reads the whole store, and names the manuscripts in any segment that's damaged, or newer than the catalog |

Put `--` before a query that begins with a dash. The exit code is 2 for a wrong command line, and 1
for any other failure.

`find` prints 20 matches to a page, with 20 characters of context on each side, unless you ask for
other numbers. To keep a match to one line, it writes a line break as `\n`, and also escapes tabs,
backslashes, controls and direction marks. With `--json`, passages are plain JSON strings.

`add` refuses a file that isn't valid UTF-8, or that holds U+0000 or U+0018, and stores none of its
batch. Those two characters are how UTF-16 without a byte-order mark looks, and no word in such a
file could be found.

## Finding a whole word

With `--word`, `count`, `find` and `spellings` keep only the matches that have a word break just
before them and just after them. To go on from the example above, where `\342\200\257` is U+202F:

```sh
printf 'ᠭᠡᠷ ᠭᠡᠷᠡᠯ ᠭᠡᠷ\342\200\257ᠦᠨ ᠭᠡᠷ᠃' > house.txt
./concordance archive add house.txt
./concordance archive count ᠭᠡᠷ         # 4
./concordance archive count ᠭᠡᠷ --word  # 2, the first and the last
./concordance archive find ᠭᠡᠷ --word
```

A word break is the start or end of a manuscript, or one of these:

- space, tab, LF, CR and the byte-order mark U+FEFF
- the Mongolian punctuation U+1800 to U+1805, U+1808 and U+1809
- `.` `,` `:` `;` `!` `?`

Every other character is part of a word, including U+202F, which joins an ending to its stem. The
query may be a phrase, and only what's outside the match is tested. The breaks are quoted as
context.

The [table](#tables) applies first. An ignored character neither hides a break nor makes one, and a
character that counts as the same as a break is one too. So **with tables/variants.txt, where U+202F
and the space are both gaps, U+202F divides words**, and the count above is 3. To keep endings with
their stems, take U+202F off that table's `gap` line.

## Finding a phrase however it was typed

[tables/variants.txt](tables/variants.txt) is the standard table, plus ᠣ/ᠤ, ᠥ/ᠦ and ᠲ/ᠳ as
look-alikes, with space, tab, LF, CR and U+202F as gaps. To go on from the example above:

```sh
printf 'ᠨᠣᠮ ᠤᠨ ᠨᠤᠮ\nᠤᠨ ᠨᠣᠮ\342\200\257ᠤᠨ ᠨᠣᠮ ᠤᠨ' > book.txt
./concordance archive add book.txt
./concordance archive count 'ᠨᠣᠮ ᠤᠨ'  # 2
./concordance archive set-table ../tables/variants.txt
./concordance archive count 'ᠨᠣᠮ ᠤᠨ'  # 4
./concordance archive spellings 'ᠨᠣᠮ ᠤᠨ'
```

```
2	1	ᠨᠣᠮ ᠤᠨ	U+1828 U+1823 U+182E U+0020 U+1824 U+1828
1	1	ᠨᠣᠮ ᠤᠨ	U+1828 U+1823 U+182E U+202F U+1824 U+1828
1	1	ᠨᠤᠮ\nᠤᠨ	U+1828 U+1824 U+182E U+000A U+1824 U+1828
```

A spelling is a match's text, just as `find` quotes it. Its line says how many matches have it and
how many manuscripts those are in, and then gives the text and its code points. The most frequent
comes first, and ties go by those code points.

## Tables

The table applies to manuscripts and queries alike, and [tables/standard.txt](tables/standard.txt)
is the default. A `#` begins a comment, and there are three kinds of line:

| Line | What it means |
|-|-|
| `U+180E` or `U+180B..U+180D` | These characters are ignored |
| `same U+1823 U+1824` | Each of these two or more characters counts as the first |
| `gap U+0020 U+000A` | These are gaps. A whole run of gaps, from any such lines, counts as the table's first gap |

Ignored characters don't break a run. A run is quoted whole or not at all, and counts as one toward
`--context`. A gap never matches the absence of one, or a manuscript's start or end.

A character may appear only once in all the `same` and `gap` lines, and can't also be ignored. A
table that's wrong is refused, with the number of the first line that makes it so.

## Damage

A segment is damaged only if it's missing, isn't a file, or has the wrong bytes. `check` then names
its manuscripts, and replacing or removing them all mends the store. **`show` can often still read
manuscripts in a damaged segment, so save those before you remove them.**

On any other error from the system, such as a disk error, a dropped network share or a lack of
permission, `check` exits with 1 and names just the file. The segment may be sound, so try again. If
the error lasts, `list` shows the manuscripts at stake, as its last column is each one's segment.
For `segment-3`, they are:

```sh
./concordance archive list | awk -F '\t' '$3 == 3 { print $1 }'
```

## Backing up and restoring

Copy the whole folder while no change is running, as in `cp -a archive backup`. To restore it, move
the present folder aside, and copy the whole backup to its place. The file `catalog` alone isn't a
backup, since later changes may delete the segments that it needs.

If an old catalog is put back anyway, or a backup is copied over the folder, the segments that later
changes sealed are *newer* than that catalog. While the folder holds one, `check` fails and names
its manuscripts, and `add`, `remove`, `merge` and `set-table` are refused. The other commands answer
from the old catalog. Either restore the latest catalog, or move those files out of the folder and
add their manuscripts again.

A copied backup may bring in segments that the latest catalog doesn't know, if the store had gone
back to a still earlier backup. Once the latest catalog is restored, the next change renames them to
`aside-…`, and says so. Those files are yours to delete. Segments that were sealed at another path,
as in a second working copy, count as newer whenever they were sealed, and have to be moved out.

The files can't always show that a catalog is old:

- A `remove` seals nothing. So an old catalog silently brings those manuscripts back, or `check`
  reports their segment as missing if it has been deleted.
- Newer segments are known from the files `receipt-N`, which changes write. If the receipt is
  deleted, the next change deletes any segment that the catalog doesn't list.
- A backup that was made during a change, and is copied over the folder, makes that change look
  unfinished again.

The copy itself overwrites any segment that has the same number as one of the backup's.

## Limits

- A new segment gets the umask's permissions, and not those of the segments that it replaces. To
  keep the texts private, restrict the store's folder.
- Other files in the store's folder are taken for its own if they're named like them, so keep yours
  elsewhere. A change deletes a stray `segment-12` or `pending-2027`, and calls `receipt-2027`
  damaged.
- A change can exit with 1 and yet take effect, if the sync after the catalog is replaced fails. So
  after a disk error, look at the store before you repeat the change.

[NOTES.md](NOTES.md) has the limits on sizes and open files, and the program's other rules.

## How it works

A segment holds the original texts, the stripped texts, a map between them and a suffix array
([src/segment_format.stet](src/segment_format.stet)). Writers take turns
([src/store.stet](src/store.stet)). A change is committed by replacing the catalog, and the same
step puts a receipt for its segments into effect ([src/store/commit.stet](src/store/commit.stet)).
The receipts decide what becomes of a segment that the catalog doesn't list
([src/store/unlisted.stet](src/store/unlisted.stet)).

A search opens all its segments before it reads any, so it neither waits for writers nor holds them
up. It bisects each suffix array on disk, and merges just the page that was asked for
([src/search.stet](src/search.stet) and its parts in [src/search/](src/search)).

On 90 million characters (260 MB), a page took 0.02 to 0.35 s and a full merge took 30 s. A store
of Mongolian script is about 3.5 times the size of its text, and sealing a full segment takes about
1 GB of memory. For text in Latin letters, it's 8 times and 2.2 GB.

The stripped texts hold what each character counts as, so a query is one search however many
variants it has. `spellings` reads the original of every match, and took 3 s for 7.6 million of
them. Quoting a match reads up to 128 letters beyond its context, so a run of millions of gaps slows
those near it. `--word` reads the stripped letters beside every match, and took 0.8 s for 8.4
million of them. A table with thousands of lines is as quick to apply as the standard one.

## What's proved

A proved rule holds for every input, and not just those that a test tries. `stet prove --thorough`
checks the proofs.

**Searches.** These rules hold for any answer that `count`, `find` or `spellings` works out. The
proofs assume that each segment was sealed with the store's present table, and reads back as it was
written. They don't cover reading the command line or a table's file, or printing, and they don't
show that a search succeeds. The right answer is defined in [src/archive.stet](src/archive.stet).

- A count is the number of places in current transcriptions where the query occurs, overlapping or
  not, once the table is applied to both. No match runs into another manuscript.
- The pages list each match once, in order of the text that follows and then of manuscript name.
  That order is the same however the manuscripts are divided into segments.
- Each passage is an unbroken piece of its own manuscript's original, with the right line and
  column, and as much context as was asked for or as the manuscript has. A run of gaps counts as one
  character, and is never divided.
- Putting an ignored character anywhere in a manuscript or a query changes neither the count nor the
  order. Nor does swapping a character for another on its `same` line, or a run of gaps for another.
  No other characters are taken for one another. That look-alikes and gaps sort as the first one
  listed is only tested.
- `spellings` lists no spelling twice, and gives each the number of matches that `find` would quote
  with that text. Those numbers add up to the count. The numbers of manuscripts, and the order of
  the lines, are only tested.
- `--word` keeps just the matches that have a word break on each side. `find` lists each of those
  once, in the same order and with the same passages as without it, and the three commands agree on
  their number.
- The characters [listed as word breaks](#finding-a-whole-word) divide words, unless the table
  ignores them. No other character does, unless the table makes it count as the same as one of them,
  as tables/variants.txt does with U+202F.
- These three commands change no file, and never start again once they've begun to search. That they
  finish while changes go on is only tested.

**Changes.** These proofs cover the steps of a change, and not a whole command. It's only tested
that `add`, `remove`, `merge` and `set-table` save just the change that was asked for, store the
right text under each name, and write and delete the right files.

- A new segment has all that the proofs about searches need: the originals, the stripped texts, the
  map between them and the suffix array. The sort itself isn't proved, but its answer is checked
  every time.
- When the catalog lists a new transcription, that becomes the manuscript's only current one. When
  it drops a manuscript, none is current. Neither affects another manuscript.
- A batch is listed in full, even if it's divided into several segments. A merge neither drops a
  manuscript from the list nor brings one back. A new table is applied to every manuscript.
- A change succeeds only after the catalog has been saved. A new segment is saved before it's
  listed, and an old one is deleted only after saving a catalog that doesn't need it.
- A change first looks for segments that are newer than the catalog, and seals and deletes none if
  it finds one. That it finds them all is only tested.

## What's checked as it runs

- Each suffix array is checked before it's saved. The check is proved to accept only a sorted list
  of every position.
- Each quoted match is stripped again and compared with the query.
- Each block that's read from the store has to match its checksum. That covers a fingerprint of the
  whole file, and the catalog records each segment's.
- Each segment that's opened has to have the names and sizes that the catalog lists for it.

## What's only tested

These have tests, but no proof. `stet test --thorough --scripts` runs them.

- A saved file reads back as it was written, which is what joins the proofs about sealing to those
  about searches.
- Sorts and searches succeed, tables and queries are read rightly, and results are printed rightly.
- `add` refuses UTF-16.
- A search stays quick however the manuscripts repeat themselves, and a long table slows neither
  `add` nor `spellings`.
- Counts, order, passages and spellings agree with a slow model from end to end, with and without
  `--word`, through random additions, revisions, removals, merges and changes of table. That
  includes passages of many hundreds of characters, and the merge that `add` sets off.
- A change is all or nothing under a kill, a power cut or a failing disk, in simulation. That
  includes one that seals several segments, and an addition that sets off a merge.
- Commands that run at once act as if they took turns, however they spell the store's path.
- A failed read never changes which manuscripts `check` names, except by making it name none.
- Damage is reported, and doesn't change an answer. That includes files and blocks from another
  store, except for some [earlier builds' segments](#stores-from-earlier-builds).
- Newer segments are reported and kept, through random changes, restored catalogs and copied
  backups, and a change that's cut short at any step leaves none.

## Stores from earlier builds

This section only matters if an earlier build of the program made or changed your store. Such a
store still opens. But an earlier build calls a store damaged once this one has changed it, and one
from before there were `same` and `gap` lines also does so if this one just made it.

- **A manuscript that holds U+0000 or U+0018** can still be searched, shown and merged, if an
  earlier build stored it.
- **Segments from before there were fingerprints** are told apart only by their manuscripts' names
  and sizes, so one from another store may go unnoticed. `merge` seals them again with fingerprints.
- **The first builds wrote no receipts.** Their segments are protected from an old catalog once this
  build has changed the store. Until then, the next change deletes any that the catalog doesn't
  list.
- **Later ones wrote receipts with small numbers,** which don't say when they were written, and a
  backup's can overwrite the folder's. So while the folder holds one, any segment with a lower
  number that the catalog doesn't know counts as newer. That can include one from before the latest
  catalog, or one that a killed change left before a backup was copied in. Move it out like the
  others. `check` misses one that has lost its receipt and is also too damaged to open, or has the
  number of one that's listed.
- **A backup that was made during an earlier build's change** makes the retry of that change look
  unfinished too, if it's copied over the folder.
