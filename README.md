# Concordance for Mongolian script

A store of manuscript transcriptions that finds any sequence of characters, even inside a word, and
lists each occurrence in its context. Searches ignore the invisible characters that select letter
shapes, but quotations keep them.

## Try it

Build it with `stet build`, which writes `tmp/main`. In this example, `\341\240\216` is the
invisible vowel separator, U+180E.

```sh
cp tmp/main tmp/concordance && cd tmp
printf 'ᠬᠠᠷ\341\240\216ᠠ ᠮᠣᠷᠢ' > horse.txt
printf 'ᠨᠠᠷᠠᠨ ᠰᠠᠷ\341\240\216ᠠ' > sky.txt
./concordance archive init
./concordance archive add horse.txt sky.txt
./concordance archive find ᠷᠠ
```

That finds three matches, two of them through the separator. Each gets a line with four fields
between tabs: `manuscript:line:column`, the text before, the match and the text after. To keep it
to one line, a line break is written as `\n`, and tabs, backslashes, controls and direction marks are
escaped too. With `--json`, passages are plain JSON strings.

## Commands

Each one follows `concordance STORE`, where STORE is a folder.

| Command | What it does |
|-|-|
| `init [--table FILE]` | Makes an empty store |
| `add [--replace] FILE...` | Seals a batch. Each UTF-8 file is a manuscript, and gives it its name |
| `remove NAME...` | Withdraws manuscripts |
| `list` | Prints each manuscript's name, size in bytes and segment |
| `show NAME` | Prints a transcription, byte for byte |
| `count QUERY` | Counts the matches, including those that overlap |
| `find QUERY [--page N] [--page-size N] [--context N] [--json]` | Lists matches in order of the text that follows them |
| `merge` | Merges the segments, and frees the space of old transcriptions |
| `show-table`, `set-table FILE` | Prints or replaces the table of ignored characters |
| `check` | Reads the whole store, and names the manuscripts in any damaged segment |

A table has one code point or range on each line, as in [tables/standard.txt](tables/standard.txt),
which is the default. Put `--` before a query that begins with a dash. The exit code is 2 for a wrong
command line, and 1 for any other failure.

## How it works

A batch is sealed as a segment: one file that holds the original texts, the stripped texts, a map
between them and a suffix array ([src/segment_format.stet](src/segment_format.stet)). A catalog says
which segment has each manuscript's current text, and replacing it commits a change
([src/store.stet](src/store.stet)). A search bisects each suffix array on disk, and merges just the
page that was asked for ([src/search.stet](src/search.stet)). Writers take turns, and searches never
wait for them.

On 90 million characters (260 MB), a page took 0.02 to 0.35 s and a full merge took 30 s. A store
is about 3.5 times the size of its text, and sealing a full segment takes about 1 GB of memory.

## What's proved

- Putting a listed character anywhere in a text doesn't change what that text strips to.
- A passage is cut in one unbroken piece from the original text that was read for it, and the part
  that's marked as the match has just the letters at the place that was asked for. Choosing the text
  to read, the length of the context and the printing are only tested.
- Adding a manuscript makes its new segment the only current one, and removing it leaves none.
  Neither affects another manuscript. That searches obey this is only tested.
- The stored letters that make up a suffix all lie within one manuscript's letters.
- Paging picks as many matches as a page should have. Given a correct comparison that only computes,
  they're the right part of the merged order, however the matches are divided into segments. The
  real comparison reads files, so the order that it gives is only tested.
- A change succeeds only after the catalog has been saved. A new segment is saved before it's
  listed, and an old one is deleted only after saving a catalog that doesn't need it.
- `count` and `find` change no file.

## What's checked as it runs

- Each suffix array is checked before it's saved. The check is proved to accept only a sorted list
  of every position.
- Each quoted match is stripped again and compared with the query.
- Each block that's read from the store has to match its checksum.

## What's only tested

- Counts, order and passages from end to end, against a slow model, through random additions,
  revisions, removals, merges and changes of table.
- That a change is all or nothing under a kill, a power cut or a failing disk, in simulation.
- That commands which run at once act as if they took turns.
- That damage is reported, and doesn't change an answer.
