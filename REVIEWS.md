# Reviews

## 2027-01-07, at 0d3232c

One bug, which loses data.

### Bug: a backup that's copied over the store can get a newer manuscript deleted

An archivist goes back to Monday's backup and adds `b`. Later, Tuesday's backup is copied over the
folder.

```sh
for name in a b d e; do printf "ᠨᠣᠮ $name" > $name; done
concordance s init; concordance s add a; cp -a s monday
concordance s add d; concordance s merge; mv s tuesday
cp -a monday s; concordance s add b
cp -a tuesday/. s
grep -l 'ᠨᠣᠮ b' s/*  # s/segment-2, which the copy left as it was, along with its receipt
concordance s check  # no damage found
concordance s add e  # exits with 0
grep -l 'ᠨᠣᠮ b' s/* monday/* tuesday/*  # nothing
```

**The right answer:** `check` fails, calls `segment-2` newer and names `b`, and `add` is refused.
That segment was sealed by a successful change after the one that wrote Tuesday's catalog, so rule 8
in NOTES.md protects it. NOTES.md also says that a catalog "from a copy that has since gone its own
way counts as old: the segments here that it doesn't know are kept as newer". None of README.md's
three exceptions applies.

**What it did:** `check` passed, and `add` deleted the only stored copy of `b` without a word.
Putting back the catalog that listed `b` doesn't recover it. The same happens when a second working
copy that has sealed more segments is copied over the store. If only the backup's catalog and
segments are copied, the answer is right.

### For the owner to decide

Each of these was seen. All but the last are named in README.md or NOTES.md.

1. **Two known ways to lose a manuscript after a restore.** Add `a`, back up, add `b`, and copy the
   backup over the folder. If the receipt is then deleted, or the backup held `add b` unfinished,
   `check` passes and the next `add` deletes `b`. Should unlisted segments be set aside instead?
2. **With tables/variants.txt, `--word` takes stems and endings for whole words** (NOTES.md's first
   question). In README.md's house.txt, ᠭᠡᠷ goes from 2 to 3, and ᠦᠨ from 0 to 1. The ticket says
   that U+202F is part of a word, and a scholar may not know which table the store has.
3. **A break that the table ignores joins words** (NOTES.md's second question). With LF ignored,
   `count ᠮᠣᠷᠢ --word` gives 0 for two lines that each hold just that word.
4. **`--word` misses words beside other punctuation,** just as the ticket asks. It finds nothing in
   `《ᠨᠣᠮ》`, `(ᠨᠣᠮ)`, `ᠨᠣᠮ？` or `ᠨᠣᠮ⁈`, or beside U+00A0 or a form feed. Do transcriptions have those?
5. **A withdrawn manuscript can come back.** With the catalog from before `remove a`, `a` is listed
   again and `check` passes. Its text stays in a shared segment until `merge`.
6. **A segment from before there were fingerprints can be swapped unnoticed.** With one from another
   store that had the same names and sizes, a count went from 1 to 0, and `check` passed.
7. **`merge` doesn't keep the segments' permissions.** After `chmod 600 s/*` and `merge`, the catalog
   is still 600, but the segment, which holds the texts, is 644 under the usual umask.

### What else was tried, and was right

- 45,000 queries on 1,100 random stores, against a separate model: `count`, `find --json`,
  `spellings` and `show`, with and without `--word`. They had random tables, odd characters, and
  empty, repeated and identical texts, through revisions, removals, merges and new tables.
- 1,368 changed bytes and files cut short. `check` reported each, and none changed an answer.
- Two writers and two readers at once, with 1,600 kills. Every count and `check` was right.
- A manuscript of 1.3 GB (160 s and 10 GB to seal), a batch of 80,000 files (5 s), seven copies of
  one work, and formulas repeated across segments (each page under 1 s). A run of 20 million gaps
  slowed a page to 2 s. A file of 4 GiB is refused. One just under that would need more memory than
  there was, and wasn't tried.
- Links to a store, a segment and a catalog; a store inside another; the program piped into itself;
  tables with a byte-order mark or in UTF-16; queries that look like options; and the largest pages.
