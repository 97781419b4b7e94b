# Reviews

The five bugs in the reviews at 0d3232c and e1326a3 have since been fixed.

## 2027-01-07, at 0d3232c

One bug, which loses data.

### Bug: a backup that's copied over the store can get a newer manuscript deleted

An archivist goes back to Monday's backup and adds `b`. Later, Tuesday's backup is copied over the
folder.

```sh
for name in a b d e; do printf "ᠨᠣᠮ $name" > $name; done
concordance s init; concordance s add a; cp -a s monday
concordance s add d; concordance s merge; mv s tuesday
cp -a monday s; concordance s add b
cp -a tuesday/. s
grep -l 'ᠨᠣᠮ b' s/*  # s/segment-2, which the copy left as it was, along with its receipt
concordance s check  # no damage found
concordance s add e  # exits with 0
grep -l 'ᠨᠣᠮ b' s/* monday/* tuesday/*  # nothing
```

**The right answer:** `check` fails, calls `segment-2` newer and names `b`, and `add` is refused.
That segment was sealed by a successful change after the one that wrote Tuesday's catalog, so rule 8
in NOTES.md protects it. NOTES.md also says that a catalog "from a copy that has since gone its own
way counts as old: the segments here that it doesn't know are kept as newer". None of README.md's
three exceptions applies.

**What it did:** `check` passed, and `add` deleted the only stored copy of `b` without a word.
Putting back the catalog that listed `b` doesn't recover it. The same happens when a second working
copy that has sealed more segments is copied over the store. If only the backup's catalog and
segments are copied, the answer is right.

### For the owner to decide

Each of these was seen. All but the last are named in README.md or NOTES.md.

1. **Two known ways to lose a manuscript after a restore.** Add `a`, back up, add `b`, and copy the
   backup over the folder. If the receipt is then deleted, or the backup held `add b` unfinished,
   `check` passes and the next `add` deletes `b`. Should unlisted segments be set aside instead?
2. **With tables/variants.txt, `--word` takes stems and endings for whole words** (NOTES.md's first
   question). In README.md's house.txt, ᠭᠡᠷ goes from 2 to 3, and ᠦᠨ from 0 to 1. The ticket says
   that U+202F is part of a word, and a scholar may not know which table the store has.
3. **A break that the table ignores joins words** (NOTES.md's second question). With LF ignored,
   `count ᠮᠣᠷᠢ --word` gives 0 for two lines that each hold just that word.
4. **`--word` misses words beside other punctuation,** just as the ticket asks. It finds nothing in
   `《ᠨᠣᠮ》`, `(ᠨᠣᠮ)`, `ᠨᠣᠮ？` or `ᠨᠣᠮ⁈`, or beside U+00A0 or a form feed. Do transcriptions have those?
5. **A withdrawn manuscript can come back.** With the catalog from before `remove a`, `a` is listed
   again and `check` passes. Its text stays in a shared segment until `merge`.
6. **A segment from before there were fingerprints can be swapped unnoticed.** With one from another
   store that had the same names and sizes, a count went from 1 to 0, and `check` passed.
7. **`merge` doesn't keep the segments' permissions.** After `chmod 600 s/*` and `merge`, the catalog
   is still 600, but the segment, which holds the texts, is 644 under the usual umask.

### What else was tried, and was right

- 45,000 queries on 1,100 random stores, against a separate model: `count`, `find --json`,
  `spellings` and `show`, with and without `--word`. They had random tables, odd characters, and
  empty, repeated and identical texts, through revisions, removals, merges and new tables.
- 1,368 changed bytes and files cut short. `check` reported each, and none changed an answer.
- Two writers and two readers at once, with 1,600 kills. Every count and `check` was right.
- A manuscript of 1.3 GB (160 s and 10 GB to seal), a batch of 80,000 files (5 s), seven copies of
  one work, and formulas repeated across segments (each page under 1 s). A run of 20 million gaps
  slowed a page to 2 s. A file of 4 GiB is refused. One just under that would need more memory than
  there was, and wasn't tried.
- Links to a store, a segment and a catalog; a store inside another; the program piped into itself;
  tables with a byte-order mark or in UTF-16; queries that look like options; and the largest pages.

## 2027-01-08, at e1326a3

Four more bugs, worst first. None gives a wrong search result, or loses data by itself. The code
hasn't changed since the review above, so its bug is still open.

### Bug 1: a slow search doesn't finish until the archivist stops making changes

```sh
yes 'ᠨᠣᠮ ᠤᠨ ᠮᠣᠷᠢ ᠭᠡᠷ' | head -n 5000000 > canon; echo ᠨᠣᠮ > draft
concordance s init; concordance s add canon; concordance s add draft
time concordance s spellings ᠤᠨ  # 1.8 s
for i in $(seq 120); do echo $i >> draft; concordance s add --replace draft; sleep 1; done &
time concordance s spellings ᠤᠨ  # 123 s
```

**The right answer:** the same line in about 2 s. README.md says "Writers take turns, and searches
never wait for them."

**What it did:** it printed nothing until the revisions had stopped. `count --word` and
`find --word`, which take 0.3 s alone, were held up in the same way by ten revisions a second. Plain
additions do it too: on 260 MB of varied text, a `spellings` of 4 s outlasted a loop that added 6,000
files one at a time, and took 57 s. Without `--word`, `count` and `find` stayed quick.

### Bug 2: after a passing read error, `check` advises removing intact manuscripts

Here `strace` gives the error that a dropped network share would. No real share was tried.

```sh
printf 'ᠨᠣᠮ' > a; concordance s init; concordance s add a
strace -o /dev/null -P "$PWD/s/segment-1" -e inject=pread64:error=ENOTCONN concordance s check
concordance s check  # no damage found
```

**The right answer:** the first `check` fails and names nothing, as it does for `EACCES`. NOTES.md
counts a missing segment or a disk error as damage, and says that for another reason `check` "just
fails, and names no manuscripts".

**What it did:** it said `"s/segment-1": the system reported an error, which affects:`, named `a`,
and ended with "to mend the store, replace or remove those manuscripts". `remove a` then deletes the
sound segment. It says the same for `ESTALE`, `EHOSTDOWN`, `ETIMEDOUT` and `ENOMEM`.

### Bug 3: a table with many ignored lines turns seconds into minutes

An archivist ignores all of Unicode's nonspacing marks and format characters, which is 2,113 lines.
`canon` is the file from bug 1, and has none of them.

```sh
python3 -c 'import unicodedata as u
for c in range(0x110000):
  if u.category(chr(c)) in ("Mn", "Cf"): print(f"U+{c:04X}")' > marks
concordance t init --table marks
time concordance t add canon     # 112 s
time concordance t spellings ᠤᠨ  # 154 s
```

**The right answer:** about the 5 s and 2 s that the standard table takes for the same result.
README.md sets no limit on a table, and gives no warning.

**What it did:** the answer was right, but took minutes. Writing the table as 351 ranges only helps
in part: on the 260 MB, `spellings` then took 45 s in place of 4 s.

### Bug 4: a store whose path ends in `/.` can be searched, but not checked or changed

With a sound store `s`, run `concordance s/. check`, or `concordance "$PWD/." check` inside it.

**The right answer:** "no damage found", as for `s` and `s/./`, which are the same folder.

**What it did:** it exited with 1, and said `"(an invalid path, …)": the path or the operation is
invalid`. So do `init`, `add`, `remove`, `merge` and `set-table`, while `list` and `count` work.

### More for the owner to decide

Each of these was seen. The first four are named in README.md or NOTES.md.

1. **A newer segment that's put back is deleted without a word.** Restore an old catalog, move
   `segment-2` out as `check` advises, add something else, and move it back. `check` passes, and the
   next `add` deletes it. Should unlisted segments be set aside, as the first review asked?
2. **An earlier build's store has no protection until this build changes it.** With its old catalog
   restored, `check` passed, and `add` destroyed the later manuscript.
3. **One bad byte in the catalog locks up every text,** though the segments are whole. Nor can any
   command read the manuscripts in a newer segment, which `check` says to add again. Should there be
   a way to get texts out of a segment?
4. **`check`'s advice for damage can cost texts that are still readable.** After one changed byte,
   it said to replace or remove all 100 manuscripts of a batch. `show` still gave 99 of them exactly,
   and `remove` deleted them all. Should the advice say to save them with `show` first?
5. **Other people's files in the store's folder are deleted if their names look like its own.** `add`
   silently deleted text files named `segment-12`, `pending-2027` and `receipt-2027`.
6. **A change can exit with 1 and yet take effect,** if the sync after the catalog is replaced fails.
   The message doesn't say so.

### What else was tried, and was right

- 1,967 runs of the built program, each with one failed system call or a kill: a full disk, failed
  reads, syncs, renames, deletions and locks, and no file handles. Every change was all or nothing,
  and the store took the next one.
- 411 stores begun by three earlier builds (9bd4cd7, af3a1a5 and 81c2532), each through 30 random
  changes with kills. Texts and `--word` counts matched a model, and after each of 9,320 restored
  catalogs, the newer segments that this build had sealed were reported and kept.
- Every allowed code point, in a manuscript and in queries, through `show`, `find`, `find --json` and
  `spellings`.
- Pages of a million matches, over 24 segments and over seven slightly different copies of a work.
  They took at most 15 s, and were the same after `merge`.
- Odd names for stores and manuscripts, linked input files, and a backup made of hard links.
