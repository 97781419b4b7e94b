# Notes

## Open questions
- **Does "in order of surrounding text" include the text before a match?** SPEC.md describes only
  an index by the text that follows, so that is the order here. Sorting an ending by the stems before
  it would need a second suffix array, over the reversed text.
- **Should the narrow no-break space (U+202F) before an ending be ignored?** It changes letter
  shapes, but it's also a visible gap, so the standard table keeps it. An archivist can list it.

## Rules that must always hold
1. A count includes every occurrence, even those that overlap, and only in current transcriptions.
2. A character in the archivist's table never spoils a match, in a manuscript or in a query.
3. No match, and no context, runs from one manuscript into another.
4. A quoted passage has exactly the characters that were transcribed.
5. Results come in the same order however the manuscripts are divided into segments, and the pages
   list each match once.
6. A change is saved whole or not at all, and is never lost once the command has reported it.
7. A damaged file is reported, and never gives a wrong answer.
