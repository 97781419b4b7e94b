// Adding a manuscript to a segment leaves the earlier ones as they were.
part of segment_format

proof fn one_more_marked(
  earlier: [u32],
  symbols: [u32],
  entries: [Entry],
  texts: [List<Char>],
  entry: Entry,
  text: List<Char>,
  mark_count: Int,
) {
  require are_marked(earlier, entries, texts, mark_count), earlier.is_prefix_of(symbols)
  require entry.first_position == earlier.size, symbols.size == earlier.size + text.size + 1
  require has_marked(symbols, earlier.size, text, entries.size, mark_count)
  claim are_marked(symbols, entries + [entry], texts + [text], mark_count)
}

proof fn one_more_apart(entries: [Entry], texts: [List<Char>], entry: Entry, text: List<Char>) {
  require are_apart(entries, texts), entries.size == texts.size
  require entry.first_position == start_of(entries, texts, entries.size)
  require entries.size == 0 or entries[entries.size - 1].name < entry.name
  claim are_apart(entries + [entry], texts + [text])
}

proof fn letters_stay(earlier: [u8], contents: [u8], entries: [Entry], texts: [List<Char>]) {
  require stores_letters(earlier, entries, texts), earlier.is_prefix_of(contents)
  claim stores_letters(contents, entries, texts)
}

proof fn one_more_stored(
  contents: [u8],
  entries: [Entry],
  texts: [List<Char>],
  entry: Entry,
  text: List<Char>,
) {
  require stores_letters(contents, entries, texts),
    entry.letters.holds(contents, letter_bytes(text))
  claim stores_letters(contents, entries + [entry], texts + [text])
}

proof fn originals_stay(
  earlier: [u8],
  contents: [u8],
  entries: [Entry],
  ignored: IgnoreTable,
  manuscripts: [Manuscript],
) {
  require stores_originals(earlier, entries, ignored, manuscripts), earlier.is_prefix_of(contents)
  claim stores_originals(contents, entries, ignored, manuscripts)

  prove entries.size == manuscripts.size
  prove every i, entry in entries {
    stores_original(contents, entry, ignored, manuscripts[i].text)
  } by {
    prove stores_original(earlier, entry, ignored, manuscripts[i].text)
    prove contents[entry.landmarks.start..][..entry.landmarks.size]
      == earlier[entry.landmarks.start..][..entry.landmarks.size]
  }
}

proof fn one_more_original(
  contents: [u8],
  entries: [Entry],
  entry: Entry,
  ignored: IgnoreTable,
  manuscripts: [Manuscript],
) {
  require manuscripts.size == entries.size + 1
  require stores_originals(contents, entries, ignored, manuscripts[..entries.size])
  require stores_original(contents, entry, ignored, manuscripts[entries.size].text)
  claim stores_originals(contents, entries + [entry], ignored, manuscripts)
}
