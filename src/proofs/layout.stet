// Adding a manuscript to a segment leaves the earlier ones as they were.
part of segment_format

proof fn letters_stay(earlier: [u8], contents: [u8], entries: [Entry], texts: [List<Char>]) {
  require stores_letters(earlier, entries, texts), earlier.is_prefix_of(contents)
  claim stores_letters(contents, entries, texts)
}

proof fn originals_stay(
  earlier: [u8],
  contents: [u8],
  entries: [Entry],
  rules: CharTable,
  manuscripts: [Manuscript],
) {
  require stores_originals(earlier, entries, rules, manuscripts), earlier.is_prefix_of(contents)
  claim stores_originals(contents, entries, rules, manuscripts)
}
