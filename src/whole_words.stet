// Drops the matches that are only part of a word.
part of search

fn Run.keep_whole_words(edit self, rules: CharTable, length: Size) {
  breaks = WordBreaks(rules)
  positions = @positions.sorted()
  last = positions.last() else return

  // This goes by position. With millions of matches, a Set would take most of the time.
  var is_kept = List.filled(Int(last) + 1, false)
  for stretch in into_stretches(@segment, positions) {
    for position in whole_words_in(@segment, stretch, breaks, length) { is_kept[position] = true }
  }

  @positions.retain(position => is_kept[position])
}

fn whole_words_in(
  segment: Segment,
  stretch: [Position],
  breaks: WordBreaks,
  length: Size,
) -> List<Position> {
  require not stretch.is_empty()

  // This has one more letter on each side, so a match is only at an end of it if the manuscript
  // ends there.
  (first, last) = (stretch[0], stretch[stretch.size - 1])
  from = if first > segment.entry_at(first).first_position { first - 1 } else { first }
  text = segment.letters_from(from, Int(last - from) + length + 1)
  stretch.filter(position => {
    start = Int(position - from)
    breaks.surround(text, start, start + length)
  })
}
