// Drops the matches that are only part of a word.
part of search

fn Run.keep_whole_words(edit self, rules: CharTable, length: Size) {
  breaks = WordBreaks(rules)
  positions = @positions.sorted()
  var kept = Set<Position>()
  for stretch in into_stretches(@segment, positions) {
    kept.extend(whole_words_in(@segment, stretch, breaks, length))
  }

  @positions.retain(position => kept.has(position))
}

fn whole_words_in(
  segment: Segment,
  stretch: [Position],
  breaks: WordBreaks,
  length: Size,
) -> List<Position> {
  require not stretch.is_empty()

  // This has one more letter on each side, so a match is only at an end of it if the manuscript
  // ends there.
  (first, last) = (stretch[0], stretch[stretch.size - 1])
  from = if first > segment.entry_at(first).first_position { first - 1 } else { first }
  text = segment.letters_from(from, Int(last - from) + length + 1)
  stretch.filter(position => {
    start = Int(position - from)
    breaks.surround(text, start, start + length)
  })
}
