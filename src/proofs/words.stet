// Why testing a stretch of a segment's letters keeps just the whole words of its manuscripts.
part of search

spec fn is_word_in(sealed: Sealed, position: Position, length: Int) -> Bool {
  opaque

  index = sealed.owner(position) else return false
  start = position - sealed.entries[index].first_position
  word_breaks.is_whole_word(sealed.rules, sealed.texts[index], start, start + length)
}

proof fn word_is_in_transcription(
  archive: Archive,
  id: SegmentId,
  position: Position,
  length: Int,
) {
  spec sealed = archive.segment(id)

  require archive.is_sound(), archive.is_current(id, position), has_room(sealed, position, length)

  claim archive.begins_with_word(sealed.suffix(position), length)
    == is_word_in(sealed, position, length)

  if sealed.owner(position) is some(index) {
    archives.current_entry_has_the_text(archive, id, index)
  }
}

proof fn matches_are_among_candidates(archive: Archive, id: SegmentId, pattern: Pattern) {
  spec sealed = archive.segment(id)
  spec candidates = archive.candidates(id, pattern.letters)
  spec length = pattern.letters.size

  require archive.is_sound(), length > 0

  claim have_room(sealed, candidates, length)
  claim if pattern.is_word {
    archive.matches(id, pattern)
      == candidates.filter(position => is_word_in(sealed, position, length))
  }

  prove every position in sealed.positions {
    if archive.is_current(id, position) and has_room(sealed, position, length) {
      archive.begins_with_word(sealed.suffix(position), length)
        == is_word_in(sealed, position, length)
    }
  } by {
    word_is_in_transcription(archive, id, position, length)
  }

  if pattern.is_word {
    filter_twice(
      sealed.positions,
      position => archive.is_current(id, position)
        and pattern.letters.is_prefix_of(sealed.suffix(position).letters),
      position => is_word_in(sealed, position, length),
      position => archive.is_current(id, position)
        and archive.is_match(pattern, sealed.suffix(position)),
    )
  }
}

proof fn filter_twice(
  positions: [Position],
  first: fn(Position) -> Bool,
  second: fn(Position) -> Bool,
  both: fn(Position) -> Bool,
) {
  require every position in positions { both(position) == (first(position) and second(position)) }
  claim positions.filter(both) == positions.filter(first).filter(second)

  if positions.size > 0 {
    filter_twice(positions[..positions.size - 1], first, second, both)
  }
}
