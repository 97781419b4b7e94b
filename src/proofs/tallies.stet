// Why tallying each segment's matches, a stretch at a time, counts every spelling in the store.
part of search

spec fn tallied(tallies: Tallies, text: List<Char>) -> Int {
  if tallies.get(text) is some(tally) { tally.matches } else { 0 }
}

spec fn total_of(tallies: Tallies) -> Int { tallies.values().sum(tally => tally.matches) }

spec fn spelling_in(sealed: Sealed, position: Position, length: Int) -> [Char] {
  opaque

  index = sealed.owner(position) else return []
  original = sealed.manuscripts[index].text.chars.remaining()
  source_map.spelling_at(
    sealed.rules,
    original,
    position - sealed.entries[index].first_position,
    length,
  )
}

spec fn spelled_among(positions: [Position], sealed: Sealed, length: Int, text: [Char]) -> Int {
  positions.count(position => spelling_in(sealed, position, length) == text)
}

proof fn stretch_keeps_spelling(
  passage: Passage,
  sealed: Sealed,
  first: Position,
  size: Int,
  position: Position,
  length: Int,
) {
  require sealed.is_sound(), segments.is_passage_at(passage, sealed, first, size, 0)
  require has_room(sealed, first, size), sealed.owner(position) == sealed.owner(first)
  require first <= position <= position + length <= first + size

  claim spelling_in(sealed, position, length) == source_map.spelling_at(
    sealed.rules,
    passage.matched.chars.remaining(),
    position - first,
    length,
  )

  if sealed.owner(first) is some(index) {
    whole = sealed.manuscripts[index].text.chars.remaining()
    start = first - sealed.entries[index].first_position
    source_map.part_keeps_spelling(sealed.rules, whole, start, size, position - first, length)
  }
}

proof fn match_is_spelled(
  archive: Archive,
  id: SegmentId,
  position: Position,
  length: Int,
  text: [Char],
) {
  spec sealed = archive.segment(id)

  require archive.is_sound(), archive.is_current(id, position), has_room(sealed, position, length)

  claim archive.is_spelled(sealed.suffix(position), length, text)
    == (spelling_in(sealed, position, length) == text)

  if sealed.owner(position) is some(index) {
    archives.current_entry_has_the_text(archive, id, index)
  }
}

proof fn matches_are_spelled(archive: Archive, id: SegmentId, pattern: Pattern, text: [Char]) {
  require archive.is_sound(), pattern.letters.size > 0

  spec sealed = archive.segment(id)
  claim spelled_among(archive.matches(id, pattern), sealed, pattern.letters.size, text)
    == archive.times_spelled_in(id, pattern, text)

  prove every i, position in archive.matches(id, pattern) {
    archive.is_spelled(sealed.suffix(position), pattern.letters.size, text)
      == (spelling_in(sealed, position, pattern.letters.size) == text)
  } by {
    match_is_current(archive, id, pattern, i)
    match_is_spelled(archive, id, position, pattern.letters.size, text)
  }
}

// The later tallies have the matches at these positions too.
spec fn are_added(
  earlier: Tallies,
  later: Tallies,
  positions: [Position],
  sealed: Sealed,
  length: Int,
) -> Bool {
  total_of(later) == total_of(earlier) + positions.size and every text: List<Char> {
    tallied(later, text) == tallied(earlier, text) + spelled_among(positions, sealed, length, text)
  }
}

spec fn are_tallies_of(
  tallies: Tallies,
  archive: Archive,
  ids: [SegmentId],
  pattern: Pattern,
) -> Bool {
  total_of(tallies) == ids.sum(id => archive.matches(id, pattern).size) and every text: List<Char> {
    tallied(tallies, text) == ids.sum(id => archive.times_spelled_in(id, pattern, text))
  }
}

spec fn are_listed(tallies: Tallies, found: [Spelling]) -> Bool {
  found.sum(each => each.matches) == total_of(tallies)
    and found.all_distinct(each => each.text)
    and every each in found { each.matches == tallied(tallies, each.text) }
}

proof fn matches_have_room(archive: Archive, id: SegmentId, pattern: Pattern) {
  require pattern.letters.size > 0
  claim every position in archive.matches(id, pattern) {
    has_room(archive.segment(id), position, pattern.letters.size)
  }
}

proof fn one_more_segment(
  earlier: Tallies,
  later: Tallies,
  archive: Archive,
  ids: [SegmentId],
  done: Int,
  pattern: Pattern,
) {
  require archive.is_sound(), pattern.letters.size > 0, 0 <= done < ids.size
  require are_tallies_of(earlier, archive, ids[..done], pattern)
  require are_added(
    earlier,
    later,
    archive.matches(ids[done], pattern),
    archive.segment(ids[done]),
    pattern.letters.size,
  )
  claim are_tallies_of(later, archive, ids[..done + 1], pattern)

  prove every text: List<Char> {
    tallied(later, text)
      == tallied(earlier, text) + archive.times_spelled_in(ids[done], pattern, text)
  } by {
    matches_are_spelled(archive, ids[done], pattern, text)
  }
}

proof fn tallies_add_up(
  found: [Spelling],
  tallies: Tallies,
  archive: Archive,
  ids: [SegmentId],
  pattern: Pattern,
) {
  require archive.is_sound(), archive.has_segments(ids)
  require are_tallies_of(tallies, archive, ids, pattern), are_listed(tallies, found)
  claim are_spellings(found, archive, pattern)

  archives.matches_add_up(archive, ids, pattern)
  prove every each in found { each.matches == archive.times_spelled(pattern, each.text) } by {
    archives.spellings_add_up(archive, ids, pattern, each.text)
  }
}
