// Why dropping the replaced and removed transcriptions leaves just a segment's current matches.
part of search

spec fn Matches.are_in(self, sealed: Sealed) -> Bool {
  @segment.is_open_on(sealed)
    and @slots.end <= sealed.positions.size
    and @is_current.size == sealed.entries.size
}

spec fn Matches.keeps(self, sealed: Sealed, position: Position) -> Bool {
  sealed.owner(position) is some(index) and @is_current.get(index) == true
}

spec fn Matches.current(self, sealed: Sealed) -> [Position] {
  require @slots.end <= sealed.positions.size

  sealed.positions[@slots.start..@slots.end].filter(position => @keeps(sealed, position))
}

proof fn nothing_to_drop(matches: Matches, sealed: Sealed) {
  require matches.are_in(sealed)

  spec found = sealed.positions[matches.slots.start..matches.slots.end]
  claim matches.is_current.has(false) or matches.current(sealed) == found
}

proof fn current_slots_are_the_candidates(
  matches: Matches,
  archive: Archive,
  id: SegmentId,
  letters: [Char],
) {
  spec sealed = archive.segment(id)

  require matches.slots.are_matches(sealed, letters), matches.is_current.size == sealed.entries.size
  require every i, entry in sealed.entries {
    matches.is_current[i] == archive.catalog.is_current(entry.name, id)
  }

  claim matches.current(sealed) == archive.candidates(id, letters)

  filter_within(
    sealed.positions,
    matches.slots,
    position => matches.keeps(sealed, position),
    position => archive.is_current(id, position)
      and letters.is_prefix_of(sealed.suffix(position).letters),
  )
}

proof fn filter_within(
  positions: [Position],
  slots: Slots,
  inner: fn(Position) -> Bool,
  outer: fn(Position) -> Bool,
) {
  require slots.end <= positions.size
  require every slot, position in positions {
    outer(position) == (slots.start <= slot < slots.end and inner(position))
  }

  claim positions.filter(outer) == positions[slots.start..slots.end].filter(inner)

  filter_none(positions[..slots.start], outer)
}
