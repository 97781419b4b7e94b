// Why dropping the replaced and removed transcriptions leaves just a segment's candidates.
part of search

spec fn Candidates.are_in(self, sealed: Sealed) -> Bool {
  @segment.is_open_on(sealed)
    and @slots.end <= sealed.positions.size
    and @is_current.size == sealed.entries.size
}

spec fn Candidates.keeps(self, sealed: Sealed, position: Position) -> Bool {
  sealed.owner(position) is some(index) and @is_current.get(index) == true
}

spec fn Candidates.current(self, sealed: Sealed) -> [Position] {
  require @slots.end <= sealed.positions.size

  sealed.positions[@slots.start..@slots.end].filter(position => @keeps(sealed, position))
}

proof fn nothing_to_drop(candidates: Candidates, sealed: Sealed) {
  require candidates.are_in(sealed)

  spec found = sealed.positions[candidates.slots.start..candidates.slots.end]
  claim candidates.is_current.has(false) or candidates.current(sealed) == found
}

proof fn current_slots_are_the_candidates(
  candidates: Candidates,
  archive: Archive,
  id: SegmentId,
  letters: [Char],
) {
  spec sealed = archive.segment(id)

  require candidates.slots.are_matches(sealed, letters),
    candidates.is_current.size == sealed.entries.size
  require every i, entry in sealed.entries {
    candidates.is_current[i] == archive.catalog.is_current(entry.name, id)
  }

  claim candidates.current(sealed) == archive.candidates(id, letters)

  filter_within(
    sealed.positions,
    candidates.slots,
    position => candidates.keeps(sealed, position),
    position => archive.is_current(id, position)
      and letters.is_prefix_of(sealed.suffix(position).letters),
  )
}

proof fn filter_within(
  positions: [Position],
  slots: Slots,
  inner: fn(Position) -> Bool,
  outer: fn(Position) -> Bool,
) {
  require slots.end <= positions.size
  require every slot, position in positions {
    outer(position) == (slots.start <= slot < slots.end and inner(position))
  }

  claim positions.filter(outer) == positions[slots.start..slots.end].filter(inner)

  filter_none(positions[..slots.start], outer)
}
