// Divides a segment's matches into stretches of neighbors. `spellings` and `--word` both look at
// the text of every match, and a query may have millions.
part of search

// All the matches that begin in a stretch of this many letters are read together.
const stretch_size = 512

fn into_stretches(segment: Segment, positions: [Position]) -> List<[Position]> {
  proved require positions.is_sorted()
  claim result.flat_map(each => each) == positions
  claim every stretch in result {
    stretch.size > 0 and every position in stretch { positions.has(position) }
  }

  claim every sealed: Sealed {
    every stretch in result {
      if segment.is_open_on(sealed) { is_stretch(sealed, stretch) }
    }
  }

  positions.chunks_by(position => (segment.entry_index(position), position / stretch_size))
}

// The positions are in one manuscript, and all lie between the first and the last.
spec fn is_stretch(sealed: Sealed, positions: [Position]) -> Bool {
  every position in positions {
    positions[0] <= position <= positions[positions.size - 1]
      and sealed.owner(position) == sealed.owner(positions[0])
  }
}

// The manuscript has at least `length` letters from this position on.
spec fn has_room(sealed: Sealed, position: Position, length: Int) -> Bool {
  0 < length <= sealed.suffix(position).letters.size
}

spec fn have_room(sealed: Sealed, positions: [Position], length: Int) -> Bool {
  every position in positions { has_room(sealed, position, length) }
}

// The segment reads back as it was sealed, and that was with this table.
spec fn can_quote(segment: Segment, sealed: Sealed, rules: CharTable) -> Bool {
  segment.reads_as(sealed) and identical(sealed.rules, rules)
}

proof fn stretch_has_room(sealed: Sealed, first: Position, last: Position, length: Int) {
  require first <= last, sealed.owner(first) == sealed.owner(last), has_room(sealed, last, length)
  claim has_room(sealed, first, last - first + length)
}
