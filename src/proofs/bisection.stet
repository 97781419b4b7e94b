// Why two bisections of the stored bytes find just the suffixes that begin with the query.
part of segment

spec fn first_of<T: Exact>(items: [T], count: Int) -> [T] { items[..count.clamp(0, items.size)] }

spec fn stored_suffix(sealed: Sealed, position: Int) -> [u8] {
  letter_bytes(sealed.suffix(position).letters)
}

spec fn stored_beginning(sealed: Sealed, slot: Int, max_bytes: Int) -> [u8] {
  opaque

  position = sealed.positions.get(slot) else return []
  first_of(stored_suffix(sealed, position), max_bytes)
}

spec fn is_below(sealed: Sealed, slot: Int, pattern: [u8], boundary: Boundary) -> Bool {
  beginning = stored_beginning(sealed, slot, pattern.size)
  beginning < pattern or (beginning == pattern and boundary is :after_matches)
}

// The slot before `low` is below the boundary, and the one at `high` isn't.
spec fn is_narrowed(
  sealed: Sealed,
  pattern: [u8],
  boundary: Boundary,
  start: Int,
  low: Int,
  high: Int,
) -> Bool {
  (low == start or is_below(sealed, low - 1, pattern, boundary))
    and (high == sealed.positions.size or not is_below(sealed, high, pattern, boundary))
}

proof fn suffix_is_stored(sealed: Sealed, position: Int, extent: Extent) {
  require sealed.is_sound()
  require sealed.owner(position) is some(index)
    and extent.start
      == sealed.entries[index].letters.start
        + (position - sealed.entries[index].first_position) * letter_size
    and extent.start + extent.size
      == sealed.entries[index].letters.start + sealed.entries[index].letters.size
  claim extent.holds(sealed.contents, stored_suffix(sealed, position))

  if sealed.owner(position) is some(owner) {
    (entry, text) = (sealed.entries[owner], sealed.texts[owner])
    letter_format.letters_are_found_by_position(text, position - entry.first_position, text.size)
  }
}

proof fn matches_lie_between(sealed: Sealed, letters: [Char], slots: Slots) {
  require sealed.is_sorted(), slots.end <= sealed.positions.size
  require is_narrowed(sealed, letter_bytes(letters), :before_matches, 0, slots.start, slots.start)
  require is_narrowed(
    sealed,
    letter_bytes(letters),
    :after_matches,
    slots.start,
    slots.end,
    slots.end,
  )
  claim slots.are_matches(sealed, letters)

  prove every slot, position in sealed.positions {
    letters.is_prefix_of(sealed.suffix(position).letters) == (slots.start <= slot < slots.end)
  } by {
    beginning_is_encoded(sealed, slot, letters.size)
    letter_format.encoding_keeps_order(
      first_of(sealed.suffix(position).letters, letters.size),
      letters,
    )
    if slot < slots.start {
      beginnings_are_sorted(sealed, slot, slots.start - 1, letters.size)
    } else if slot < slots.end {
      beginnings_are_sorted(sealed, slots.start, slot, letters.size)
      beginnings_are_sorted(sealed, slot, slots.end - 1, letters.size)
    } else {
      beginnings_are_sorted(sealed, slots.end, slot, letters.size)
    }
  }
}

proof fn beginnings_are_sorted(sealed: Sealed, earlier: Int, later: Int, count: Int) {
  require sealed.is_sorted(), 0 <= earlier <= later < sealed.positions.size, count >= 0
  claim stored_beginning(sealed, earlier, count * letter_size)
    <= stored_beginning(sealed, later, count * letter_size)

  a = sealed.suffix(sealed.positions[earlier]).letters
  b = sealed.suffix(sealed.positions[later]).letters
  beginning_is_encoded(sealed, earlier, count)
  cutting_keeps_order(a, b, count)
  letter_format.encoding_keeps_order(first_of(b, count), first_of(a, count))
}

proof fn beginning_is_encoded(sealed: Sealed, slot: Int, count: Int) {
  require 0 <= slot < sealed.positions.size, count >= 0

  spec letters = sealed.suffix(sealed.positions[slot]).letters
  claim stored_beginning(sealed, slot, count * letter_size)
    == letter_bytes(first_of(letters, count))

  letter_format.letters_are_found_by_position(letters, 0, min(count, letters.size))
}

proof fn cutting_keeps_order(a: [Char], b: [Char], count: Int) {
  require not (b < a)
  claim not (first_of(b, count) < first_of(a, count))

  if count > 0 and a.size > 0 and b.size > 0 and a[0] == b[0] {
    cutting_keeps_order(a[1..], b[1..], count - 1)
  }
}
