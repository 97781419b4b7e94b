// Why a comparison may skip to the end of a shared passage.
part of suffix_order

// The first position from `start` on at which the two differ, or either manuscript ends.
spec fn parting(ours: Sealed, theirs: Sealed, start: Int, distance: Int) -> Int {
  start + common_length(ours.suffix(start).letters, theirs.suffix(start + distance).letters)
}

proof fn a_passage_has_one_end(ours: Sealed, theirs: Sealed, distance: Int) {
  require ours.is_sound(), theirs.is_sound()
  claim every start: Position {
    every later: Position {
      if start <= later <= parting(ours, theirs, start, distance) {
        parting(ours, theirs, later, distance) == parting(ours, theirs, start, distance)
      }
    }
  } by {
    sealed.suffix_after(ours, start, later - start)
    sealed.suffix_after(theirs, start + distance, later - start)
    common_letters_can_be_skipped(
      ours.suffix(start).letters,
      theirs.suffix(start + distance).letters,
      later - start,
    )
  }
}

// The next letters decide, or the names if there are none.
proof fn parting_decides(ours: Sealed, theirs: Sealed, our_start: Int, their_start: Int) {
  require ours.is_sound(), theirs.is_sound()

  spec shared = common_length(ours.suffix(our_start).letters, theirs.suffix(their_start).letters)
  spec our_rest = ours.suffix(our_start + shared)
  spec their_rest = theirs.suffix(their_start + shared)
  spec our_next = our_rest.letters[..min(our_rest.letters.size, 1)]
  spec their_next = their_rest.letters[..min(their_rest.letters.size, 1)]
  claim ours.suffix(our_start).is_before(theirs.suffix(their_start))
    == (letter_bytes(our_next) < letter_bytes(their_next)
      or (letter_bytes(our_next) == letter_bytes(their_next) and our_rest.name < their_rest.name))

  sealed.suffix_after(ours, our_start, shared)
  common_letters_can_be_skipped(
    ours.suffix(our_start).letters,
    theirs.suffix(their_start).letters,
    shared,
  )
  letter_format.encoding_keeps_order(our_next, their_next)
}

proof fn common_letters_can_be_skipped(a: [Char], b: [Char], count: Int) {
  require 0 <= count <= common_length(a, b)
  claim common_length(a[count..], b[count..]) == common_length(a, b) - count
  claim (a[count..] < b[count..]) == (a < b) and (a[count..] == b[count..]) == (a == b)

  if count > 0 { common_letters_can_be_skipped(a[1..], b[1..], count - 1) }
}
