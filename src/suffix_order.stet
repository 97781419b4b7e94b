// Compares suffixes in two segments, in the order that they would have in one suffix array: by
// their letters, and then by their manuscripts' names.
//
// Two copies of a work may agree for millions of letters, and every match in one is compared with
// its twin in the other. So a long shared passage is read once, and remembered.
part proofs/shared_passages

import ./letter_format { common_length, letter_bytes }
import ./sealed { Sealed }
import ./segment { Segment }
import ./segment_format { Position }

// A passage with fewer letters than this is as quick to read again.
const min_remembered = 32

// Positions in the first segment. The other agrees from `start` up to `end`, and no further.
data SharedPassage { start: Position, end: Position }

// What's known about one pair of segments. A key is how far apart a passage's two copies are, as
// positions, and each list is in order.
pub type Comparer { shared: Map<Int, List<SharedPassage>> }

pub fn Comparer.new() -> Comparer {
  claim every ours: Sealed {
    every theirs: Sealed { result.is_right_about(ours, theirs) }
  }

  Comparer { shared: Map() }
}

// Each passage that's remembered is really shared, and ends just where the two segments part.
pub spec fn Comparer.is_right_about(self, ours: Sealed, theirs: Sealed) -> Bool {
  opaque

  every distance, known in @shared {
    every passage in known {
      passage.end == parting(ours, theirs, passage.start, distance)
    }
  }
}

// Every call has to pass the same two segments, in the same order.
pub fn Comparer.is_before(
  edit self,
  ours: Segment,
  our_start: Position,
  theirs: Segment,
  their_start: Position,
) -> Bool {
  // This is the order that each suffix array is sorted by.
  claim every our_file: Sealed {
    every their_file: Sealed {
      if succeeds
          and ours.reads_as(our_file)
          and theirs.reads_as(their_file)
          and (old self).is_right_about(our_file, their_file) {
        result == our_file.suffix(our_start).is_before(their_file.suffix(their_start))
          and @is_right_about(our_file, their_file)
      }
    }
  } by {
    parting_decides(our_file, their_file, our_start, their_start)
  }

  shared = @shared_length(
    our_start,
    their_start,
    limit => ours.shared_length(our_start, theirs, their_start, limit),
  )
  prove every our_file: Sealed {
    every their_file: Sealed {
      if ours.reads_as(our_file)
          and theirs.reads_as(their_file)
          and (old self).is_right_about(our_file, their_file) {
        our_start + shared == parting(our_file, their_file, our_start, their_start - our_start)
          and @is_right_about(our_file, their_file)
      }
    }
  } by {
    a_passage_has_one_end(our_file, their_file, their_start - our_start)
  }

  (ours.letter_at(our_start + shared), ours.entry_at(our_start).name)
    < (theirs.letter_at(their_start + shared), theirs.entry_at(their_start).name)
}

// `measure` reads the two suffixes, and counts the letters that they share, up to a limit.
fn Comparer.shared_length<E>(
  edit self,
  start: Position,
  their_start: Position,
  measure: fn(u32) -> u32 fails E,
) -> u32 {
  distance = Int(their_start) - start
  if @next_passage(distance, start) is some(next) {
    if next.start <= start { return next.end - start }
    if start + measure(next.start - start) == next.start {
      @remember(distance, SharedPassage { start, end: next.end })
      return next.end - start
    }
  }

  length = measure(u32.max_value())
  if length >= min_remembered {
    @remember(distance, SharedPassage { start, end: start + length })
  }

  length
}

// The first known passage that doesn't end before `start`.
fn Comparer.next_passage(self, distance: Int, start: Position) -> SharedPassage? {
  claim every ours: Sealed {
    every theirs: Sealed {
      if result is some(next) and @is_right_about(ours, theirs) {
        next.end == parting(ours, theirs, next.start, distance)
      }
    }
  }

  known = try @shared.get(distance)
  known.get(known.partition_point(each => each.end < start))
}

// If a later part of this passage is known, the whole takes its place.
fn Comparer.remember(edit self, distance: Int, passage: SharedPassage) {
  claim every ours: Sealed {
    every theirs: Sealed {
      if (old self).is_right_about(ours, theirs)
          and passage.end == parting(ours, theirs, passage.start, distance) {
        @is_right_about(ours, theirs)
      }
    }
  }

  edit known = @shared.get_or_insert(distance, [])
  at = known.partition_point(each => each.end < passage.end)
  if known.get(at)?.end == passage.end { known[at] = passage } else { known.insert(at, passage) }
}
