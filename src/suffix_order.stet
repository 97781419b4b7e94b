// Compares suffixes in two segments, in the order that they would have in one suffix array: by
// their letters, and then by their manuscripts' names.
//
// Two copies of a work may agree for millions of letters, and every match in one is compared with
// its twin in the other. So a long shared passage is read once, and remembered.
import ./segment { Segment }
import ./segment_format { Position }

// A passage with fewer letters than this is as quick to read again.
const min_remembered = 32

// Positions in the first segment. The other agrees from `start` up to `end`, and no further.
data SharedPassage { start: Position, end: Position }

// What's known about one pair of segments. A key is how far apart a passage's two copies are, as
// positions, and each list is in order.
pub type Comparer { shared: Map<Int, List<SharedPassage>> }

pub fn Comparer.new() -> Comparer { Comparer { shared: Map() } }

// Every call has to pass the same two segments, in the same order.
pub fn Comparer.is_before(
  edit self,
  ours: Segment,
  our_start: Position,
  theirs: Segment,
  their_start: Position,
) -> Bool {
  shared = @shared_length(
    our_start,
    their_start,
    limit => ours.shared_length(our_start, theirs, their_start, limit),
  )
  (ours.letter_at(our_start + shared), ours.entry_at(our_start).name)
    < (theirs.letter_at(their_start + shared), theirs.entry_at(their_start).name)
}

// `measure` reads the two suffixes, and counts the letters that they share, up to a limit.
fn Comparer.shared_length<E>(
  edit self,
  start: Position,
  their_start: Position,
  measure: fn(u32) -> u32 fails E,
) -> u32 {
  distance = Int(their_start) - start
  if edit @shared.get(distance) is some(known) {
    if edit known.get(known.partition_point(each => each.end < start)) is some(next) {
      if start < next.start and start + measure(next.start - start) == next.start {
        next.start = start
      }

      if next.start <= start { return next.end - start }
    }
  }

  length = measure(u32.max_value())
  if length >= min_remembered {
    edit known = @shared.get_or_insert(distance, [])
    known.insert(known.partition_point(each => each.end < start), SharedPassage {
      start,
      end: start + length,
    })
  }

  length
}
