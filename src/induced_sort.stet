// Sorts suffixes by induced sorting (SA-IS, by Nong, Zhang and Chan). It takes linear time however
// repetitive the text is, which matters in an archive that holds many copies of the same work.
//
// A suffix "rises" if it sorts before the suffix that starts one position later. A "valley" is a
// rising suffix just after one that doesn't rise. The paper calls these S-type and LMS. Once the
// valleys are in order, two passes put every other suffix in its place.

// Marks a slot that holds no position yet.
const vacant = u32.max_value()

// Returns every position in `text`, ordered by the suffix that starts there. Each symbol has to be
// less than `alphabet_size`.
pub fn sort_suffixes(text: [u32], alphabet_size: Size) -> List<u32> {
  require text.size < vacant

  shape = Shape.of(text, alphabet_size)
  induce(text, shape, sort_valleys(text, shape))
}

// The suffixes that begin with a symbol fill the slots from `bucket_starts[symbol]` up to
// `bucket_starts[symbol + 1]`.
type Shape { rises: List<Bool>, bucket_starts: List<u32> }

fn Shape.of(text: [u32], alphabet_size: Size) -> Shape {
  var rises = List.filled(text.size, false)
  for at in reverse 1..text.size {
    rises[at - 1] = if text[at - 1] == text[at] { rises[at] } else { text[at - 1] < text[at] }
  }

  var bucket_starts = List.filled(alphabet_size + 1, u32(0))
  for symbol in text { bucket_starts[symbol + 1] += 1 }
  for symbol in 0..alphabet_size { bucket_starts[symbol + 1] += bucket_starts[symbol] }
  Shape { rises, bucket_starts }
}

fn Shape.is_valley(self, at: Int) -> Bool { at > 0 and @rises[at] and not @rises[at - 1] }

// Places the valleys in the order given, and derives the order of all suffixes from them.
fn induce(text: [u32], shape: Shape, valleys: [u32]) -> List<u32> {
  last_symbol = text.last() else return []
  var order = List.filled(text.size, vacant)
  var ends = copy shape.bucket_starts[1..]
  for at in reverse valleys {
    ends[text[at]] -= 1
    order[ends[text[at]]] = at
  }

  // The last suffix is a prefix of every other in its bucket, so it comes first there.
  var starts = copy shape.bucket_starts
  order[starts[last_symbol]] = u32(text.size - 1)
  starts[last_symbol] += 1
  for slot in 0..order.size {
    at = order[slot]
    if at == vacant or at == 0 or shape.rises[at - 1] { continue }
    order[starts[text[at - 1]]] = at - 1
    starts[text[at - 1]] += 1
  }

  ends.copy_from(shape.bucket_starts[1..])
  for slot in reverse 0..order.size {
    at = order[slot]
    if at == 0 or not shape.rises[at - 1] { continue }
    ends[text[at - 1]] -= 1
    order[ends[text[at - 1]]] = at - 1
  }

  order
}

fn sort_valleys(text: [u32], shape: Shape) -> List<u32> {
  var valleys = List<u32>()
  for at in 0..text.size {
    if shape.is_valley(at) { valleys.push(u32(at)) }
  }

  if valleys.size <= 1 { return valleys }

  // From valleys in any order, inducing sorts them by the stretch of text up to the next valley.
  by_stretch = induce(text, shape, valleys).filter(at => shape.is_valley(at))

  // No two valleys are adjacent, so half of a valley's position identifies it.
  var stretch_ranks = List.filled(text.size / 2 + 1, u32(0)), rank: u32 = 0
  for slot in 1..by_stretch.size {
    if not is_same_stretch(text, shape, by_stretch[slot - 1], by_stretch[slot]) { rank += 1 }
    stretch_ranks[by_stretch[slot] / 2] = rank
  }

  if rank + 1 == valleys.size { return by_stretch }

  // To break the ties, sort a text of at most half the size, with one symbol for each stretch.
  summary = valleys.map(at => stretch_ranks[at / 2])
  sort_suffixes(summary, rank + 1).map(index => valleys[index])
}

// Whether two valleys are followed by the same text, up to and including the next valley.
fn is_same_stretch(text: [u32], shape: Shape, a: Int, b: Int) -> Bool {
  for step in 0..text.size - max(a, b) {
    if text[a + step] != text[b + step] { return false }
    if shape.rises[a + step] != shape.rises[b + step] { return false }
    if step > 0 and shape.is_valley(a + step) { return true }
  }

  false
}
