// Builds suffix arrays. The sort is intricate, so its answer has to pass a small proved check.
import ./induced_sort

// Dictionary order, in which a suffix comes before any longer one that begins with it.
pub spec fn is_suffix_before(text: [u32], a: Int, b: Int) -> Bool {
  decreases text.size - a

  other = text.get(b) else return false
  symbol = text.get(a) else return true
  if symbol == other { is_suffix_before(text, a + 1, b + 1) } else { symbol < other }
}

// `order` lists every position in `text` once, sorted by the text that follows it.
pub spec fn is_suffix_array(text: [u32], order: [u32]) -> Bool {
  order.size == text.size
    and (every at in order { at < text.size })
    and (every at in 0..text.size {
      any listed in order { listed == at }
    })
    and every j in 0..order.size {
      every i in 0..j { is_suffix_before(text, order[i], order[j]) }
    }
}

// Each symbol has to be less than `alphabet_size`.
pub fn build(text: [u32], alphabet_size: Size) -> List<u32> {
  claim is_suffix_array(text, result) and text.size <= u32.max_value()

  order = induced_sort.sort_suffixes(text, alphabet_size)
  if not passes_check(text, order) { panic("the suffixes were sorted wrongly") }
  order
}

// Burkhardt and Kärkkäinen's check. It takes linear time, since to compare two suffixes that begin
// alike, it looks up where `order` itself puts the rest of each.
fn passes_check(text: [u32], order: [u32]) -> Bool {
  claim if result { is_suffix_array(text, order) }

  if order.size != text.size { return false }
  ranks = ranks_in(order) else return false
  for slot in 1..order.size {
    if not is_ranked_before(text, ranks, order[slot - 1], order[slot]) { return false }
  }

  proof check_is_enough(text, order, ranks)
  true
}

// Returns each position's place in `order`, counting from 1, and then a 0 for the empty suffix.
// Returns none unless `order` has each position once.
fn ranks_in(order: [u32]) -> List<u32>? {
  claim if result is some(ranks) { are_ranks(order, ranks) }

  var ranks = List.filled(order.size + 1, u32(0))
  for slot, at in order {
    invariant every p in 0..order.size {
      ranks[p] == 0 or (ranks[p] <= slot and order[ranks[p] - 1] == p)
    }

    if at >= order.size { return none }
    ranks[at] = u32(slot + 1)
  }

  for at in 0..order.size {
    if ranks[at] == 0 { return none }
  }

  ranks
}

fn is_ranked_before(text: [u32], ranks: [u32], a: Int, b: Int) -> Bool {
  text[a] < text[b] or (text[a] == text[b] and ranks[a + 1] < ranks[b + 1])
}

spec fn are_ranks(order: [u32], ranks: [u32]) -> Bool {
  ranks.size == order.size + 1
    and ranks[order.size] == 0
    and (every at in order { at < order.size })
    and every at in 0..order.size { 1 <= ranks[at] <= order.size and order[ranks[at] - 1] == at }
}

spec fn is_checked(text: [u32], order: [u32], ranks: [u32]) -> Bool {
  order.size == text.size
    and are_ranks(order, ranks)
    and every slot in 1..order.size { is_ranked_before(text, ranks, order[slot - 1], order[slot]) }
}

proof fn check_is_enough(text: [u32], order: [u32], ranks: [u32]) {
  require is_checked(text, order, ranks)
  claim is_suffix_array(text, order)

  prove every j in 0..order.size {
    every i in 0..j { is_suffix_before(text, order[i], order[j]) }
  } by {
    ranks_tell_the_truth(text, order, ranks, order[i], order[j])
  }
}

// By induction from the end of the text, whatever the ranks say about two suffixes is so.
proof fn ranks_tell_the_truth(text: [u32], order: [u32], ranks: [u32], a: Int, b: Int) {
  require is_checked(text, order, ranks), 0 <= a < text.size, 0 <= b < text.size
  require is_ranked_before(text, ranks, a, b)
  claim is_suffix_before(text, a, b)
  decreases text.size - a

  if text[a] == text[b] and a + 1 < text.size {
    ranks_tell_the_truth(text, order, ranks, a + 1, b + 1)
  }
}
