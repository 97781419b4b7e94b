// A set of characters, given as ranges that may overlap and come in any order.

pub data CharRange { first: Char, last: Char } where first <= last

// `ranges` are as they were given. `marks` goes by code point, up to the highest in the set.
pub type CharSet { pub readonly ranges: List<CharRange>, marks: List<Bool> }
  claim every char: Char {
    (Int(char) < @marks.size and @marks[Int(char)])
      == any range in @ranges { range.first <= char <= range.last }
  }

// Only the ranges are saved.
pub CharSet is StandIn {
  fn stand_in(self) -> List<CharRange> { copy @ranges }
  fn from_stand_in(take ranges: List<CharRange>) -> CharSet? { CharSet.of(ranges) }
}

pub fn CharSet.of(ranges: [CharRange]) -> CharSet {
  claim result.ranges == ranges

  var set = CharSet { ranges: [], marks: [] }
  for range in ranges { set.add(range) }
  set
}

pub fn CharSet.add(edit self, range: CharRange) {
  claim @ranges == old @ranges + [range]

  @ranges.push(range)
  @marks.grow_to(Int(range.last) + 1, false)
  @marks[Int(range.first)..=Int(range.last)].fill(true)
}

pub fn CharSet.has(self, char: Char) -> Bool {
  claim result == any range in @ranges { range.first <= char <= range.last }

  Int(char) < @marks.size and @marks[Int(char)]
}
