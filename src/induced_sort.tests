import random

fn sorted_plainly(text: [u32]) -> List<u32> {
  List.filled_by(text.size, at => u32(at)).sorted_by(at => text[at..])
}

test "banana" {
  expect sort_suffixes([1, 0, 2, 0, 2, 0], 3) == [5, 3, 1, 0, 4, 2]
}

test "every text of up to eight symbols from an alphabet of three" {
  for size in 0..=8 {
    for number in 0..Int(3).pow(size) {
      text = List.filled_by(size, at => u32(number / Int(3).pow(at) % 3))
      expect sort_suffixes(text, 3) == sorted_plainly(text)
    }
  }
}

test "copies of a passage, with a slip in one" (seed: Int, size: u8) {
  var rng = random.new(seed)
  var text = List.filled_by(Int(size) + 1, _ => u32(rng.below(4))).repeat(3)
  text[rng.below(text.size)] = 4
  expect sort_suffixes(text, 5) == sorted_plainly(text)
}

test "a Fibonacci word, which recurses as deeply as its size allows" {
  var shorter: List<u32> = [0], text: List<u32> = [0, 1]
  while text.size < 1000 { (shorter, text) = (text, text + shorter) }
  expect sort_suffixes(text, 2) == sorted_plainly(text)
}
