// Every letter takes three bytes, as Mongolian letters do in UTF-8. So a letter is found by its
// position, and with the high byte first, comparing bytes compares code points.

pub const letter_size = 3

pub fn encode_letters(letters: [Char]) -> List<u8> {
  claim result == letter_bytes(letters)

  var encoded = List<u8>()
  for letter in letters { encoded.extend(u32(letter).be_bytes()[1..]) }
  encoded
}

// Returns none if no letters are stored as these bytes.
pub fn decode_letters(encoded: [u8]) -> List<Char>? {
  claim if result is some(letters) { letter_bytes(letters) == encoded }

  if encoded.size % letter_size != 0 { return none }
  var letters = List<Char>()
  for index in 0..encoded.size / letter_size {
    at = index * letter_size
    code = u32(encoded[at]) * 65536 + u32(encoded[at + 1]) * 256 + u32(encoded[at + 2])
    letters.push(try Char.of(code))
  }

  letters
}

pub spec fn letter_bytes(letters: [Char]) -> [u8] {
  claim result.size == letters.size * letter_size

  last = letters.last() else return []
  code = Int(last)
  letter_bytes(letters[..letters.size - 1])
    + [u8(code / 65536), u8(code / 256 % 256), u8(code % 256)]
}

// Any run of letters can be read by itself.
pub proof fn letters_are_found_by_position(letters: [Char], start: Int, end: Int) {
  require 0 <= start <= end <= letters.size
  claim letter_bytes(letters)[start * letter_size..end * letter_size]
    == letter_bytes(letters[start..end])
}

// Stored letters compare just as their code points do.
pub proof fn encoding_keeps_order(a: [Char], b: [Char]) {
  claim (letter_bytes(a) < letter_bytes(b)) == (a < b)
  claim (letter_bytes(a) == letter_bytes(b)) == (a == b)

  if a.size > 0 and b.size > 0 {
    encodings_join(a[..1], a[1..])
    encodings_join(b[..1], b[1..])
    one_letter_keeps_order(a[0], b[0], letter_bytes(a[1..]), letter_bytes(b[1..]))
    encoding_keeps_order(a[1..], b[1..])
  }
}

// The number of letters that both texts begin with.
pub spec fn common_length(a: [Char], b: [Char]) -> Int {
  claim 0 <= result <= min(a.size, b.size)

  if a.size > 0 and b.size > 0 and a[0] == b[0] { 1 + common_length(a[1..], b[1..]) } else { 0 }
}

// The first byte that differs is in the first letter that does.
pub proof fn common_bytes_are_common_letters(a: [Char], b: [Char], agreed: Int, limit: Int) {
  spec left = letter_bytes(a)
  spec right = letter_bytes(b)
  spec most = min(min(left.size, right.size), limit * letter_size)

  require 0 <= agreed <= most, left[..agreed] == right[..agreed]
  require agreed == most or left[agreed] != right[agreed]

  claim agreed / letter_size == min(common_length(a, b), limit)

  if most > 0 {
    encodings_join(a[..1], a[1..])
    encodings_join(b[..1], b[1..])
    encoding_keeps_order(a[..1], b[..1])
    if agreed >= letter_size {
      common_bytes_are_common_letters(a[1..], b[1..], agreed - letter_size, limit - 1)
    }
  }
}

proof fn one_letter_keeps_order(a: Char, b: Char, after_a: [u8], after_b: [u8]) {
  spec left = letter_bytes([a]) + after_a
  spec right = letter_bytes([b]) + after_b
  claim (left < right) == if a == b { after_a < after_b } else { a < b }
  claim (left == right) == (a == b and after_a == after_b)
}

proof fn encodings_join(a: [Char], b: [Char]) {
  claim letter_bytes(a + b) == letter_bytes(a) + letter_bytes(b)
}
