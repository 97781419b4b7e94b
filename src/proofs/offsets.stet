// Why a letter is found at the same place from a landmark as from the start of the text.
part of source_map

spec fn is_offset(ignored: IgnoreTable, original: [Char], letter: Int, at: Int) -> Bool {
  0 <= at <= original.size
    and if at == original.size {
      ignored.letters_in(original).size <= letter
    } else {
      ignored.keeps(original[at]) and ignored.letters_in(original[..at]).size == letter
    }
}

proof fn offset_is_unique(ignored: IgnoreTable, original: [Char], letter: Int, at: Int) {
  require letter >= 0, 0 <= at <= original.size
  claim (offset_of(ignored, original, letter) == at) == is_offset(ignored, original, letter, at)

  if at > 0 {
    rest = letter - Int(ignored.keeps(original[0]))
    if rest >= 0 { offset_is_unique(ignored, original[1..], rest, at - 1) }
  }
}

proof fn offsets_rise(ignored: IgnoreTable, original: [Char], earlier: Int, later: Int) {
  require earlier <= later
  claim offset_of(ignored, original, earlier) <= offset_of(ignored, original, later)

  if original.size > 0 {
    passed = Int(ignored.keeps(original[0]))
    offsets_rise(ignored, original[1..], earlier - passed, later - passed)
  }
}

proof fn window_keeps_offset(ignored: IgnoreTable, whole: [Char], window: Window, letter: Int) {
  spec skipped = window.first_landmark * spacing
  spec letter_count = ignored.letters_in(whole).size
  spec start = landmark_offset(ignored, whole, window.first_landmark)
  spec end = landmark_offset(ignored, whole, window.last_landmark)

  require skipped <= letter, skipped < letter_count, window.last_landmark > 0
  require min(letter, letter_count) <= window.last_landmark * spacing, start <= end

  claim start + offset_of(ignored, whole[start..end], letter - skipped)
    == offset_of(ignored, whole, letter)

  at = offset_of(ignored, whole, letter)
  offset_is_unique(ignored, whole, skipped, start)
  offset_is_unique(ignored, whole, letter, at)
  offset_is_unique(ignored, whole, window.last_landmark * spacing, whole.size)
  if letter <= window.last_landmark * spacing {
    offsets_rise(ignored, whole, letter, window.last_landmark * spacing)
  }

  offset_is_unique(ignored, whole[start..end], letter - skipped, at - start)
}

proof fn same_code_points(a: [Char], b: [Char]) {
  require a.map(char => Int(u32(char))) == b.map(char => Int(u32(char)))
  claim a == b
}

proof fn parts_are_slices(text: [Char], a: [Char], b: [Char], c: [Char], d: [Char]) {
  require (a + b + c + d).is_prefix_of(text)
  claim b == text[a.size..][..b.size]
  claim c == text[a.size + b.size..][..c.size]
  claim d == text[a.size + b.size + c.size..][..d.size]
}
