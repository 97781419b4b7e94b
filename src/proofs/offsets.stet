// Why a letter is found at the same place from a landmark as from the start of the text.
part of source_map

spec fn is_offset(rules: CharTable, original: [Char], letter: Int, at: Int) -> Bool {
  0 <= at <= original.size
    and if at == original.size {
      rules.letters_in(original).size <= letter
    } else {
      rules.keeps(original[at]) and rules.letters_in(original[..at]).size == letter
    }
}

proof fn offset_is_unique(rules: CharTable, original: [Char], letter: Int, at: Int) {
  require letter >= 0, 0 <= at <= original.size
  claim (offset_of(rules, original, letter) == at) == is_offset(rules, original, letter, at)

  if at > 0 {
    rest = letter - Int(rules.keeps(original[0]))
    if rest >= 0 { offset_is_unique(rules, original[1..], rest, at - 1) }
  }
}

proof fn offsets_rise(rules: CharTable, original: [Char], earlier: Int, later: Int) {
  require earlier <= later
  claim offset_of(rules, original, earlier) <= offset_of(rules, original, later)

  if original.size > 0 {
    passed = Int(rules.keeps(original[0]))
    offsets_rise(rules, original[1..], earlier - passed, later - passed)
  }
}

proof fn window_keeps_offset(rules: CharTable, whole: [Char], window: Window, letter: Int) {
  spec skipped = window.first_landmark * spacing
  spec letter_count = rules.letters_in(whole).size
  spec start = landmark_offset(rules, whole, window.first_landmark)
  spec end = landmark_offset(rules, whole, window.last_landmark)

  require skipped <= letter, skipped < letter_count, window.last_landmark > 0
  require min(letter, letter_count) <= window.last_landmark * spacing, start <= end

  claim start + offset_of(rules, whole[start..end], letter - skipped)
    == offset_of(rules, whole, letter)

  at = offset_of(rules, whole, letter)
  offset_is_unique(rules, whole, skipped, start)
  offset_is_unique(rules, whole, letter, at)
  offset_is_unique(rules, whole, window.last_landmark * spacing, whole.size)
  if letter <= window.last_landmark * spacing {
    offsets_rise(rules, whole, letter, window.last_landmark * spacing)
  }

  offset_is_unique(rules, whole[start..end], letter - skipped, at - start)
}

proof fn same_code_points(a: [Char], b: [Char]) {
  require a.map(char => Int(u32(char))) == b.map(char => Int(u32(char)))
  claim a == b
}

proof fn parts_are_slices(text: [Char], a: [Char], b: [Char], c: [Char], d: [Char]) {
  require (a + b + c + d).is_prefix_of(text)
  claim b == text[a.size..][..b.size]
  claim c == text[a.size + b.size..][..c.size]
  claim d == text[a.size + b.size + c.size..][..d.size]
}
