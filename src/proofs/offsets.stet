// Why a letter is found at the same place from a landmark as from the start of the text.
part of source_map

spec fn is_offset(rules: CharTable, original: [Char], letter: Int, at: Int) -> Bool {
  0 <= at <= original.size
    and if at == original.size {
      rules.letters_in(original).size <= letter
    } else {
      rules.is_new_letter(original[..at], original[at])
        and rules.letters_in(original[..at]).size == letter
    }
}

proof fn offset_is_unique(rules: CharTable, original: [Char], letter: Int, at: Int) {
  require letter >= 0, 0 <= at <= original.size
  claim (offset_of(rules, original, letter) == at) == is_offset(rules, original, letter, at)

  if at < original.size {
    offset_is_unique(rules, original[..original.size - 1], letter, at)
  }
}

proof fn offsets_rise(rules: CharTable, original: [Char], earlier: Int, later: Int) {
  require earlier <= later
  claim offset_of(rules, original, earlier) <= offset_of(rules, original, later)

  if original.size > 0 {
    offsets_rise(rules, original[..original.size - 1], earlier, later)
  }
}

// The part starts where the text does or where the letter `first` does, and ends before `last`.
proof fn part_keeps_offset(
  rules: CharTable,
  whole: [Char],
  start: Int,
  first: Int,
  last: Int,
  letter: Int,
) {
  spec letter_count = rules.letters_in(whole).size
  spec end = offset_of(rules, whole, last)

  require 0 <= first <= letter, first < letter_count, min(letter, letter_count) <= last
  require start == offset_of(rules, whole, first) or (start == 0 and first == 0)

  claim start <= end
    and start + offset_of(rules, whole[start..end], letter - first)
      == offset_of(rules, whole, letter)

  at = offset_of(rules, whole, letter)
  offsets_rise(rules, whole, first, letter)
  if letter <= last { offsets_rise(rules, whole, letter, last) }

  offset_is_unique(rules, whole, first, start)
  char_table.letters_split(rules, whole, start, at)
}

proof fn letters_between(rules: CharTable, original: [Char], span: Span) {
  spec start = offset_of(rules, original, span.start)
  spec end = offset_of(rules, original, span.end)
  spec letters = rules.letters_in(original)

  require span.end <= letters.size

  claim rules.letters_in(original[..start]) == letters[..span.start]
  claim start <= end and rules.letters_in(original[start..end]) == letters[span.start..span.end]

  offset_is_unique(rules, original, span.start, start)
  char_table.letters_split(rules, original, start, end)
}

proof fn window_keeps_offset(rules: CharTable, whole: [Char], window: Window, letter: Int) {
  spec skipped = window.first_landmark * spacing
  spec letter_count = rules.letters_in(whole).size
  spec start = landmark_offset(rules, whole, window.first_landmark)
  spec end = landmark_offset(rules, whole, window.last_landmark)

  require skipped <= letter, skipped < letter_count, window.last_landmark > 0
  require min(letter, letter_count) <= window.last_landmark * spacing, start <= end

  claim start + offset_of(rules, whole[start..end], letter - skipped)
    == offset_of(rules, whole, letter)

  part_keeps_offset(rules, whole, start, skipped, window.last_landmark * spacing, letter)
}

proof fn same_code_points(a: [Char], b: [Char]) {
  require a.map(char => Int(u32(char))) == b.map(char => Int(u32(char)))
  claim a == b
}

proof fn parts_are_slices(text: [Char], a: [Char], b: [Char], c: [Char], d: [Char]) {
  require (a + b + c + d).is_prefix_of(text)
  claim b == text[a.size..][..b.size]
  claim c == text[a.size + b.size..][..c.size]
  claim d == text[a.size + b.size + c.size..][..d.size]
}
