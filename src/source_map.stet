// The map from a stripped text back to its original.
//
// A position in the stripped text is a count of letters, as the table defines them, so a run of
// gaps is never divided. Ignored characters belong to the letter before them, whose shape they
// select. The map has a landmark every `spacing` letters, and a passage is found by walking from
// one.
part proofs/offsets

import ./char_table { CharTable }

// Saved segments depend on this number.
const spacing = 128

// A place in the original. Lines and columns count from 1, and columns count every character.
pub data Landmark { byte_offset: u32 = 0, line: u32 = 1, column: u32 = 1 }

// The letters from `start` up to `end`.
pub data Span { start: Size, end: Size } where start <= end

// A match and its context, in their original characters. The line and column are the match's.
pub data Passage { line: u32, column: u32, before: Text, matched: Text, after: Text }

// The part of an original that lies between two landmarks, which are given by their indexes.
pub data Window { first_landmark: Size, last_landmark: Size }

// Where the letter with this index begins in the original, or else where the original ends.
spec fn offset_of(rules: CharTable, original: [Char], letter: Int) -> Int {
  opaque

  claim 0 <= result <= original.size

  if rules.letters_in(original).size <= max(letter, 0) { return original.size }
  offset_of(rules, original[..original.size - 1], letter)
}

// The right passage for the `length` letters from index `letter` on. It's in terms of the whole
// original, with no landmarks or windows.
pub spec fn Passage.is_quoted_from(
  self,
  rules: CharTable,
  original: [Char],
  letter: Int,
  length: Int,
  context: Int,
) -> Bool {
  opaque

  context_start = if context > letter { 0 } else { offset_of(rules, original, letter - context) }
  start = offset_of(rules, original, letter)
  end = offset_of(rules, original, letter + length)
  context_end = offset_of(rules, original, letter + length + context)
  context_start <= start <= end <= context_end
    and @before.chars.remaining() == original[context_start..start]
    and @matched.chars.remaining() == original[start..end]
    and @after.chars.remaining() == original[end..context_end]
    and @line == line_after(original[..start])
    and @column == column_after(original[..start])
}

// The original text of the `length` letters from index `letter` on.
pub spec fn spelling_at(rules: CharTable, original: [Char], letter: Int, length: Int) -> [Char] {
  opaque

  start = offset_of(rules, original, letter)
  original[start..max(start, offset_of(rules, original, letter + length))]
}

// This joins the claims about `spellings` to those about `find`.
pub proof fn match_is_quoted_as_spelled(
  passage: Passage,
  rules: CharTable,
  original: [Char],
  letter: Int,
  length: Int,
  context: Int,
) {
  require passage.is_quoted_from(rules, original, letter, length, context)
  claim passage.matched.chars.remaining() == spelling_at(rules, original, letter, length)
}

// Letters are spelled the same in a quotation as in the whole text.
pub proof fn part_keeps_spelling(
  rules: CharTable,
  whole: [Char],
  first: Int,
  size: Int,
  letter: Int,
  length: Int,
) {
  require 0 <= first < rules.letters_in(whole).size, 0 <= letter <= letter + length <= size
  claim spelling_at(rules, spelling_at(rules, whole, first, size), letter, length)
    == spelling_at(rules, whole, first + letter, length)

  start = offset_of(rules, whole, first)
  part_keeps_offset(rules, whole, start, first, first + size, first + letter)
  part_keeps_offset(rules, whole, start, first, first + size, first + letter + length)
}

spec fn line_after(text: [Char]) -> Int { 1 + text.count(char => char == '\n') }

spec fn column_after(text: [Char]) -> Int {
  text.size - (text.find_last_where(char => char == '\n') else -1)
}

pub spec fn byte_size(text: [Char]) -> Int { text.sum(char => char.utf8_size()) }

pub spec fn Landmark.is_after(self, text: [Char]) -> Bool {
  opaque

  @byte_offset == byte_size(text) and @line == line_after(text) and @column == column_after(text)
}

// Where the landmark with this index belongs in the original.
pub spec fn landmark_offset(rules: CharTable, original: [Char], index: Int) -> Int {
  if index == 0 { 0 } else { offset_of(rules, original, index * spacing) }
}

pub spec fn are_landmarks(found: [Landmark], rules: CharTable, original: [Char]) -> Bool {
  found.size == max(rules.letters_in(original).size.ceil_div(spacing), 1) + 1
    and every index, landmark in found {
      landmark.is_after(original[..landmark_offset(rules, original, index)])
    }
}

pub proof fn landmarks_rise(rules: CharTable, original: [Char], earlier: Size, later: Size) {
  require earlier <= later
  claim landmark_offset(rules, original, earlier) <= landmark_offset(rules, original, later)
}

fn Landmark.pass(edit self, char: Char) {
  claim every text: [Char] {
    every at in 0..text.size {
      if (old self).is_after(text[..at]) and text[at] == char { @is_after(text[..at + 1]) }
    }
  }

  @byte_offset += u32(char.utf8_size())
  if char == '\n' {
    @line += 1
    @column = 1
  } else {
    @column += 1
  }
}

// The first landmark is at the very start of the text, and the last is at its end.
pub fn landmarks(rules: CharTable, original: [Char]) -> List<Landmark> {
  claim are_landmarks(result, rules, original)

  var here = Landmark {}, letter_count = 0, is_in_run = false
  var found: List<Landmark> = [here]
  for at, char in original {
    invariant here.is_after(original[..at])
      and letter_count == rules.letters_in(original[..at]).size
    invariant is_in_run == rules.ends_in_run(original[..at])
    invariant found.size == max(letter_count.ceil_div(spacing), 1)
    invariant every index, landmark in found {
      landmark.is_after(original[..landmark_offset(rules, original, index)])
    }

    if rules.begins_letter(char, edit is_in_run) {
      proof offset_is_unique(rules, original, letter_count, at)
      if letter_count > 0 and letter_count % spacing == 0 { found.push(here) }
      letter_count += 1
    }

    here.pass(char)
  }

  proof offset_is_unique(rules, original, found.size * spacing, original.size)
  found.push(here)
  found
}

// The window that holds a match and its context, in a text that has `letter_count` letters.
pub fn Window.around(span: Span, context: Size, letter_count: Size) -> Window {
  claim result.covers(span, context, letter_count)

  Window {
    first_landmark: max(span.start - context, 0) / spacing,
    last_landmark: min(span.end + context, letter_count).ceil_div(spacing),
  }
}

pub spec fn Window.covers(self, span: Span, context: Size, letter_count: Int) -> Bool {
  @first_landmark * spacing <= max(span.start - context, 0)
    and min(span.end + context, letter_count) <= @last_landmark * spacing < letter_count + spacing
}

// Quotes a match from this window, given the window's first landmark and its characters.
pub fn Window.quote(
  self,
  rules: CharTable,
  landmark: Landmark,
  original: [Char],
  span: Span,
  context: Size,
) -> Passage {
  // A window gives the same passage as the whole text would.
  claim every whole: [Char] {
    letter_count = rules.letters_in(whole).size
    start = landmark_offset(rules, whole, @first_landmark)
    end = landmark_offset(rules, whole, @last_landmark)
    if span.start < span.end <= letter_count
        and @covers(span, context, letter_count)
        and start <= end
        and original == whole[start..end]
        and landmark.is_after(whole[..start]) {
      result.is_quoted_from(rules, whole, span.start, span.end - span.start, context)
    }
  } by {
    window_keeps_offset(rules, whole, self, max(span.start - context, 0))
    window_keeps_offset(rules, whole, self, span.start)
    window_keeps_offset(rules, whole, self, span.end)
    window_keeps_offset(rules, whole, self, span.end + context)
  }

  letters_before = @first_landmark * spacing
  inside = Span { start: span.start - letters_before, end: span.end - letters_before }
  parts = divide(rules, original, inside, context)
  here = landmark.past(original[..parts.skipped.size + parts.before.size])
  passage = Passage {
    line: here.line,
    column: here.column,
    before: Text.from_chars(parts.before),
    matched: Text.from_chars(parts.matched),
    after: Text.from_chars(parts.after),
  }

  proof {
    same_code_points(passage.before.chars.remaining(), parts.before)
    same_code_points(passage.matched.chars.remaining(), parts.matched)
    same_code_points(passage.after.chars.remaining(), parts.after)
    parts_are_slices(original, parts.skipped, parts.before, parts.matched, parts.after)
  }

  passage
}

fn Landmark.past(self, chars: [Char]) -> Landmark {
  claim every text: [Char] {
    every start in 0..=text.size - chars.size {
      if @is_after(text[..start]) and chars == text[start..start + chars.size] {
        result.is_after(text[..start + chars.size])
      }
    }
  }

  var here = copy self
  for char in chars { here.pass(char) }

  here
}

data Parts { skipped: [Char], before: [Char], matched: [Char], after: [Char] }

fn divide(rules: CharTable, original: [Char], span: Span, context: Size) -> Parts {
  // The parts are an unbroken run of the original, with nothing dropped or changed.
  claim (result.skipped + result.before + result.matched + result.after).is_prefix_of(original)

  // What's marked as the match has just the letters that matched, at the place where they did.
  claim rules.strip(result.skipped + result.before) == rules.strip(original)[..span.start]
  claim rules.strip(result.matched) == rules.strip(original)[span.start..span.end]

  // The context has as many letters as were asked for, each with the ignored characters after it.
  spec match_start = result.skipped.size + result.before.size
  spec match_end = match_start + result.matched.size
  claim result.skipped.size
    == if context > span.start { 0 } else { offset_of(rules, original, span.start - context) }
  claim match_start == offset_of(rules, original, span.start)
  claim match_end == offset_of(rules, original, span.end)
  claim match_end + result.after.size == offset_of(rules, original, span.end + context)

  offsets = letter_offsets(rules, original)
  context_start = if context > span.start { 0 } else { offsets[span.start - context] }
  start = offsets[span.start]
  end = offsets[span.end]
  context_end = offsets[min(span.end + context, offsets.size - 1)]
  proof letters_between(rules, original, span)
  Parts {
    skipped: original[..context_start],
    before: original[context_start..start],
    matched: original[start..end],
    after: original[end..context_end],
  }
}

// Returns where each letter begins in `original`, and then where `original` ends.
pub fn letter_offsets(rules: CharTable, original: [Char]) -> List<Size> {
  claim every letter, at in result {
    at <= original.size and rules.letters_in(original[..at]).size == letter
  }

  claim result.size == rules.letters_in(original).size + 1 and result.last() == original.size
  claim every letter, at in result { at == offset_of(rules, original, letter) }

  var offsets = List<Size>(), is_in_run = false
  for at, char in original {
    invariant is_in_run == rules.ends_in_run(original[..at])
    invariant offsets.size == rules.letters_in(original[..at]).size

    proof offset_is_unique(rules, original, offsets.size, at)
    if rules.begins_letter(char, edit is_in_run) { offsets.push(at) }
  }

  offsets.push(original.size)
  offsets
}
