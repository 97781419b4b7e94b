// The map from a stripped text back to its original.
//
// A "letter" here is any character that the table keeps, so a position in the stripped text is a
// count of letters. Ignored characters belong to the letter before them, whose shape they select.
// The map has a landmark every `spacing` letters, and a passage is found by walking from one.
import ./ignore_table { IgnoreTable }

// Saved segments depend on this number.
const spacing = 128

// A place in the original. Lines and columns count from 1, and columns count every character.
pub data Landmark { byte_offset: u32 = 0, line: u32 = 1, column: u32 = 1 }

// The letters from `start` up to `end`.
pub data Span { start: Size, end: Size } where start <= end

// A match and its context, in their original characters. The line and column are the match's.
pub data Passage { line: u32, column: u32, before: Text, matched: Text, after: Text }

// The part of an original that lies between two landmarks, which are given by their indexes.
pub data Window { first_landmark: Size, last_landmark: Size }

fn Landmark.pass(edit self, char: Char) {
  @byte_offset += u32(char.utf8_size())
  if char == '\n' {
    @line += 1
    @column = 1
  } else {
    @column += 1
  }
}

// The first landmark is at the very start of the text, and the last is at its end.
pub fn landmarks(ignored: IgnoreTable, original: [Char]) -> List<Landmark> {
  var here = Landmark {}, letter_count = 0
  var found: List<Landmark> = [here]
  for char in original {
    if ignored.keeps(char) {
      if letter_count > 0 and letter_count % spacing == 0 { found.push(here) }
      letter_count += 1
    }

    here.pass(char)
  }

  found.push(here)
  found
}

// The window that holds a match and its context, in a text that has `letter_count` letters.
pub fn Window.around(span: Span, context: Size, letter_count: Size) -> Window {
  Window {
    first_landmark: max(span.start - context, 0) / spacing,
    last_landmark: min(span.end + context, letter_count).ceil_div(spacing),
  }
}

// Quotes a match from this window, given the window's first landmark and its characters.
pub fn Window.quote(
  self,
  ignored: IgnoreTable,
  landmark: Landmark,
  original: [Char],
  span: Span,
  context: Size,
) -> Passage {
  letters_before = @first_landmark * spacing
  inside = Span { start: span.start - letters_before, end: span.end - letters_before }
  parts = divide(ignored, original, inside, context)

  var here = copy landmark
  for char in parts.skipped + parts.before { here.pass(char) }
  Passage {
    line: here.line,
    column: here.column,
    before: Text.from_chars(parts.before),
    matched: Text.from_chars(parts.matched),
    after: Text.from_chars(parts.after),
  }
}

data Parts { skipped: [Char], before: [Char], matched: [Char], after: [Char] }

fn divide(ignored: IgnoreTable, original: [Char], span: Span, context: Size) -> Parts {
  // The parts are an unbroken run of the original, with nothing dropped or changed.
  claim (result.skipped + result.before + result.matched + result.after).is_prefix_of(original)

  // What's marked as the match has just the letters that matched, at the place where they did.
  claim ignored.strip(result.skipped + result.before) == ignored.strip(original)[..span.start]
  claim ignored.strip(result.matched) == ignored.strip(original)[span.start..span.end]

  offsets = letter_offsets(ignored, original)
  context_start = if context > span.start { 0 } else { offsets[span.start - context] }
  start = offsets[span.start]
  end = offsets[span.end]
  context_end = offsets[min(span.end + context, offsets.size - 1)]
  Parts {
    skipped: original[..context_start],
    before: original[context_start..start],
    matched: original[start..end],
    after: original[end..context_end],
  }
}

// Returns where each letter is in `original`, and then where `original` ends.
fn letter_offsets(ignored: IgnoreTable, original: [Char]) -> List<Size> {
  claim every letter, at in result {
    at <= original.size and original[..at].filter(char => ignored.keeps(char)).size == letter
  }

  var offsets = List<Size>()
  for at, char in original {
    if ignored.keeps(char) { offsets.push(at) }
  }

  offsets.push(original.size)
  offsets
}
