import random
import ./char_table

// Quotes as a segment does, from just the bytes between two landmarks.
fn quoted(text: Str, start: Size, end: Size, context: Size) -> Passage {
  rules = char_table.standard()
  marks = landmarks(rules, text.char_list())
  span = Span { start, end }
  window = Window.around(span, context, rules.strip(text.char_list()).size)
  first = marks[window.first_landmark]
  part = text[first.byte_offset..marks[window.last_landmark].byte_offset]
  window.quote(rules, first, part.char_list(), span, context)
}

fn shown(text: Str, start: Size, end: Size, context: Size) -> Text {
  passage = quoted(text, start, end, context)
  "{passage.line}:{passage.column} {passage.before}[{passage.matched}]{passage.after}"
}

test shown {
  "abcde", 2, 3, 1  => "1:3 b[c]d"
  "abcde", 0, 5, 9  => "1:1 [abcde]"
  "ab\ncd", 4, 5, 2 => "2:2 \nc[d]"
}

test "an ignored character stays with the letter before it" {
  expect shown("ᠠ\u{180B}ᠭ\u{180C}ᠤ\u{180D}ᠯ", 1, 2, 1) == "1:3 ᠠ\u{180B}[ᠭ\u{180C}]ᠤ\u{180D}"
}

test "ignored characters at the very start are context" {
  expect shown("\u{200D}ᠠ", 0, 1, 1) == "1:2 \u{200D}[ᠠ]"
  expect shown("\u{200D}ᠠ", 0, 1, 0) == "1:2 [ᠠ]"
}

test "a window gives the same passage as the whole text, on both sides of each landmark" {
  var rng = random.new(1), text = "\u{200D}"
  letter_count = each(255, 256, 257)
  for _ in 0..letter_count {
    text.add(["ᠠ", "ᠭ\u{180B}", "\n", "𑙠\u{180E}\u{200D}"][rng.below(4)])
  }

  whole = Window.around(Span { start: 0, end: letter_count }, 0, letter_count)
  context = each(0, 1, 130)
  for start in 0..letter_count - 1 {
    span = Span { start, end: start + 2 }
    expect quoted(text, span.start, span.end, context)
      == whole.quote(char_table.standard(), Landmark {}, text.char_list(), span, context)
  }
}
