import random
import ./char_table

const rules = char_table.parse(char_table.standard().source() + "gap U+20 U+D")

// Quotes as a segment does, from just the bytes between two landmarks.
fn quoted(text: Str, start: Size, end: Size, context: Size) -> Passage {
  marks = landmarks(rules, text.char_list())
  span = Span { start, end }
  window = Window.around(span, context, rules.strip(text.char_list()).size)
  first = marks[window.first_landmark]
  part = text[first.byte_offset..marks[window.last_landmark].byte_offset]
  window.quote(rules, first, part.char_list(), span, context)
}

fn shown(text: Str, start: Size, end: Size, context: Size) -> Text {
  passage = quoted(text, start, end, context)
  "{passage.line}:{passage.column} {passage.before}[{passage.matched}]{passage.after}"
}

test shown {
  "abcde", 2, 3, 1  => "1:3 b[c]d"
  "abcde", 0, 5, 9  => "1:1 [abcde]"
  "ab\ncd", 4, 5, 2 => "2:2 \nc[d]"
}

test "an ignored character stays with the letter before it" {
  expect shown("ᠠ\u{180B}ᠭ\u{180C}ᠤ\u{180D}ᠯ", 1, 2, 1) == "1:3 ᠠ\u{180B}[ᠭ\u{180C}]ᠤ\u{180D}"
}

test "ignored characters at the very start are context" {
  expect shown("\u{200D}ᠠ", 0, 1, 1) == "1:2 \u{200D}[ᠠ]"
  expect shown("\u{200D}ᠠ", 0, 1, 0) == "1:2 [ᠠ]"
}

test "a run of gaps is one letter, which is quoted whole or not at all" {
  text = " \r ᠠ\u{180B} \u{180C}\r\u{180D}ᠭ  "
  expect shown(text, 0, 1, 1) == "1:1 [ \r ]ᠠ\u{180B}"
  expect shown(text, 1, 2, 0) == "1:4 [ᠠ\u{180B}]"
  expect shown(text, 2, 3, 2) == "1:6  \r ᠠ\u{180B}[ \u{180C}\r\u{180D}]ᠭ  "
  expect shown(text, 3, 4, 1) == "1:10  \u{180C}\r\u{180D}[ᠭ]  "
}

test "no landmark divides a run, however long it is" {
  (at, run) = (each(126..=129), " \u{180B}\r".repeat(200))
  text = "a".repeat(at) + run + "b".repeat(200)
  expect shown(text, at - 1, at, 1) == "1:{at} a[a]{run}"
  expect shown(text, at, at + 1, 1) == "1:{at + 1} a[{run}]b"
  expect shown(text, at + 1, at + 2, 1) == "1:{at + 601} {run}[b]b"
}

test "a window gives the same passage as the whole text, on both sides of each landmark" {
  var rng = random.new(1), text = "\u{200D}"
  letter_count = each(255, 256, 257)
  for _ in 0..letter_count {
    text.add(["ᠠ", "ᠭ\u{180B}", "\n", "𑙠\u{180E}\u{200D}"][rng.below(4)])
  }

  whole = Window.around(Span { start: 0, end: letter_count }, 0, letter_count)
  context = each(0, 1, 130)
  for start in 0..letter_count - 1 {
    span = Span { start, end: start + 2 }
    expect quoted(text, span.start, span.end, context)
      == whole.quote(rules, Landmark {}, text.char_list(), span, context)
  }
}
