import ./char_table

// Whether the x between these two texts is a whole word.
fn is_word_between(source: Str, before: Str, after: Str) -> Bool {
  rules = char_table.parse(source)
  start = rules.strip(before.char_list()).size
  WordBreaks(rules).surround(rules.strip("{before}x{after}".char_list()), start, start + 1)
}

test is_word_between {
  "", "", ""          => true
  "", "a ", "᠃a"      => true
  "", "a", " "        => false
  "", " ", "a"        => false
  "", "", "\u{202F}a" => false
}

test "with the standard table, just the listed characters are breaks" {
  breaks = WordBreaks(char_table.standard())
  var found = List<Int>()
  for code in 0..0x11_0000 {
    char = Char.of(u32(code)) else continue
    is_break_before = breaks.surround([char, 'x'], 1, 2)
    expect breaks.surround(['x', char], 0, 1) == is_break_before
    if is_break_before { found.push(code) }
  }

  expect found == [
    0x9, 0xA, 0xD, 0x20, 0x21, 0x2C, 0x2E, 0x3A, 0x3B, 0x3F, 0x1800, 0x1801, 0x1802, 0x1803, 0x1804,
    0x1805, 0x1808, 0x1809, 0xFEFF,
  ]
}

test "an ignored character neither hides a break nor makes one" {
  expect is_word_between("U+200D", each("\u{200D}", "a \u{200D}"), each("\u{200D}", "\u{200D} a"))
  expect not is_word_between("U+200D", "a\u{200D}", "")
  expect not is_word_between("U+A", "a\n", "") and not is_word_between("U+A", "", "\na")
}

test "a character that counts as the same as a break is one, whichever is first in the table" {
  source = each("same U+20 U+202F", "same U+202F U+20", "gap U+20 U+202F", "gap U+202F\ngap U+20")
  expect is_word_between(source, each("a ", "a\u{202F}"), each(" a", "\u{202F}a"))
}

test "gaps aren't breaks unless one of them is" {
  expect not is_word_between("gap U+202F U+A0", "", "\u{202F}a")
  expect is_word_between("gap U+202F U+A0", "a\u{202F} ", " \u{202F}a")
}
