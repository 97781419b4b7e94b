fn stripped(text: Str) -> Text { Text.from_chars(standard().strip(text.char_list())) }

test stripped {
  "ᠬᠠᠷ\u{180E}ᠠ"           => "ᠬᠠᠷᠠ"
  "\u{200D}ᠭ\u{180B}\u{180C}\u{180D}\u{180F}\u{200C}" => "ᠭ"
  "ᠨᠣᠮ\u{202F}ᠤᠨ\u{180A}᠐" => "ᠨᠣᠮ\u{202F}ᠤᠨ\u{180A}᠐"
  ""                       => ""
}

test "a table may have comments, blank lines, CR LF and a byte-order mark" {
  expect parse("\u{FEFF}# shapes\r\n\r\n U+180b..U+180D # FVS\r\nU+A").source()
    == "U+180B..U+180D\nU+000A\n"
}

test "a comment ends at a lone CR" { expect parse("# shapes\rU+180B\r").source() == "U+180B\n" }

test "a line that isn't a code point or a range is refused" {
  line = each("180B", "U+", "U+D800", "U+110000", "U+42..U+41", "U+41..", "U+41 U+42", "U+-1", "ᠠ")
  expect parse("U+180E\n{line}\n") fails InvalidLine { line_number: 2 }
}

test "a table reads back as it was written" (rules: CharTable) {
  expect parse(rules.source()) == rules
}

test "comments and line endings don't change a table" (rules: CharTable) {
  ending = each("", " # note") + each("\n", "\r\n", "\r")
  expect parse(rules.source().replace("\n", ending)) == rules
}
