fn stripped(text: Str) -> Text { Text.from_chars(standard().strip(text.char_list())) }

test stripped {
  "ᠬᠠᠷ\u{180E}ᠠ"           => "ᠬᠠᠷᠠ"
  "\u{200D}ᠭ\u{180B}\u{180C}\u{180D}\u{180F}\u{200C}" => "ᠭ"
  "ᠨᠣᠮ\u{202F}ᠤᠨ\u{180A}᠐" => "ᠨᠣᠮ\u{202F}ᠤᠨ\u{180A}᠐"
  ""                       => ""
}

test "a table may have comments, blank lines, CR LF and a byte-order mark" {
  expect parse("\u{FEFF}# shapes\r\n\r\n U+180b..U+180D # FVS\r\nU+A").source()
    == "U+180B..U+180D\nU+000A\n"
}

test "a comment ends at a lone CR" { expect parse("# shapes\rU+180B\r").source() == "U+180B\n" }

test "a line that isn't a code point or a range is refused" {
  line = each("180B", "U+", "U+D800", "U+110000", "U+42..U+41", "U+41..", "U+41 U+42", "U+-1", "ᠠ")
  expect parse("U+180E\n{line}\n") fails InvalidLine { line_number: 2 }
}

test "a same line needs two or more single code points" {
  line = each(
    "same",
    "same U+41",
    "same U+41 # U+42",
    "same U+41 B",
    "same U+41 U+42..U+43",
    "same U+41,U+42",
    "same U+41\u{C}U+42",
    "sameU+41 U+42",
    "Same U+41 U+42",
    "U+41 U+42 U+43",
  )
  expect parse("U+180E\n{line}\n") fails InvalidLine { line_number: 2 }
}

test "a gap line needs one or more single code points" {
  line = each("gap", "gap # U+20", "gap U+9..U+A", "gap U+20 20", "gaps U+20", "gap gap U+20")
  expect parse("U+180E\n{line}\n") fails InvalidLine { line_number: 2 }
}

fn with_gaps(text: Str) -> Text {
  Text.from_chars(parse("gap U+5F\nU+180B\ngap U+A U+20").strip(text.char_list()))
}

test with_gaps {
  "a b"                 => "a_b"
  "\n a \u{180B}\n_b  " => "_a_b_"
  "\u{180B} \u{180B}"   => "_"
  "a\u{180B}b\t\t"      => "ab\t\t"
}

const variants_source: [u8] = embed "../tables/variants.txt"

test "the ready table is the standard one, with look-alike letters and gaps" {
  expect parse(variants_source.utf8_lossy()).source()
    == standard().source()
      + "same U+1823 U+1824\nsame U+1825 U+1826\nsame U+1832 U+1833\n"
      + "gap U+0020 U+0009 U+000A U+000D U+202F\n"
}

test "a character counts as the first on its same line" {
  expect parse("same U+63 U+61\tU+62\nsame U+78 U+79").strip("abcdxy".char_list())
    == "cccdxx".char_list()
}

test "the first line that gives a character a second rule is named" {
  source = each(
    "\n# twice\nsame U+42 U+42",
    "same U+41 U+42\r\rsame U+42 U+43",
    "same U+42 U+41\r\n\r\nsame U+43 U+42",
    "\n\ngap U+42 U+20 U+42",
    "gap U+42\ngap U+20\ngap U+42",
    "gap U+42\n\nsame U+41 U+42",
    "same U+41 U+42\n\ngap U+42",
    "U+42\nU+42\ngap U+42",
    "gap U+42\n\nU+42",
    "U+41..U+43\nU+42\nsame U+44 U+42",
    "same U+44 U+42\nU+41\nU+41..U+43",
  )
  expect parse("{source}\nmalformed") fails RepeatedChar { line_number: 3, char: 'B' }
}

// Any valid table can be made from one of these, by leaving out what would be a second rule.
data Draft { ranges: List<CharRange>, same: List<List<Char>>, gaps: List<List<Char>> }

fn Draft.rules(self) -> CharTable {
  var rules = CharTable { ignored: CharSet.of(@ranges) }
  for line in @same {
    chars = Set.of(line).keys().filter(char => not rules.has_rule_for(char))
    if chars.size < 2 { continue }
    for char in chars { rules.same[char] = chars[0] }
  }

  for line in @gaps {
    chars = line.filter(char => not rules.has_rule_for(char))
    for char in chars { rules.gaps[char] = chars[0] }
  }

  rules
}

test "a table reads back as it was written" (draft: Draft) {
  rules = draft.rules()
  parsed = parse(rules.source())
  expect parsed == rules
  expect bytes.try_decode<CharTable>(bytes.encode(rules)) == rules
  expect parsed.same.keys() == rules.same.keys() and parsed.gaps.keys() == rules.gaps.keys()
}

test "comments and line endings don't change a table" (draft: Draft) {
  rules = draft.rules()
  ending = each("", " # note") + each("\n", "\r\n", "\r")
  expect parse(rules.source().replace("\n", ending)) == rules
}
