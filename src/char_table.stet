// The archivist's table of characters that searches ignore.

pub data CharRange { first: Char, last: Char } where first <= last
pub data CharTable { ranges: List<CharRange> }
pub data InvalidLine { line_number: Int }

InvalidLine is Shown {
  fn text(self) -> LogLine {
    "line {@line_number} of the table should look like U+180E or U+180B..U+180D"
  }
}

const standard_source: [u8] = embed "../tables/standard.txt"

// The table of a store whose archivist didn't supply one.
pub fn standard() -> CharTable {
  parse(standard_source.utf8_lossy()) catch _ { panic("the standard table is valid") }
}

pub fn CharTable.keeps(self, char: Char) -> Bool {
  claim result == every range in @ranges { char < range.first or char > range.last }

  not @ranges.any(range => range.first <= char <= range.last)
}

// Returns the text as searches see it.
pub fn CharTable.strip(self, original: [Char]) -> List<Char> {
  claim result == @letters_in(original)

  original.filter(char => @keeps(char))
}

pub spec fn CharTable.letters_in(self, original: [Char]) -> [Char] {
  original.filter(char => @keeps(char))
}

// Wherever a listed character is written, searches see the same text as without it.
pub proof fn ignored_char_changes_nothing(
  rules: CharTable,
  left: [Char],
  char: Char,
  right: [Char],
) {
  require not rules.keeps(char), left.size + right.size < Size.max_items()
  claim rules.strip(left + [char] + right) == rules.strip(left + right)
}

// Reads a table that has one code point or range on each line. A # begins a comment.
pub fn parse(source: Str) -> CharTable {
  var ranges = List<CharRange>()
  for index, line in source.replace("\r\n", "\n").replace("\r", "\n").lines() {
    entry = line.cut('#').0.trim()
    if entry.is_empty() { continue }
    ranges.push(parse_range(entry) else fail InvalidLine { line_number: index + 1 })
  }

  CharTable { ranges }
}

fn parse_range(entry: Str) -> CharRange? {
  (start, end) = entry.cut_text("..")
  first = try parse_code_point(start)
  last = try parse_code_point(end else start)
  if first <= last { CharRange { first, last } } else { none }
}

fn parse_code_point(word: Str) -> Char? {
  digits = try word.strip_prefix("U+")
  Char.of(try u32.of(try digits.parse_digits(16)))
}

// Writes the table in the form that `parse` reads.
pub fn CharTable.source(self) -> Text {
  var source = ""
  for range in @ranges {
    source.add(code_point(range.first))
    if range.last != range.first { source.add("..{code_point(range.last)}") }
    source.add("\n")
  }

  source
}

fn code_point(char: Char) -> Text { "U+{Int(char).hex(4).upper_ascii()}" }
