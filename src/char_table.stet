// The archivist's table, which says what each character counts as in a search.
//
// Searches see a text as a list of "letters". A whole run of gaps is one letter, and so is any
// other character that isn't ignored.
part proofs/letters

import bytes { Bytes }
import ./char_set { CharRange, CharSet }

// The lines of one kind. It has their characters in the order given, each with the first one on its
// line, so a long table is as quick to apply as a short one.
pub type Lines = Map<Char, Char>

pub type CharTable { ignored: CharSet, same: Lines = Map(), gaps: Lines = Map() }
  // No character has two rules.
  claim every char, first in @same { not @gaps.has(char) and @same.has(first) }
  claim every char, _ in @same { not @ignored.has(char) }
  claim every char, _ in @gaps { not @ignored.has(char) }

// Saved tables have the name that this field had when it was a plain list of ranges.
pub CharTable is Bytes { ignored as "ranges" }

pub fn CharTable.empty() -> CharTable { CharTable { ignored: CharSet.of([]) } }

pub data InvalidLine { line_number: Int }

InvalidLine is Shown {
  fn text(self) -> LogLine {
    "line {@line_number} of the table should look like U+180E or U+180B..U+180D, or like \"same U+1823 U+1824\" or \"gap U+0020\""
  }
}

pub data RepeatedChar { line_number: Int, char: Char }

RepeatedChar is Shown {
  fn text(self) -> LogLine {
    "line {@line_number} of the table gives {code_point(@char)} a second rule"
  }
}

const standard_source: [u8] = embed "../tables/standard.txt"

// The table of a store whose archivist didn't supply one.
pub fn standard() -> CharTable {
  parse(standard_source.utf8_lossy()) catch _ { panic("the standard table is valid") }
}

// It's asked of every character in a text, so it mustn't take longer with a longer table.
pub fn CharTable.keeps(self, char: Char) -> Bool {
  claim result == every range in @ignored.ranges { char < range.first or char > range.last }

  not @ignored.has(char)
}

fn CharTable.counts_as(self, char: Char) -> Char {
  if @gaps.has(char) { @gaps.key_at(0) } else { @same.get(char) else char }
}

// Takes a text's characters in turn, and says whether each begins a letter. `is_in_run` starts as
// false.
pub fn CharTable.begins_letter(self, char: Char, edit is_in_run: Bool) -> Bool {
  if not @keeps(char) { return false }
  was_in_run = replace(edit is_in_run, @gaps.has(char))
  not (was_in_run and is_in_run)
}

// Returns the text as searches see it.
pub fn CharTable.strip(self, original: [Char]) -> List<Char> {
  claim result == @letters_in(original)

  var letters = List<Char>(), is_in_run = false
  for at, char in original {
    invariant letters == @letters_in(original[..at]) and is_in_run == @ends_in_run(original[..at])

    if @begins_letter(char, edit is_in_run) { letters.push(@counts_as(char)) }
  }

  letters
}

pub spec fn CharTable.letters_in(self, original: [Char]) -> [Char] {
  claim result.size <= original.size

  last = original.last() else return []
  earlier = original[..original.size - 1]
  @letters_in(earlier) + if @is_new_letter(earlier, last) { [@counts_as(last)] } else { [] }
}

pub spec fn CharTable.is_new_letter(self, earlier: [Char], char: Char) -> Bool {
  @keeps(char) and not (@gaps.has(char) and @ends_in_run(earlier))
}

// Ignored characters don't break a run of gaps.
pub spec fn CharTable.ends_in_run(self, text: [Char]) -> Bool {
  last = text.last() else return false
  if @keeps(last) { @gaps.has(last) } else { @ends_in_run(text[..text.size - 1]) }
}

// Wherever an ignored character is written, searches see the same text as without it.
pub proof fn ignored_char_changes_nothing(
  rules: CharTable,
  left: [Char],
  char: Char,
  right: [Char],
) {
  require not rules.keeps(char), left.size + right.size < Size.max_items()
  claim rules.strip(left + [char] + right) == rules.strip(left + right)

  endings_read_alike(rules, left + [char], left, right)
}

// The same goes for swapping a character for another on its `same` line.
pub proof fn look_alike_changes_nothing(
  rules: CharTable,
  left: [Char],
  char: Char,
  other: Char,
  right: [Char],
) {
  require rules.are_on_one_line(char, other)
  claim rules.letters_in(left + [char] + right) == rules.letters_in(left + [other] + right)

  endings_read_alike(rules, left + [char], left + [other], right)
}

pub spec fn CharTable.are_on_one_line(self, char: Char, other: Char) -> Bool {
  @same.has(char) and @same.get(char) == @same.get(other)
}

// It also goes for swapping one run of gaps for another.
pub proof fn other_run_changes_nothing(
  rules: CharTable,
  left: [Char],
  run: [Char],
  other: [Char],
  right: [Char],
) {
  require rules.is_run(run), rules.is_run(other)
  claim rules.letters_in(left + run + right) == rules.letters_in(left + other + right)

  run_reads_as_its_start(rules, left, run)
  run_reads_as_its_start(rules, left, other)
  endings_read_alike(rules, left + run, left + other, right)
}

pub spec fn CharTable.is_run(self, text: [Char]) -> Bool {
  text.size > 0
    and @gaps.has(text[0])
    and every char in text { @gaps.has(char) or not @keeps(char) }
}

// No character is taken for another, or for nothing, unless the table says so.
pub proof fn nothing_else_is_confused(rules: CharTable, char: Char, other: Char) {
  require rules.keeps(char), rules.letters_in([char]) == rules.letters_in([other])
  claim char == other
    or rules.are_on_one_line(char, other)
    or (rules.is_run([char]) and rules.is_run([other]))
}

// An earlier build's segments were stripped like this, so they're still sound.
pub proof fn plain_table_only_ignores(rules: CharTable, text: [Char]) {
  require rules.same.is_empty(), rules.gaps.is_empty()
  claim rules.letters_in(text) == text.filter(char => rules.keeps(char))
}

// Reads a table that has one rule on each line. A # begins a comment.
pub fn parse(source: Str) -> CharTable {
  var rules = CharTable.empty()
  for index, line in source.replace("\r\n", "\n").replace("\r", "\n").lines() {
    words = line.cut('#').0.trim().split_in(separators).filter(word => not word.is_empty())
    rules.add_line(words, line_number: index + 1)
  }

  rules
}

const separators = ascii_set(" \t")

fn CharTable.add_line(edit self, words: [Str], line_number: Int) {
  match words {
    [] => {}
    [word] => {
      range = parse_range(word) else fail InvalidLine { line_number }
      if @first_listed_in(range) is some(char) { fail RepeatedChar { line_number, char } }
      @ignored.add(range)
    }
    ["same", _, _, ..] | ["gap", ..] => {
      chars = words[1..].map(word => parse_code_point(word) else fail InvalidLine { line_number })
      for char in chars {
        if @has_rule_for(char) { fail RepeatedChar { line_number, char } }
        if words[0] == "same" { @same[char] = chars[0] } else { @gaps[char] = chars[0] }
      }
    }
    else => fail InvalidLine { line_number }
  }
}

fn CharTable.has_rule_for(self, char: Char) -> Bool {
  not @keeps(char) or @same.has(char) or @gaps.has(char)
}

fn CharTable.first_listed_in(self, range: CharRange) -> Char? {
  (@same.keys() + @gaps.keys()).first_where(char => range.first <= char <= range.last)
}

fn parse_range(entry: Str) -> CharRange? {
  (start, end) = entry.cut_text("..")
  first = try parse_code_point(start)
  last = try parse_code_point(end else start)
  if first <= last { CharRange { first, last } } else { none }
}

fn parse_code_point(word: Str) -> Char? {
  digits = try word.strip_prefix("U+")
  Char.of(try u32.of(try digits.parse_digits(16)))
}

// Writes the table in the form that `parse` reads.
pub fn CharTable.source(self) -> Text {
  var source = ""
  for range in @ignored.ranges {
    source.add(code_point(range.first))
    if range.last != range.first { source.add("..{code_point(range.last)}") }
    source.add("\n")
  }

  source + write_lines("same", @same) + write_lines("gap", @gaps)
}

fn write_lines(kind: Str, lines: Lines) -> Text {
  lines.keys().chunks_by(char => lines[char]).map(line => "{kind} {code_points(line)}\n").join("")
}

pub fn code_points(chars: [Char]) -> Text { chars.map(code_point).join(" ") }

fn code_point(char: Char) -> Text { "U+{Int(char).hex(4).upper_ascii()}" }
