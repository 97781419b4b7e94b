// Tells a whole word from a part of one.
//
// Breaks are looked for among a text's letters, and not in its original. So an ignored character
// can't spoil a whole word, and characters that count as the same letter are all breaks or none
// are.
import ./char_table { CharTable }

const break_chars: List<Char> = [
  ' ', '\t', '\n', '\r', '\u{FEFF}', '᠀', '᠁', '᠂', '᠃', '᠄', '᠅', '᠈', '᠉', '.', ',', ':', ';',
  '!', '?',
]

spec fn is_listed(char: Char) -> Bool {
  char is ' ' | '\t' | '\n' | '\r' | '\u{FEFF}'
    or char is '\u{1800}'..='\u{1805}' | '\u{1808}' | '\u{1809}'
    or char is '.' | ',' | ':' | ';' | '!' | '?'
}

// A letter is a break if any of the listed characters counts as it.
spec fn is_break(rules: CharTable, letter: Char) -> Bool {
  opaque

  any char: Char { is_listed(char) and rules.letters_in([char]) == [letter] }
}

// The letters from `start` up to `end` have a break, or an end of the text, on each side.
pub spec fn is_whole_word(rules: CharTable, text: [Char], start: Int, end: Int) -> Bool {
  0 <= start <= end <= text.size
    and (start == 0 or is_break(rules, text[start - 1]))
    and (end == text.size or is_break(rules, text[end]))
}

// The letters that divide words, under one table.
pub type WordBreaks { letters: List<Char> }

pub spec fn WordBreaks.are_for(self, rules: CharTable) -> Bool {
  every letter: Char { @letters.has(letter) == is_break(rules, letter) }
}

pub fn WordBreaks.new(rules: CharTable) -> WordBreaks {
  claim result.are_for(rules)

  WordBreaks { letters: break_chars.flat_map(char => rules.strip([char])) }
}

// Whether the letters from `start` up to `end` of a stripped text are a whole word.
pub fn WordBreaks.surround(self, text: [Char], start: Size, end: Size) -> Bool {
  require start <= end <= text.size
  claim every rules: CharTable {
    if @are_for(rules) { result == is_whole_word(rules, text, start, end) }
  }

  (start == 0 or @letters.has(text[start - 1])) and (end == text.size or @letters.has(text[end]))
}

// Whatever else the table says, a listed character divides words unless it's ignored.
pub proof fn listed_char_is_a_break(rules: CharTable, char: Char) {
  require is_listed(char)
  claim every letter in rules.letters_in([char]) { is_break(rules, letter) }
}

// No other character does, unless the table lets it be swapped for a listed one.
pub proof fn nothing_else_is_a_break(rules: CharTable, char: Char, letter: Char) {
  require rules.letters_in([char]) == [letter], is_break(rules, letter)
  claim is_listed(char) or any other: Char {
    is_listed(other)
      and (rules.are_on_one_line(char, other) or (rules.is_run([char]) and rules.is_run([other])))
  }
}
