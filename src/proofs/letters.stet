// How the letters of a text follow from those of its parts.
part of char_table

// A text can be cut wherever a letter begins, since that's never inside a run.
pub proof fn letters_split(rules: CharTable, text: [Char], start: Int, end: Int) {
  require 0 <= start <= end <= text.size
  require start == 0 or start == end or rules.is_new_letter(text[..start], text[start])

  claim rules.letters_in(text[..end])
    == rules.letters_in(text[..start]) + rules.letters_in(text[start..end])
  claim start == end or rules.ends_in_run(text[..end]) == rules.ends_in_run(text[start..end])
  decreases end

  if start < end { letters_split(rules, text, start, end - 1) }
}

spec fn CharTable.reads_alike(self, a: [Char], b: [Char]) -> Bool {
  @letters_in(a) == @letters_in(b) and @ends_in_run(a) == @ends_in_run(b)
}

proof fn endings_read_alike(rules: CharTable, a: [Char], b: [Char], ending: [Char]) {
  require rules.reads_alike(a, b)
  claim rules.reads_alike(a + ending, b + ending)

  if ending.size > 0 { endings_read_alike(rules, a, b, ending[..ending.size - 1]) }
}

proof fn run_reads_as_its_start(rules: CharTable, left: [Char], run: [Char]) {
  require rules.is_run(run)
  claim rules.reads_alike(left + run, left + [run[0]])

  if run.size > 1 { run_reads_as_its_start(rules, left, run[..run.size - 1]) }
}
