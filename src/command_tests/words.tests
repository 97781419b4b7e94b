// Searches with `--word`.
import server/scenarios { write_file }
import ../main { change, output, with_store }

// Runs a test on a store in which ᠨᠣᠮ is a word, and also a part of others.
fn with_words(scene: fn()) {
  files: List<(Str, [u8])> = [
    ("a", "ᠨᠣᠮ ᠨᠣᠮᠲᠤ ᠨᠣᠮ\u{202F}ᠤᠨ\nᠨᠣ\u{180B}ᠮ᠃"),
    ("b", "᠀ᠨᠣᠮ᠂ ᠭᠠᠨᠣᠮ ᠨᠣᠮ"),
    ("c", "\u{FEFF}ᠠ ᠠ ᠠ? ᠠ ᠠᠠ"),
  ]
  with_store(files, setup: ["init", "add a b c"], scene)
}

test "--word keeps the matches that have a break on each side" with scenarios {
  with_words(() => {
    expect output("count ᠨᠣᠮ") == "7\n"
    expect output("count ᠨᠣᠮ --word") == "4\n"
    expect output("find ᠨᠣᠮ --word --context 2 --page-size 3")
      == "b:1:13\tᠮ \tᠨᠣᠮ\t\n"
        + "a:1:1\t\tᠨᠣᠮ\t ᠨ\n"
        + "b:1:2\t᠀\tᠨᠣᠮ\t᠂ \n"
        + "page 1 of 2, 4 matches\n"
    expect output("find ᠨᠣᠮ --word --context 2 --page-size 3 --page 2")
      == "a:2:1\tᠨ\\n\tᠨᠣ\u{180B}ᠮ\t᠃\n" + "page 2 of 2, 4 matches\n"
    expect output("spellings --word ᠨᠣᠮ")
      == "3\t2\tᠨᠣᠮ\tU+1828 U+1823 U+182E\n" + "1\t1\tᠨᠣ\u{180B}ᠮ\tU+1828 U+1823 U+180B U+182E\n"
  })
}

test "--word tests only what's outside a match, and matches may overlap" with scenarios {
  with_words(() => {
    expect output("count --word 'ᠠ ᠠ'") == "2\n"
    expect output("count --word 'ᠨᠣᠮ᠂'") == "1\n"
    expect output("count --word '᠀ᠨᠣᠮ'") == "1\n"
    expect output("count --word ' ᠨᠣᠮ'") == "0\n"
  })
}

test "if --word keeps nothing, the answer is that for no matches" with scenarios {
  with_words(() => {
    expect output("find --word ᠤᠨ") == "no matches\n"
    command = each("count", "spellings", "find --json")
    expect output("{command} --word ᠤᠨ") == output("{command} ᠬ")
  })
}

test "an ignored character beside a whole word doesn't spoil it" with scenarios {
  with_words(() => {
    write_file("d", "\u{200D}ᠬᠠ\u{180B} \u{200D}ᠬᠠ\u{200D} ᠠ\u{180E}ᠬᠠ ᠬᠠ\u{180E}ᠠ")
    change("add d")
    expect output("find --word ᠬᠠ --context 0")
      == "d:1:7\t\tᠬᠠ\u{200D}\t\n" + "d:1:2\t\tᠬᠠ\u{180B}\t\npage 1 of 1, 2 matches\n"
  })
}

test "U+202F divides words only if the table lets it stand for a break" with scenarios {
  with_words(() => {
    for (source, count) in [("gap U+20", 0), ("gap U+202F", 0), ("gap U+202F U+20", 1)] {
      write_file("table", source)
      change("set-table table")
      expect output("count --word ᠤᠨ") == "{count}\n"
    }
  })
}
