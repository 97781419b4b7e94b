// Tables, and the variants that they let `find` and `spellings` see as one.
import server/scenarios { CommandResult, run_command, write_file }
import ../main { change, output, refusal, with_store }

// Runs a test on a store in which one phrase is typed in several ways.
fn with_variants(scene: fn()) {
  files: List<(Str, [u8])> = [
    (
      "table",
      "gap U+0020 U+000A  # space and LF\nsame U+1823\tU+1824\nU+180B..U+180D\nsame U+1833 U+1832\ngap U+000D U+202F\n",
    ),
    ("a", "ᠨᠣᠮ\u{202F}ᠤᠨ ᠲᠡᠷᠡ ᠨᠣᠮ\u{202F}ᠤᠨ"),
    ("b", "ᠡᠨᠡ  ᠨᠤᠮ \u{180B}\r\n ᠤᠨ ᠳᠠᠯᠠᠢ\n"),
    ("c", "ᠨᠣᠮᠤᠨ ᠨᠣ\u{180B}ᠮ ᠣᠨ"),
  ]
  with_store(files, setup: ["init --table table", "add a b c"], scene)
}

test "a new table applies to the manuscripts that are already stored" with scenarios {
  with_store(() => {
    change("add a b")
    write_file("table", "U+0064  # d\nU+180B\n")
    change("set-table table")
    expect output("show-table") == "U+0064\nU+180B\n"
    expect output("count banana") == "2\n"
    expect output("show b") == "ban\u{180B}dana"
  })
}

test "a store can start with the archivist's table, if it's valid" with scenarios {
  with_store(() => {
    expect run_command("other init --table a") == refusal(
      "line 1 of the table should look like U+180E or U+180B..U+180D, "
        + `or like "same U+1823 U+1824" or "gap U+0020"`
    )
    write_file("table", "U+202F")
    expect run_command("other init --table table") == CommandResult {}
    expect run_command("other show-table").stdout == "U+202F\n"
  })
}

test "a table with a second rule for a character is refused, and changes nothing" with scenarios {
  with_variants(() => {
    write_file("bad", "gap U+0020 U+180E\n# selectors\nU+180B..U+180F\n")
    for command in ["db set-table bad", "other init --table bad"] {
      expect run_command(command) == refusal(`line 3 of the table gives "U+180E" a second rule`)
    }

    expect output("show-table")
      == "U+180B..U+180D\n"
        + "same U+1823 U+1824\n"
        + "same U+1833 U+1832\n"
        + "gap U+0020 U+000A\n"
        + "gap U+000D U+202F\n"
    expect run_command("other list") == refusal("there's no store in other; init makes one")
  })
}

test "look-alike letters match, and are ordered as the first on their line" with scenarios {
  with_store(() => {
    change("add a b")
    write_file("table", "same  U+7a\tU+6E U+0064 # z, n and d\nU+180B\n")
    change("set-table table")
    expect output("show-table") == "U+180B\nsame U+007A U+006E U+0064\n"
    expect output("count da") == "4\n"
    expect output("find bad")
      == "a:1:1\t\tban\tana\nb:1:1\t\tban\u{180B}\tdana\npage 1 of 1, 2 matches\n"

    write_file("table", "U+180B\n")
    change("set-table table")
    expect output("count da") == "1\n"
  })
}

test "a phrase is found whichever gaps it has, and its runs are quoted whole" with scenarios {
  with_variants(() => {
    expect output("find 'ᠨᠣᠮ ᠤᠨ' --context 3")
      == "a:1:13\tᠷᠡ \tᠨᠣᠮ\u{202F}ᠤᠨ\t\n"
        + "c:1:7\tᠤᠨ \tᠨᠣ\u{180B}ᠮ ᠣᠨ\t\n"
        + "b:1:6\tᠨᠡ  \tᠨᠤᠮ \u{180B}\\r\\n ᠤᠨ\t ᠳᠠ\n"
        + "a:1:1\t\tᠨᠣᠮ\u{202F}ᠤᠨ\t ᠲᠡ\n"
        + "page 1 of 1, 4 matches\n"
    expect output("find ' ᠤᠨ' --context 1")
      == "a:1:16\tᠮ\t\u{202F}ᠤᠨ\t\n"
        + "c:1:11\tᠮ\t ᠣᠨ\t\n"
        + "b:1:9\tᠮ\t \u{180B}\\r\\n ᠤᠨ\t \n"
        + "a:1:4\tᠮ\t\u{202F}ᠤᠨ\t \n"
        + "page 1 of 1, 4 matches\n"
    expect output("count ' '") == "10\n"
  })
}

test "a manuscript's start and end aren't gaps" with scenarios {
  with_variants(() => {
    expect output("count ' ᠡᠨᠡ'") == "0\n"
    expect output("count 'ᠤᠨ '") == "3\n"
  })
}

test "each spelling is listed with its numbers and its code points" with scenarios {
  with_variants(() => {
    expect output("spellings 'ᠨᠤᠮ  ᠤᠨ'")
      == "2\t1\tᠨᠣᠮ\u{202F}ᠤᠨ\tU+1828 U+1823 U+182E U+202F U+1824 U+1828\n"
        + "1\t1\tᠨᠣ\u{180B}ᠮ ᠣᠨ\tU+1828 U+1823 U+180B U+182E U+0020 U+1823 U+1828\n"
        + "1\t1\tᠨᠤᠮ \u{180B}\\r\\n ᠤᠨ\tU+1828 U+1824 U+182E U+0020 U+180B U+000D U+000A U+0020 U+1824 U+1828\n"
    expect output("spellings ᠬ") == "no matches\n"
  })
}

test "spellings go by frequency and then by their own code points, with a prefix first"
    with scenarios {
  with_variants(() => {
    write_file("d", "xᠳ xᠲ\u{180B} xᠲ" + " xᠳ\u{180C}".repeat(1000))
    write_file("e", "xᠳ\u{180C}")
    change("add d")
    change("add e")
    expect output("spellings xᠳ")
      == "1001\t2\txᠳ\u{180C}\tU+0078 U+1833 U+180C\n"
        + "1\t1\txᠲ\tU+0078 U+1832\n"
        + "1\t1\txᠲ\u{180B}\tU+0078 U+1832 U+180B\n"
        + "1\t1\txᠳ\tU+0078 U+1833\n"
  })
}
