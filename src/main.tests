// These tests run the real main on a simulated machine.
import file_details
import server/scenarios {
  CommandResult, check_all_or_nothing, check_concurrent, read_file_bytes, remove_file, run_command,
  write_file,
}

const samples: List<(Str, [u8])> = [("a", "banana"), ("b", "ban\u{180B}dana"), ("new/a", "cabana")]

// Runs a test on a machine that has these files, and the store that `setup` makes in db.
fn with_store(
  files: [(Str, [u8])] = samples,
  setup: [Str] = ["init"],
  program: concurrent fn() -> u8 = main,
  scene: fn(),
) {
  scenarios.run(program, autostart: false, files: files, () => {
    for command in setup { change(command) }
    scene()
  })
}

// Runs a command that has to succeed, and returns what it prints.
fn output(command: Str) -> Text {
  outcome = run_command("db {command}")
  expect (outcome.exit_code, outcome.stderr) == (0, "")
  outcome.stdout
}

fn change(command: Str) { expect output(command) == "" }

fn refusal(message: Str) -> CommandResult {
  CommandResult { exit_code: 1, stderr: "concordance: {message}\n" }
}

fn copy_file(from: Str, to: Str) {
  write_file(to, read_file_bytes(from) else panic("{from} exists"))
}

test "each batch is sealed as a segment" with scenarios {
  with_store(() => {
    expect output("list") == ""
    change("add b a")
    expect output("list") == "a\t6\t1\nb\t10\t1\n"
    change("add --replace new/a")
    expect output("list") == "a\t6\t2\nb\t10\t1\n"
  })
}

test "a batch with one bad file adds nothing" with scenarios {
  with_store(() => {
    change("add a")
    write_file("latin1", [0xe9])
    expect run_command("db add b new/a")
      == refusal(`"a" is already in the store; --replace revises it`)
    expect run_command("db add --replace b a new/a")
      == refusal("two files in the batch are named a")
    expect run_command("db add b latin1") == refusal(`"latin1": it isn't UTF-8 text`)
    expect run_command("db add b lost") == refusal(`"lost": no such file or folder`)
    expect run_command("db add b 'x\ty'") == refusal(`"x\x09y" can't name a manuscript`)
    expect output("list") == "a\t6\t1\n"
  })
}

fn utf16_refusal(file: Str) -> CommandResult {
  refusal("\"{file}\" looks like UTF-16, as it holds U+0000 or U+0018; save it as UTF-8")
}

test "a file that looks like UTF-16 is refused, with the rest of its batch" with scenarios {
  with_store(() => {
    write_file("good.txt", "ᠨᠣᠮ\t\u{1}\u{17}\u{19}\u{1B}\r\n\u{C}ᠨᠣ\u{180B}ᠮ\n")
    write_file("wide.txt", "(\u{18}#\u{18}.\u{18}")
    expect run_command("db add good.txt wide.txt") == utf16_refusal("wide.txt")
    expect output("list") == ""

    change("add good.txt")
    write_file("revised/good.txt", "\u{18}(\u{18}#\u{18}.\u{0} \u{18}$\u{18}(\u{0}\n")
    expect run_command("db add --replace revised/good.txt") == utf16_refusal("revised/good.txt")
    write_file("latin.txt", "n\u{0}o\u{0}m\u{0}")
    expect run_command("db add latin.txt") == utf16_refusal("latin.txt")
    expect output("count ᠨᠣᠮ") == "2\n"
    expect output("check") == "no damage found\n"
  })
}

type Encoding = utf8 | utf16_le | utf16_be

fn encode(text: Str, encoding: Encoding) -> List<u8> {
  if encoding is :utf8 { return copy text.bytes }
  var units = List<u16>(), encoded = List<u8>()
  units.extend_utf16(text)
  for unit in units {
    if encoding is :utf16_le { encoded.put_le16(unit) } else { encoded.put_be16(unit) }
  }

  encoded
}

const letters: List<Char> = "ᠨᠣᠮᠤ᠂ᢀnomü".char_list()

test "however a word is encoded, it's found if its file is accepted" (
  first: u8,
  rest: List<u8>,
  encoding: Encoding,
) with scenarios {
  word = ([first] + rest).map(index => "{letters[index % letters.size]}").join("")
  with_store(() => {
    write_file("leaf", encode(word, encoding))
    is_accepted = run_command("db add leaf").exit_code == 0
    expect output("count {word}") == if is_accepted { "1\n" } else { "0\n" }
    expect is_accepted == (encoding is :utf8)
  })
}

test "only init makes a store, and only in an empty folder" with scenarios {
  with_store(() => {
    expect run_command("db init") == refusal(`"db" isn't empty`)
    expect run_command("new init") == refusal(`"new" isn't empty`)
    expect run_command("new add a") == refusal("there's no store in new; init makes one")
    expect run_command("lost add a") == refusal("there's no store in lost; init makes one")
    expect run_command("lost list") == refusal("there's no store in lost; init makes one")
  })
}

test "a store's path may end in /." with scenarios {
  with_store(() => {
    write_file(
      "t",
      "U+E0100..U+E01EF\nU+180B..U+180F\nU+0300..U+036F\nU+180C\nU+0301..U+0302\nU+200D\n",
    )
    write_file("u", "U+200C\nU+180D\nU+02FF\n")
    write_file("a", "ᠨᠣ\u{36F}ᠮ ᠨᠣ\u{370}ᠮ ᠨᠣ\u{E01EF}ᠮ ᠨᠣ\u{180A}ᠮ ᠨᠣ\u{180D}ᠮ ᠨᠣ\u{200C}ᠮ")
    write_file("b", "ᠨᠣ\u{180D}ᠮ ᠨᠣ\u{2FF}ᠮ")
    for command in ["s/. init --table t", "s/. add a b"] {
      expect run_command(command) == CommandResult {}
    }

    expect run_command("s spellings ᠨᠣᠮ").stdout
      == "2\t2\tᠨᠣ\u{180D}ᠮ\tU+1828 U+1823 U+180D U+182E\n"
        + "1\t1\tᠨᠣ\u{36F}ᠮ\tU+1828 U+1823 U+036F U+182E\n"
        + "1\t1\tᠨᠣ\u{E01EF}ᠮ\tU+1828 U+1823 U+E01EF U+182E\n"
    for command in ["./s/./. remove b", "s/. merge", "s/. set-table u"] {
      expect run_command(command) == CommandResult {}
    }

    expect run_command("s count ᠨᠣᠮ") == CommandResult { stdout: "2\n" }
    expect run_command("s/. check") == CommandResult { stdout: "no damage found\n" }
  })
}

test "manuscripts are removed together or not at all" with scenarios {
  with_store(() => {
    change("add a b")
    expect run_command("db remove a c") == refusal(`"c" isn't in the store`)
    change("remove b b")
    expect output("list") == "a\t6\t1\n"
  })
}

test "a transcription comes back exactly" with scenarios {
  with_store(() => {
    text = "\u{FEFF}ᠬᠠᠷ\u{180E}ᠠ\r\n\u{1}\t𑙠"
    write_file("odd", text)
    change("add odd")
    expect output("show odd") == text
    expect run_command("db show a") == refusal(`"a" isn't in the store`)
  })
}

test "a count includes overlapping matches, and only in current transcriptions" with scenarios {
  with_store(() => {
    expect output("count ana") == "0\n"
    change("add a b")
    expect output("count ana") == "3\n"
    change("add --replace new/a")
    expect output("count ana") == "2\n"
    change("remove a")
    expect output("count ana") == "1\n"
  })
}

test "ignored characters are stripped from both the text and the query" with scenarios {
  with_store(() => {
    change("add b")
    expect output("count band") == "1\n"
    expect output("count b\u{180C}and") == "1\n"
    for query in ["''", "\u{180B}"] {
      for command in ["count", "spellings"] {
        expect run_command("db {command} {query}")
          == refusal("the query needs a character that the table doesn't ignore")
      }
    }
  })
}

test "matches from several segments are merged into pages" with scenarios {
  with_store(() => {
    expect output("find ana") == "no matches\n"
    change("add b")
    change("add a")
    expect output("find an --context 2 --page-size 3")
      == "a:1:4\tan\tan\ta\n"
        + "b:1:6\tn\u{180B}d\tan\ta\n"
        + "a:1:2\tb\tan\tan\n"
        + "page 1 of 2, 4 matches\n"
    expect output("find an --page 2 --page-size 3")
      == "b:1:2\tb\tan\u{180B}\tdana\n" + "page 2 of 2, 4 matches\n"
  })
}

test "a page's numbers may be huge, but not too small" with scenarios {
  with_store(() => {
    change("add a")
    huge = 1 << 56
    expect output("find b --page-size {huge} --context {huge}")
      == "a:1:1\t\tb\tanana\npage 1 of 1, 1 match\n"
    expect output("find b --page-size {huge} --page {huge}") == "page {huge} of 1, 1 match\n"
    for option in ["--page 0", "--page-size 0", "--context -1"] {
      expect run_command("db find b {option}").exit_code == 2
    }
  })
}

test "a page can be printed as JSON" with scenarios {
  with_store(() => {
    write_file("lines", "one\ntwo")
    change("add lines")
    expect output("find w --json")
      == `{"total":1,"number":1,"page_count":1,"hits":[{"manuscript":"lines","passage":`
        + `{"line":2,"column":2,"before":"one\nt","matched":"w","after":"o"}}]}`
        + "\n"
  })
}

test "merging leaves one segment, and the same results" with scenarios {
  with_store(() => {
    change("add a b")
    change("add --replace new/a")
    before = output("find a")
    change("merge")
    expect output("list") == "a\t6\t3\nb\t10\t3\n"
    expect output("find a") == before
  })
}

test "a revision's matches take their place among the others, before a merge and after it"
    with scenarios {
  with_store(() => {
    write_file("b", "ᠠᠨᠠ ᠠᠨᠠ ᠠᠨᠠ")
    write_file("c", "ᠠᠰᠠᠨᠠ")
    change("add c b")
    revised = "ᠮᠠᠨᠠᠨ\u{180E}ᠠ\r\nᠠᠨ"
    write_file("revised/b", revised)
    write_file("a", "ᠠ\nᠠᠨᠠ")
    change("add --replace revised/b a")
    expect output("list") == "a\t13\t2\nb\t29\t2\nc\t15\t1\n"

    // These two tie, and go by name, though c's segment is the older.
    expect output("find ᠠᠨᠠ --context 1 --page-size 2 --json")
      == `{"total":4,"number":1,"page_count":2,"hits":[{"manuscript":"a","passage":`
        + `{"line":2,"column":1,"before":"\n","matched":"ᠠᠨᠠ","after":""}},`
        + `{"manuscript":"c","passage":`
        + `{"line":1,"column":3,"before":"ᠰ","matched":"ᠠᠨᠠ","after":""}}]}`
        + "\n"

    change("merge")
    expect output("find ᠠᠨᠠ --context 1")
      == "a:2:1\t\\n\tᠠᠨᠠ\t\n"
        + "c:1:3\tᠰ\tᠠᠨᠠ\t\n"
        + "b:1:4\tᠨ\tᠠᠨ\u{180E}ᠠ\t\\r\n"
        + "b:1:2\tᠮ\tᠠᠨᠠ\tᠨ\u{180E}\n"
        + "page 1 of 1, 4 matches\n"
    expect output("show b") == revised
  })
}

test "a new table applies to the manuscripts that are already stored" with scenarios {
  with_store(() => {
    change("add a b")
    write_file("table", "U+0064  # d\nU+180B\n")
    change("set-table table")
    expect output("show-table") == "U+0064\nU+180B\n"
    expect output("count banana") == "2\n"
    expect output("show b") == "ban\u{180B}dana"
  })
}

test "a store can start with the archivist's table, if it's valid" with scenarios {
  with_store(() => {
    expect run_command("other init --table a") == refusal(
      "line 1 of the table should look like U+180E or U+180B..U+180D, "
        + `or like "same U+1823 U+1824" or "gap U+0020"`
    )
    write_file("table", "U+202F")
    expect run_command("other init --table table") == CommandResult {}
    expect run_command("other show-table").stdout == "U+202F\n"
  })
}

test "look-alike letters match, and are ordered as the first on their line" with scenarios {
  with_store(() => {
    change("add a b")
    write_file("table", "same  U+7a\tU+6E U+0064 # z, n and d\nU+180B\n")
    change("set-table table")
    expect output("show-table") == "U+180B\nsame U+007A U+006E U+0064\n"
    expect output("count da") == "4\n"
    expect output("find bad")
      == "a:1:1\t\tban\tana\nb:1:1\t\tban\u{180B}\tdana\npage 1 of 1, 2 matches\n"

    write_file("table", "U+180B\n")
    change("set-table table")
    expect output("count da") == "1\n"
  })
}

// Runs a test on a store in which one phrase is typed in several ways.
fn with_variants(scene: fn()) {
  files: List<(Str, [u8])> = [
    (
      "table",
      "gap U+0020 U+000A  # space and LF\nsame U+1823\tU+1824\nU+180B..U+180D\nsame U+1833 U+1832\ngap U+000D U+202F\n",
    ),
    ("a", "ᠨᠣᠮ\u{202F}ᠤᠨ ᠲᠡᠷᠡ ᠨᠣᠮ\u{202F}ᠤᠨ"),
    ("b", "ᠡᠨᠡ  ᠨᠤᠮ \u{180B}\r\n ᠤᠨ ᠳᠠᠯᠠᠢ\n"),
    ("c", "ᠨᠣᠮᠤᠨ ᠨᠣ\u{180B}ᠮ ᠣᠨ"),
  ]
  with_store(files, setup: ["init --table table", "add a b c"], scene)
}

test "a phrase is found whichever gaps it has, and its runs are quoted whole" with scenarios {
  with_variants(() => {
    expect output("find 'ᠨᠣᠮ ᠤᠨ' --context 3")
      == "a:1:13\tᠷᠡ \tᠨᠣᠮ\u{202F}ᠤᠨ\t\n"
        + "c:1:7\tᠤᠨ \tᠨᠣ\u{180B}ᠮ ᠣᠨ\t\n"
        + "b:1:6\tᠨᠡ  \tᠨᠤᠮ \u{180B}\\r\\n ᠤᠨ\t ᠳᠠ\n"
        + "a:1:1\t\tᠨᠣᠮ\u{202F}ᠤᠨ\t ᠲᠡ\n"
        + "page 1 of 1, 4 matches\n"
    expect output("find ' ᠤᠨ' --context 1")
      == "a:1:16\tᠮ\t\u{202F}ᠤᠨ\t\n"
        + "c:1:11\tᠮ\t ᠣᠨ\t\n"
        + "b:1:9\tᠮ\t \u{180B}\\r\\n ᠤᠨ\t \n"
        + "a:1:4\tᠮ\t\u{202F}ᠤᠨ\t \n"
        + "page 1 of 1, 4 matches\n"
    expect output("count ' '") == "10\n"
  })
}

test "a table with a second rule for a character is refused, and changes nothing" with scenarios {
  with_variants(() => {
    write_file("bad", "gap U+0020 U+180E\n# selectors\nU+180B..U+180F\n")
    for command in ["db set-table bad", "other init --table bad"] {
      expect run_command(command) == refusal(`line 3 of the table gives "U+180E" a second rule`)
    }

    expect output("show-table")
      == "U+180B..U+180D\n"
        + "same U+1823 U+1824\n"
        + "same U+1833 U+1832\n"
        + "gap U+0020 U+000A\n"
        + "gap U+000D U+202F\n"
    expect run_command("other list") == refusal("there's no store in other; init makes one")
  })
}

test "a manuscript's start and end aren't gaps" with scenarios {
  with_variants(() => {
    expect output("count ' ᠡᠨᠡ'") == "0\n"
    expect output("count 'ᠤᠨ '") == "3\n"
  })
}

test "each spelling is listed with its numbers and its code points" with scenarios {
  with_variants(() => {
    expect output("spellings 'ᠨᠤᠮ  ᠤᠨ'")
      == "2\t1\tᠨᠣᠮ\u{202F}ᠤᠨ\tU+1828 U+1823 U+182E U+202F U+1824 U+1828\n"
        + "1\t1\tᠨᠣ\u{180B}ᠮ ᠣᠨ\tU+1828 U+1823 U+180B U+182E U+0020 U+1823 U+1828\n"
        + "1\t1\tᠨᠤᠮ \u{180B}\\r\\n ᠤᠨ\tU+1828 U+1824 U+182E U+0020 U+180B U+000D U+000A U+0020 U+1824 U+1828\n"
    expect output("spellings ᠬ") == "no matches\n"
  })
}

test "spellings go by frequency and then by their own code points, with a prefix first"
    with scenarios {
  with_variants(() => {
    write_file("d", "xᠳ xᠲ\u{180B} xᠲ" + " xᠳ\u{180C}".repeat(1000))
    write_file("e", "xᠳ\u{180C}")
    change("add d")
    change("add e")
    expect output("spellings xᠳ")
      == "1001\t2\txᠳ\u{180C}\tU+0078 U+1833 U+180C\n"
        + "1\t1\txᠲ\tU+0078 U+1832\n"
        + "1\t1\txᠲ\u{180B}\tU+0078 U+1832 U+180B\n"
        + "1\t1\txᠳ\tU+0078 U+1833\n"
  })
}

// Runs a test on a store in which ᠨᠣᠮ is a word, and also a part of others.
fn with_words(scene: fn()) {
  files: List<(Str, [u8])> = [
    ("a", "ᠨᠣᠮ ᠨᠣᠮᠲᠤ ᠨᠣᠮ\u{202F}ᠤᠨ\nᠨᠣ\u{180B}ᠮ᠃"),
    ("b", "᠀ᠨᠣᠮ᠂ ᠭᠠᠨᠣᠮ ᠨᠣᠮ"),
    ("c", "\u{FEFF}ᠠ ᠠ ᠠ? ᠠ ᠠᠠ"),
  ]
  with_store(files, setup: ["init", "add a b c"], scene)
}

test "--word keeps the matches that have a break on each side" with scenarios {
  with_words(() => {
    expect output("count ᠨᠣᠮ") == "7\n"
    expect output("count ᠨᠣᠮ --word") == "4\n"
    expect output("find ᠨᠣᠮ --word --context 2 --page-size 3")
      == "b:1:13\tᠮ \tᠨᠣᠮ\t\n"
        + "a:1:1\t\tᠨᠣᠮ\t ᠨ\n"
        + "b:1:2\t᠀\tᠨᠣᠮ\t᠂ \n"
        + "page 1 of 2, 4 matches\n"
    expect output("find ᠨᠣᠮ --word --context 2 --page-size 3 --page 2")
      == "a:2:1\tᠨ\\n\tᠨᠣ\u{180B}ᠮ\t᠃\n" + "page 2 of 2, 4 matches\n"
    expect output("spellings --word ᠨᠣᠮ")
      == "3\t2\tᠨᠣᠮ\tU+1828 U+1823 U+182E\n" + "1\t1\tᠨᠣ\u{180B}ᠮ\tU+1828 U+1823 U+180B U+182E\n"
  })
}

test "--word tests only what's outside a match, and matches may overlap" with scenarios {
  with_words(() => {
    expect output("count --word 'ᠠ ᠠ'") == "2\n"
    expect output("count --word 'ᠨᠣᠮ᠂'") == "1\n"
    expect output("count --word '᠀ᠨᠣᠮ'") == "1\n"
    expect output("count --word ' ᠨᠣᠮ'") == "0\n"
  })
}

test "if --word keeps nothing, the answer is that for no matches" with scenarios {
  with_words(() => {
    expect output("find --word ᠤᠨ") == "no matches\n"
    command = each("count", "spellings", "find --json")
    expect output("{command} --word ᠤᠨ") == output("{command} ᠬ")
  })
}

test "an ignored character beside a whole word doesn't spoil it" with scenarios {
  with_words(() => {
    write_file("d", "\u{200D}ᠬᠠ\u{180B} \u{200D}ᠬᠠ\u{200D} ᠠ\u{180E}ᠬᠠ ᠬᠠ\u{180E}ᠠ")
    change("add d")
    expect output("find --word ᠬᠠ --context 0")
      == "d:1:7\t\tᠬᠠ\u{200D}\t\n" + "d:1:2\t\tᠬᠠ\u{180B}\t\npage 1 of 1, 2 matches\n"
  })
}

test "U+202F divides words only if the table lets it stand for a break" with scenarios {
  with_words(() => {
    for (source, count) in [("gap U+20", 0), ("gap U+202F", 0), ("gap U+202F U+20", 1)] {
      write_file("table", source)
      change("set-table table")
      expect output("count --word ᠤᠨ") == "{count}\n"
    }
  })
}

fn damage(path: Str, at: Size) {
  var contents = read_file_bytes(path) else panic("{path} exists")
  contents[at % contents.size] ^= 0x10
  write_file(path, contents)
}

test "check names the manuscripts in a damaged segment, and replacing them mends it"
    with scenarios {
  with_store(() => {
    change("add a")
    change("add b")
    damage("db/segment-1", 0)
    expect run_command("db check") == CommandResult {
      ..refusal("to mend the store, replace or remove those manuscripts"),
      stdout: "\"db/segment-1\" is damaged, which affects:\n  a\n",
    }

    expect run_command("db merge") == refusal(`"db/segment-1" is damaged`)
    expect output("show b") == "ban\u{180B}dana"
    change("add --replace a")
    expect output("check") == "no damage found\n"
  })
}

test "damage anywhere is found by check, and never changes an answer" (in_catalog: Bool, at: u16)
    with scenarios {
  with_store(() => {
    write_file("long", "ᠨᠣᠮ ᠪᠢᠴᠢᠭ\u{180c} ".repeat(100) + "ᠲᠡᠭᠦᠰᠪᠡ")
    change("add long")
    answers = ["find ᠲᠡᠭ", "spellings ᠭ"].map(command => (command, output(command)))
    path = if in_catalog { "db/catalog" } else { "db/segment-1" }
    damage(path, Int(at) * 97)
    for (command, stdout) in answers {
      outcome = run_command("db {command}")
      expect outcome == CommandResult { stdout } or outcome == refusal("\"{path}\" is damaged")
    }

    expect run_command("db check").exit_code == 1
  })
}

test "a segment that lacks a transcription which the catalog lists there is damaged"
    with scenarios {
  foreign_files = each("b", "a", "shorter/a b")
  with_store(() => {
    change("add a b")
    write_file("shorter/a", "ban")
    for command in ["init", "add {foreign_files}"] {
      expect run_command("other {command}") == CommandResult {}
    }

    copy_file("other/segment-1", "db/segment-1")
    for command in ["count ana", "find ana", "show a", "merge"] {
      expect run_command("db {command}") == refusal(`"db/segment-1" is damaged`)
    }

    expect run_command("db check").stdout
      == "\"db/segment-1\" is damaged, which affects:\n  a\n  b\n"
    change("add --replace a b")
    expect output("count ana") == "3\n"
  })
}

test "another store's segment is damaged, even if only its letters or its table differ"
    with scenarios {
  commands = each(["init", "add new/a"], ["init --table table", "add a"])
  with_store(() => {
    change("add a")
    write_file("table", "U+0061")
    for command in commands { expect run_command("other {command}") == CommandResult {} }
    copy_file("other/segment-1", "db/segment-1")
    for command in ["count ana", "find n", "spellings n", "show a", "merge"] {
      expect run_command("db {command}") == refusal(`"db/segment-1" is damaged`)
    }

    expect run_command("db check").stdout == "\"db/segment-1\" is damaged, which affects:\n  a\n"
  })
}

// Runs a test on a store that was given a, b and c, and then the catalog that has only a. The one
// that has all three is in the file "latest".
fn with_old_catalog(scene: fn()) {
  with_store(() => {
    for (name, text) in [("a", "ᠨᠣᠮ"), ("b", "ᠨᠣᠮ ᠨᠣᠮ"), ("c", "ᠨᠣᠮ ᠤᠨ"), ("d", "ᠤᠨ")] {
      write_file(name, text)
    }

    change("add a")
    copy_file("db/catalog", "earlier")
    change("add b")
    change("add c")
    copy_file("db/catalog", "latest")
    copy_file("earlier", "db/catalog")
    scene()
  })
}

test "nothing is lost while an old catalog is in place" with scenarios {
  with_old_catalog(() => {
    outcome = run_command("db add d")
    copy_file("latest", "db/catalog")
    expect output("count ᠨᠣᠮ") == "4\n"
    expect outcome.exit_code == 1
    expect output("check") == "no damage found\n"
    change("add d")
  })
}

fn newer_line(id: Int) -> Text {
  "\"db/segment-{id}\" is newer than the catalog, which affects:\n"
}

fn old_catalog_report(stdout: Str) -> CommandResult {
  advice = "restore the latest catalog, or else move the newer files out of the folder and add "
    + "their manuscripts again"
  CommandResult { ..refusal(advice), stdout }
}

test "with an old catalog, check names the newer manuscripts, and only changes are refused"
    with scenarios {
  with_old_catalog(() => {
    write_file("table", "U+0062")
    for command in [
      "add d", "add --replace a", "remove a", "remove b", "merge", "set-table table",
    ] {
      expect run_command("db {command}")
        == refusal("the store has a segment that's newer than its catalog; run check")
    }

    expect run_command("db check") == old_catalog_report("{newer_line(2)}  b\n{newer_line(3)}  c\n")
    expect output("list") == "a\t9\t1\n"
    expect output("count ᠨᠣᠮ") == "1\n"
  })
}

test "once the newer segments are moved out, their manuscripts can be added again" with scenarios {
  with_old_catalog(() => {
    remove_file("db/segment-2")
    expect run_command("db add b").exit_code == 1
    remove_file("db/segment-3")
    expect output("check") == "no damage found\n"
    change("add b c")
    expect output("count ᠨᠣᠮ") == "4\n"
  })
}

test "check reports damage first, and lists no names that it can't read" with scenarios {
  with_old_catalog(() => {
    damage("db/segment-1", 0)
    write_file("db/segment-2", "spoiled")
    expect run_command("db check") == old_catalog_report(
      "\"db/segment-1\" is damaged, which affects:\n  a\n{newer_line(2)}{newer_line(3)}  c\n"
    )
  })
}

fn receipt_file() -> Text {
  [name] =
    io.list_names("db").filter(each => each.starts_with("receipt-")) else panic("there's one")
  "db/{name}"
}

test "a damaged receipt is reported, and stops changes until it's deleted" with scenarios {
  with_store(() => {
    change("add a")
    receipt = receipt_file()
    damage(receipt, 0)
    for command in ["check", "add b"] {
      expect run_command("db {command}")
        == refusal("\"{receipt}\" is damaged; delete it, if the catalog is the latest one")
    }

    expect output("count ana") == "2\n"
    remove_file(receipt)
    change("add b")
  })
}

// Runs a test on a store that has two segments.
fn with_segments(scene: fn()) {
  with_store(() => {
    change("add a")
    change("add b")
    write_file("table", "U+0062")
    scene()
  })
}

const changes: List<Text> = [
  "db add --replace new/a",
  "db remove a",
  "db merge",
  "db set-table table",
]

const reads: List<Text> = ["db find an", "db count ban", "db spellings an", "db show a", "db check"]

// A fault may leave an old segment or receipt behind until the next change. While it's in use,
// `check` reads it.
fn old_files(segment_count: Size = 2) -> List<Text> {
  List.filled_by(segment_count, index => "db/segment-{index + 1}") + [receipt_file()]
}

test "whatever fails during a change, it's made whole or not at all" with scenarios {
  set_time_limit(120s)
  command = each(changes)
  with_segments(() => check_all_or_nothing(command, reads: reads, ignored_files: old_files()))
}

test "whatever fails during init, it can be run again" with scenarios {
  with_store(() => check_all_or_nothing("other init", reads: ["other show-table"]))
}

test "two changes at once act as if one ran after the other" with scenarios {
  set_time_limit(120s)
  (first, second) = (each(changes), each(changes))
  with_segments(() => check_concurrent(first, second, reads: reads))
}

// Ways to write the path of db, given that `link` leads there.
fn each_path_to_db() -> Text {
  each("db", "./db", "new/../db", "link") + each("", "/", "/.", "/./", "//.", "/./.")
}

test "every command answers alike, however the store's path is spelled" with scenarios {
  path = each_path_to_db()
  with_store(() => {
    file_details.make_symlink("db", "link")
    remove_file("db/catalog")
    write_file("table", "U+0062")
    for line in ["db init", "db add a b", "db list", "db show-table"] + reads + changes + reads {
      command = line.trim_prefix("db ")
      expect run_command("{path} {command}") == run_command("plain {command}")
    }
  })
}

test "writers take turns, however they spell the store's path" with scenarios {
  path = each_path_to_db()
  with_store(() => {
    file_details.make_symlink("db", "link")
    change("add a")
    scenarios.set_disk_fault(:stalled("b"))
    first = scenarios.start_command("db add b")
    expect first.wait_for_exit(1s) is none
    second = scenarios.start_command("{path} remove a")
    expect second.wait_for_exit(1s) is none
    scenarios.set_disk_fault(:ok)
    expect first.wait_for_exit(1s) == 0 and second.wait_for_exit(1s) == 0
    expect output("list") == "b\t10\t2\n"
  })
}

test "a reader sees the store as it was before a change or after it" with scenarios {
  (reader, writer) = (each(reads), each(changes))
  (first, second) = each((reader, writer), (writer, reader))
  with_segments(() => check_concurrent(first, second, reads: ["db list"]))
}

test "a search that's held up holds up no change, and keeps to the state that it began with"
    with scenarios {
  command = each("count an", "find an", "spellings an", "count bandana --word")
  with_segments(() => {
    answer = output(command)
    scenarios.set_disk_fault(:stalled("db/segment-1"))
    reader = scenarios.start_command("db {command}")
    expect reader.wait_for_exit(1s) is none
    change("remove b")
    scenarios.set_disk_fault(:ok)
    expect reader.wait_for_exit(1s) == 0 and reader.stdout() == answer
  })
}

// Runs a test on a store that has seven small segments, so that adding "last" sets off a merge.
fn with_a_merge_due(scene: fn()) {
  with_store(() => {
    for number in 1..=7 {
      write_file("leaf-{number}", "banana{number % 3}")
      change("add leaf-{number}")
    }

    write_file("last", "cabana")
    scene()
  })
}

// The segment that each manuscript is in.
fn placement() -> List<Text> {
  output("list").lines().map(line => line.cut_last('\t').1 else panic("a line has three fields"))
}

const whole_store: List<Text> = ["db list", "db find an", "db check"]

test "the eighth small batch is merged with the other seven" with scenarios {
  with_a_merge_due(() => {
    change("add last")
    expect placement() == ["9"; 8]
    expect output("count an") == "15\n"
  })
}

test "whatever fails, an addition and the merge that it sets off are made together or not at all"
    with scenarios {
  set_time_limit(120s)
  with_a_merge_due(
    () => check_all_or_nothing("db add last", reads: whole_store, ignored_files: old_files(8))
  )
}

test "the merge that an addition sets off disturbs no other command" with scenarios {
  set_time_limit(120s)
  other = each("db find an", "db remove leaf-3")
  (first, second) = each(("db add last", other), (other, "db add last"))
  with_a_merge_due(() => check_concurrent(first, second, reads: whole_store))
}

// Runs a test on a store in which no two manuscripts fit in one segment.
fn with_small_segments(scene: fn()) {
  files: List<(Str, [u8])> = [
    ("a", "banana"),
    ("b", "bandana"),
    ("c", "savanna"),
    ("d", "ananas"),
    ("new/a", "cabana"),
    ("table", "U+0062"),
  ]
  with_store(
    files,
    setup: ["init", "add a b"],
    program: () => run_command_line(segment_bytes: 10),
    scene,
  )
}

const splitting_changes: List<Text> = ["add --replace new/a c d", "merge", "set-table table"]

test "one change can seal several segments" with scenarios {
  command = each(splitting_changes)
  with_small_segments(() => {
    change(command)
    expect placement() == if command.starts_with("add") { ["3", "2", "4", "5"] } else { ["3", "4"] }
  })
}

test "whatever fails, a change that seals several segments is made whole or not at all"
    with scenarios {
  set_time_limit(120s)
  command = each(splitting_changes)
  with_small_segments(
    () => check_all_or_nothing(
      "db {command}",
      reads: whole_store + ["db show-table"],
      ignored_files: old_files(),
    )
  )
}
