// These tests run the real main on a simulated machine.
import file_details
import server/scenarios {
  CommandResult, check_all_or_nothing, check_concurrent, read_file_bytes, remove_file, run_command,
  write_file,
}

pub const samples: List<(Str, [u8])> = [
  ("a", "banana"),
  ("b", "ban\u{180B}dana"),
  ("new/a", "cabana"),
]

// Runs a test on a machine that has these files, and the store that `setup` makes in db.
pub fn with_store(files: [(Str, [u8])] = samples, setup: [Str] = ["init"], scene: fn()) {
  with_program(main, files, setup, scene)
}

fn with_program(program: concurrent fn() -> u8, files: [(Str, [u8])], setup: [Str], scene: fn()) {
  scenarios.run(program, autostart: false, files: files, () => {
    for command in setup { change(command) }
    scene()
  })
}

// Runs a command that has to succeed, and returns what it prints.
pub fn output(command: Str) -> Text {
  outcome = run_command("db {command}")
  expect (outcome.exit_code, outcome.stderr) == (0, "")
  outcome.stdout
}

pub fn change(command: Str) { expect output(command) == "" }

pub fn refusal(message: Str) -> CommandResult {
  CommandResult { exit_code: 1, stderr: "concordance: {message}\n" }
}

fn copy_file(from: Str, to: Str) {
  write_file(to, read_file_bytes(from) else panic("{from} exists"))
}

test "each batch is sealed as a segment" with scenarios {
  with_store(() => {
    expect output("list") == ""
    change("add b a")
    expect output("list") == "a\t6\t1\nb\t10\t1\n"
    change("add --replace new/a")
    expect output("list") == "a\t6\t2\nb\t10\t1\n"
  })
}

test "a batch with one bad file adds nothing" with scenarios {
  with_store(() => {
    change("add a")
    write_file("latin1", [0xe9])
    expect run_command("db add b new/a")
      == refusal(`"a" is already in the store; --replace revises it`)
    expect run_command("db add --replace b a new/a")
      == refusal("two files in the batch are named a")
    expect run_command("db add b latin1") == refusal(`"latin1": it isn't UTF-8 text`)
    expect run_command("db add b lost") == refusal(`"lost": no such file or folder`)
    expect run_command("db add b 'x\ty'") == refusal(`"x\x09y" can't name a manuscript`)
    expect output("list") == "a\t6\t1\n"
  })
}

fn utf16_refusal(file: Str) -> CommandResult {
  refusal("\"{file}\" looks like UTF-16, as it holds U+0000 or U+0018; save it as UTF-8")
}

test "a file that looks like UTF-16 is refused, with the rest of its batch" with scenarios {
  with_store(() => {
    write_file("good.txt", "ᠨᠣᠮ\t\u{1}\u{17}\u{19}\u{1B}\r\n\u{C}ᠨᠣ\u{180B}ᠮ\n")
    write_file("wide.txt", "(\u{18}#\u{18}.\u{18}")
    expect run_command("db add good.txt wide.txt") == utf16_refusal("wide.txt")
    expect output("list") == ""

    change("add good.txt")
    write_file("revised/good.txt", "\u{18}(\u{18}#\u{18}.\u{0} \u{18}$\u{18}(\u{0}\n")
    expect run_command("db add --replace revised/good.txt") == utf16_refusal("revised/good.txt")
    write_file("latin.txt", "n\u{0}o\u{0}m\u{0}")
    expect run_command("db add latin.txt") == utf16_refusal("latin.txt")
    expect output("count ᠨᠣᠮ") == "2\n"
    expect output("check") == "no damage found\n"
  })
}

type Encoding = utf8 | utf16_le | utf16_be

fn encode(text: Str, encoding: Encoding) -> List<u8> {
  if encoding is :utf8 { return copy text.bytes }
  var units = List<u16>(), encoded = List<u8>()
  units.extend_utf16(text)
  for unit in units {
    if encoding is :utf16_le { encoded.put_le16(unit) } else { encoded.put_be16(unit) }
  }

  encoded
}

const letters: List<Char> = "ᠨᠣᠮᠤ᠂ᢀnomü".char_list()

test "however a word is encoded, it's found if its file is accepted" (
  first: u8,
  rest: List<u8>,
  encoding: Encoding,
) with scenarios {
  word = ([first] + rest).map(index => "{letters[index % letters.size]}").join("")
  with_store(() => {
    write_file("leaf", encode(word, encoding))
    is_accepted = run_command("db add leaf").exit_code == 0
    expect output("count {word}") == if is_accepted { "1\n" } else { "0\n" }
    expect is_accepted == (encoding is :utf8)
  })
}

test "only init makes a store, and only in an empty folder" with scenarios {
  with_store(() => {
    expect run_command("db init") == refusal(`"db" isn't empty`)
    expect run_command("new init") == refusal(`"new" isn't empty`)
    expect run_command("new add a") == refusal("there's no store in new; init makes one")
    expect run_command("lost add a") == refusal("there's no store in lost; init makes one")
    expect run_command("lost list") == refusal("there's no store in lost; init makes one")
  })
}

test "a store's path may end in /." with scenarios {
  with_store(() => {
    write_file(
      "t",
      "U+E0100..U+E01EF\nU+180B..U+180F\nU+0300..U+036F\nU+180C\nU+0301..U+0302\nU+200D\n",
    )
    write_file("u", "U+200C\nU+180D\nU+02FF\n")
    write_file("a", "ᠨᠣ\u{36F}ᠮ ᠨᠣ\u{370}ᠮ ᠨᠣ\u{E01EF}ᠮ ᠨᠣ\u{180A}ᠮ ᠨᠣ\u{180D}ᠮ ᠨᠣ\u{200C}ᠮ")
    write_file("b", "ᠨᠣ\u{180D}ᠮ ᠨᠣ\u{2FF}ᠮ")
    for command in ["s/. init --table t", "s/. add a b"] {
      expect run_command(command) == CommandResult {}
    }

    expect run_command("s spellings ᠨᠣᠮ").stdout
      == "2\t2\tᠨᠣ\u{180D}ᠮ\tU+1828 U+1823 U+180D U+182E\n"
        + "1\t1\tᠨᠣ\u{36F}ᠮ\tU+1828 U+1823 U+036F U+182E\n"
        + "1\t1\tᠨᠣ\u{E01EF}ᠮ\tU+1828 U+1823 U+E01EF U+182E\n"
    for command in ["./s/./. remove b", "s/. merge", "s/. set-table u"] {
      expect run_command(command) == CommandResult {}
    }

    expect run_command("s count ᠨᠣᠮ") == CommandResult { stdout: "2\n" }
    expect run_command("s/. check") == CommandResult { stdout: "no damage found\n" }
  })
}

test "manuscripts are removed together or not at all" with scenarios {
  with_store(() => {
    change("add a b")
    expect run_command("db remove a c") == refusal(`"c" isn't in the store`)
    change("remove b b")
    expect output("list") == "a\t6\t1\n"
  })
}

test "a transcription comes back exactly" with scenarios {
  with_store(() => {
    text = "\u{FEFF}ᠬᠠᠷ\u{180E}ᠠ\r\n\u{1}\t𑙠"
    write_file("odd", text)
    change("add odd")
    expect output("show odd") == text
    expect run_command("db show a") == refusal(`"a" isn't in the store`)
  })
}

fn damage(path: Str, at: Size) {
  var contents = read_file_bytes(path) else panic("{path} exists")
  contents[at % contents.size] ^= 0x10
  write_file(path, contents)
}

test "check names the manuscripts in a damaged segment, and replacing them mends it"
    with scenarios {
  with_store(() => {
    change("add a")
    change("add b")
    damage("db/segment-1", 0)
    expect run_command("db check") == CommandResult {
      ..refusal("to mend the store, replace or remove those manuscripts"),
      stdout: "\"db/segment-1\" is damaged, which affects:\n  a\n",
    }

    expect run_command("db merge") == refusal(`"db/segment-1" is damaged`)
    expect output("show b") == "ban\u{180B}dana"
    change("add --replace a")
    expect output("check") == "no damage found\n"
  })
}

test "damage anywhere is found by check, and never changes an answer" (in_catalog: Bool, at: u16)
    with scenarios {
  with_store(() => {
    write_file("long", "ᠨᠣᠮ ᠪᠢᠴᠢᠭ\u{180c} ".repeat(100) + "ᠲᠡᠭᠦᠰᠪᠡ")
    change("add long")
    answers = ["find ᠲᠡᠭ", "spellings ᠭ"].map(command => (command, output(command)))
    path = if in_catalog { "db/catalog" } else { "db/segment-1" }
    damage(path, Int(at) * 97)
    for (command, stdout) in answers {
      outcome = run_command("db {command}")
      expect outcome == CommandResult { stdout } or outcome == refusal("\"{path}\" is damaged")
    }

    expect run_command("db check").exit_code == 1
  })
}

test "a segment that lacks a transcription which the catalog lists there is damaged"
    with scenarios {
  foreign_files = each("b", "a", "shorter/a b")
  with_store(() => {
    change("add a b")
    write_file("shorter/a", "ban")
    for command in ["init", "add {foreign_files}"] {
      expect run_command("other {command}") == CommandResult {}
    }

    copy_file("other/segment-1", "db/segment-1")
    for command in ["count ana", "find ana", "show a", "merge"] {
      expect run_command("db {command}") == refusal(`"db/segment-1" is damaged`)
    }

    expect run_command("db check").stdout
      == "\"db/segment-1\" is damaged, which affects:\n  a\n  b\n"
    change("add --replace a b")
    expect output("count ana") == "3\n"
  })
}

test "another store's segment is damaged, even if only its letters or its table differ"
    with scenarios {
  commands = each(["init", "add new/a"], ["init --table table", "add a"])
  with_store(() => {
    change("add a")
    write_file("table", "U+0061")
    for command in commands { expect run_command("other {command}") == CommandResult {} }
    copy_file("other/segment-1", "db/segment-1")
    for command in ["count ana", "find n", "spellings n", "show a", "merge"] {
      expect run_command("db {command}") == refusal(`"db/segment-1" is damaged`)
    }

    expect run_command("db check").stdout == "\"db/segment-1\" is damaged, which affects:\n  a\n"
  })
}

// Runs a test on a store that was given a, b and c, and then the catalog that has only a. The one
// that has all three is in the file "latest".
fn with_old_catalog(scene: fn()) {
  with_store(() => {
    for (name, text) in [("a", "ᠨᠣᠮ"), ("b", "ᠨᠣᠮ ᠨᠣᠮ"), ("c", "ᠨᠣᠮ ᠤᠨ"), ("d", "ᠤᠨ")] {
      write_file(name, text)
    }

    change("add a")
    copy_file("db/catalog", "earlier")
    change("add b")
    change("add c")
    copy_file("db/catalog", "latest")
    copy_file("earlier", "db/catalog")
    scene()
  })
}

test "nothing is lost while an old catalog is in place" with scenarios {
  with_old_catalog(() => {
    outcome = run_command("db add d")
    copy_file("latest", "db/catalog")
    expect output("count ᠨᠣᠮ") == "4\n"
    expect outcome.exit_code == 1
    expect output("check") == "no damage found\n"
    change("add d")
  })
}

fn newer_line(id: Int) -> Text {
  "\"db/segment-{id}\" is newer than the catalog, which affects:\n"
}

fn old_catalog_report(stdout: Str) -> CommandResult {
  advice = "restore the latest catalog, or else move the newer files out of the folder and add "
    + "their manuscripts again"
  CommandResult { ..refusal(advice), stdout }
}

test "with an old catalog, check names the newer manuscripts, and only changes are refused"
    with scenarios {
  with_old_catalog(() => {
    write_file("table", "U+0062")
    for command in [
      "add d", "add --replace a", "remove a", "remove b", "merge", "set-table table",
    ] {
      expect run_command("db {command}")
        == refusal("the store has a segment that's newer than its catalog; run check")
    }

    expect run_command("db check") == old_catalog_report("{newer_line(2)}  b\n{newer_line(3)}  c\n")
    expect output("list") == "a\t9\t1\n"
    expect output("count ᠨᠣᠮ") == "1\n"
  })
}

test "once the newer segments are moved out, their manuscripts can be added again" with scenarios {
  with_old_catalog(() => {
    remove_file("db/segment-2")
    expect run_command("db add b").exit_code == 1
    remove_file("db/segment-3")
    expect output("check") == "no damage found\n"
    change("add b c")
    expect output("count ᠨᠣᠮ") == "4\n"
  })
}

test "check reports damage first, and lists no names that it can't read" with scenarios {
  with_old_catalog(() => {
    damage("db/segment-1", 0)
    write_file("db/segment-2", "spoiled")
    expect run_command("db check") == old_catalog_report(
      "\"db/segment-1\" is damaged, which affects:\n  a\n{newer_line(2)}{newer_line(3)}  c\n"
    )
  })
}

fn receipt_file() -> Text {
  [name] =
    io.list_names("db").filter(each => each.starts_with("receipt-")) else panic("there's one")
  "db/{name}"
}

test "a damaged receipt is reported, and stops changes until it's deleted" with scenarios {
  with_store(() => {
    change("add a")
    receipt = receipt_file()
    damage(receipt, 0)
    for command in ["check", "add b"] {
      expect run_command("db {command}")
        == refusal("\"{receipt}\" is damaged; delete it, if the catalog is the latest one")
    }

    expect output("count ana") == "2\n"
    remove_file(receipt)
    change("add b")
  })
}

// Runs a test on a store that has two segments.
fn with_segments(scene: fn()) {
  with_store(() => {
    change("add a")
    change("add b")
    write_file("table", "U+0062")
    scene()
  })
}

const changes: List<Text> = [
  "db add --replace new/a",
  "db remove a",
  "db merge",
  "db set-table table",
]

const reads: List<Text> = ["db find an", "db count ban", "db spellings an", "db show a", "db check"]

// A fault may leave an old segment or receipt behind until the next change. While it's in use,
// `check` reads it.
fn old_files(segment_count: Size = 2) -> List<Text> {
  List.filled_by(segment_count, index => "db/segment-{index + 1}") + [receipt_file()]
}

test "whatever fails during a change, it's made whole or not at all" with scenarios {
  set_time_limit(120s)
  command = each(changes)
  with_segments(() => check_all_or_nothing(command, reads: reads, ignored_files: old_files()))
}

test "whatever fails during init, it can be run again" with scenarios {
  with_store(() => check_all_or_nothing("other init", reads: ["other show-table"]))
}

test "two changes at once act as if one ran after the other" with scenarios {
  set_time_limit(120s)
  (first, second) = (each(changes), each(changes))
  with_segments(() => check_concurrent(first, second, reads: reads))
}

// Ways to write the path of db, given that `link` leads there.
fn each_path_to_db() -> Text {
  each("db", "./db", "new/../db", "link") + each("", "/", "/.", "/./", "//.", "/./.")
}

test "every command answers alike, however the store's path is spelled" with scenarios {
  path = each_path_to_db()
  with_store(() => {
    file_details.make_symlink("db", "link")
    remove_file("db/catalog")
    write_file("table", "U+0062")
    for line in ["db init", "db add a b", "db list", "db show-table"] + reads + changes + reads {
      command = line.trim_prefix("db ")
      expect run_command("{path} {command}") == run_command("plain {command}")
    }
  })
}

test "writers take turns, however they spell the store's path" with scenarios {
  path = each_path_to_db()
  with_store(() => {
    file_details.make_symlink("db", "link")
    change("add a")
    scenarios.set_disk_fault(:stalled("b"))
    first = scenarios.start_command("db add b")
    expect first.wait_for_exit(1s) is none
    second = scenarios.start_command("{path} remove a")
    expect second.wait_for_exit(1s) is none
    scenarios.set_disk_fault(:ok)
    expect first.wait_for_exit(1s) == 0 and second.wait_for_exit(1s) == 0
    expect output("list") == "b\t10\t2\n"
  })
}

test "a reader sees the store as it was before a change or after it" with scenarios {
  (reader, writer) = (each(reads), each(changes))
  (first, second) = each((reader, writer), (writer, reader))
  with_segments(() => check_concurrent(first, second, reads: ["db list"]))
}

test "a search that's held up holds up no change, and keeps to the state that it began with"
    with scenarios {
  command = each("count an", "find an", "spellings an", "count bandana --word")
  with_segments(() => {
    answer = output(command)
    scenarios.set_disk_fault(:stalled("db/segment-1"))
    reader = scenarios.start_command("db {command}")
    expect reader.wait_for_exit(1s) is none
    change("remove b")
    scenarios.set_disk_fault(:ok)
    expect reader.wait_for_exit(1s) == 0 and reader.stdout() == answer
  })
}

// Runs a test on a store that has seven small segments, so that adding "last" sets off a merge.
fn with_a_merge_due(scene: fn()) {
  with_store(() => {
    for number in 1..=7 {
      write_file("leaf-{number}", "banana{number % 3}")
      change("add leaf-{number}")
    }

    write_file("last", "cabana")
    scene()
  })
}

// The segment that each manuscript is in.
fn placement() -> List<Text> {
  output("list").lines().map(line => line.cut_last('\t').1 else panic("a line has three fields"))
}

const whole_store: List<Text> = ["db list", "db find an", "db check"]

test "the eighth small batch is merged with the other seven" with scenarios {
  with_a_merge_due(() => {
    change("add last")
    expect placement() == ["9"; 8]
    expect output("count an") == "15\n"
  })
}

test "whatever fails, an addition and the merge that it sets off are made together or not at all"
    with scenarios {
  set_time_limit(120s)
  with_a_merge_due(
    () => check_all_or_nothing("db add last", reads: whole_store, ignored_files: old_files(8))
  )
}

test "the merge that an addition sets off disturbs no other command" with scenarios {
  set_time_limit(120s)
  other = each("db find an", "db remove leaf-3")
  (first, second) = each(("db add last", other), (other, "db add last"))
  with_a_merge_due(() => check_concurrent(first, second, reads: whole_store))
}

// Runs a test on a store in which no two manuscripts fit in one segment.
fn with_small_segments(scene: fn()) {
  files: List<(Str, [u8])> = [
    ("a", "banana"),
    ("b", "bandana"),
    ("c", "savanna"),
    ("d", "ananas"),
    ("new/a", "cabana"),
    ("table", "U+0062"),
  ]
  with_program(() => run_command_line(segment_bytes: 10), files, ["init", "add a b"], scene)
}

const splitting_changes: List<Text> = ["add --replace new/a c d", "merge", "set-table table"]

test "one change can seal several segments" with scenarios {
  command = each(splitting_changes)
  with_small_segments(() => {
    change(command)
    expect placement() == if command.starts_with("add") { ["3", "2", "4", "5"] } else { ["3", "4"] }
  })
}

test "whatever fails, a change that seals several segments is made whole or not at all"
    with scenarios {
  set_time_limit(120s)
  command = each(splitting_changes)
  with_small_segments(
    () => check_all_or_nothing(
      "db {command}",
      reads: whole_store + ["db show-table"],
      ignored_files: old_files(),
    )
  )
}
