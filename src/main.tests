// The helpers that the tests in command_tests/ share, to run the real main on a simulated machine.
import server/scenarios { CommandResult, read_file_bytes, run_command, write_file }

pub const samples: List<(Str, [u8])> = [
  ("a", "banana"),
  ("b", "ban\u{180B}dana"),
  ("new/a", "cabana"),
]

// Runs a test on a machine that has these files, and the store that `setup` makes in db.
pub fn with_store(files: [(Str, [u8])] = samples, setup: [Str] = ["init"], scene: fn()) {
  with_program(main, files, setup, scene)
}

// Runs a test on a store in which no two manuscripts fit in one segment.
pub fn with_small_segments(scene: fn()) {
  files: List<(Str, [u8])> = [
    ("a", "banana"),
    ("b", "bandana"),
    ("c", "savanna"),
    ("d", "ananas"),
    ("new/a", "cabana"),
    ("table", "U+0062"),
  ]
  with_program(() => run_command_line(segment_bytes: 10), files, ["init", "add a b"], scene)
}

fn with_program(program: concurrent fn() -> u8, files: [(Str, [u8])], setup: [Str], scene: fn()) {
  scenarios.run(program, autostart: false, files: files, () => {
    for command in setup { change(command) }
    scene()
  })
}

// Runs a command that has to succeed, and returns what it prints.
pub fn output(command: Str) -> Text {
  outcome = run_command("db {command}")
  expect (outcome.exit_code, outcome.stderr) == (0, "")
  outcome.stdout
}

pub fn change(command: Str) { expect output(command) == "" }

pub fn refusal(message: Str) -> CommandResult {
  CommandResult { exit_code: 1, stderr: "concordance: {message}\n" }
}

pub fn copy_file(from: Str, to: Str) {
  write_file(to, read_file_bytes(from) else panic("{from} exists"))
}

pub fn damage(path: Str, at: Size) {
  var contents = read_file_bytes(path) else panic("{path} exists")
  contents[at % contents.size] ^= 0x10
  write_file(path, contents)
}

pub fn receipt_file() -> Text {
  [name] =
    io.list_names("db").filter(each => each.starts_with("receipt-")) else panic("there's one")
  "db/{name}"
}

// A command line for each kind of change.
pub const changes: List<Text> = [
  "db add --replace new/a",
  "db remove a",
  "db merge",
  "db set-table table",
]

pub const reads: List<Text> = [
  "db find an", "db count ban", "db spellings an", "db show a", "db check",
]
