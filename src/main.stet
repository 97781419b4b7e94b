// The command that drives a store. It exits with 2 for a wrong command line, and with 1 for any
// other failure.
import cli
import error
import io
import system
import ./char_table
import ./inputs
import ./manuscript { Name }
import ./report
import ./search { PageRequest, Positive }
import ./store as stores { Store }
import ./segment

// Keeps transcriptions in the folder STORE, and finds any sequence of characters in them.
data Options { store: cli.File, command: Command }

type Command =
  | init(InitOptions)  // make an empty store
  | add(files: Files, AddOptions)  // seal a batch, with one manuscript in each UTF-8 file
  | remove(names: Names)  // withdraw manuscripts
  | list  // print each manuscript's name, size in bytes and segment
  | show(name: Name)  // print a manuscript's transcription
  | count(query: Query, MatchOptions)  // print how many times the query occurs
  | find(query: Query, FindOptions)  // list matches in order of the text that follows them
  | spellings(query: Query, MatchOptions)  // list the ways in which the matches were typed
  | merge  // merge the segments, and free unused space
  | show_table  // print the table of characters
  | set_table(file: cli.File)  // replace the table, and index everything again
  | check  // read the whole store, and report any damage

data InitOptions {
  table_file: cli.File?,  // the table of characters, in place of the standard one
}

data AddOptions {
  replace: Bool,  // revise any of the manuscripts that are already in the store
}

data MatchOptions {
  word: Bool,  // keep only the matches that are whole words
}

data FindOptions {
  word: Bool,                // keep only the matches that are whole words
  page: Positive = 1,        // which page to print
  page_size: Positive = 20,  // how many matches a page has
  context: Size = 20,        // how many characters to quote on each side, as the table counts them
  json: Bool,                // print the page as JSON
}

type Files = List<cli.File> where it.size > 0
type Names = List<Name> where it.size > 0
type Query = Text where system.raw_name_bytes(it).utf8() is not none, "has to be UTF-8"

Options is cli.Cli { store as "STORE", command as "COMMAND" }
InitOptions is cli.Cli { table_file as "--table FILE" }

// Only `commit` is proved to spare the segments that are in use.
claim never uses io.remove except [Store.commit]

// No segment is written or deleted unless the folder was found to hold no newer one.
claim before segment.seal(_, _, _, _) { has_no_newer_segment() }
claim before Store.commit(_, _) { has_no_newer_segment() }

spec fn has_no_newer_segment() -> Bool {
  last Store.newer_segments returned found and found.is_empty()
}

// No search starts again on a later state of the store, or changes could keep it from ending.
claim before Store.read_catalog(_) { segment.Segment.slots_matching never called }

fn main() -> u8 { run_command_line(stores.default_segment_bytes) }

// Tests pass a small `segment_bytes`, so that a few letters fill a segment.
fn run_command_line(segment_bytes: Size) -> u8 {
  options = cli.read<Options>("concordance") catch e { return cli.report(e) }
  run(Store { folder: options.store.path(), segment_bytes }, options.command) catch e {
    return io.report(1, "concordance: {e}")
  }

  0
}

fn run(store: Store, command: Command) {
  match command {
    :init(options) =>
      store.create(options.table_file.map(inputs.read_table) else char_table.standard())
    :add(files, options) =>
      store.add(inputs.by_manuscript_name(files), options.replace, inputs.read_transcription)
    :remove(names) => store.remove(Set.of(names))
    :list => list(store)
    :show(name) => print(store.transcription(name))
    :count(query, options) => print("{search.count(store, as_typed(query), options.word)}\n")
    :find(query, options) => find(store, as_typed(query), options)
    :spellings(query, options) =>
      print(report.spelling_lines(search.spellings(store, as_typed(query), options.word)))
    :merge => store.merge()
    :show_table => print(store.read_catalog().rules.source())
    :set_table(file) => store.set_table(inputs.read_table(file))
    :check => check(store)
  }
}

// An argument arrives with escapes in place of a few private-use characters.
fn as_typed(query: Query) -> Text {
  system.raw_name_bytes(query).into_text() else panic("a Query is UTF-8")
}

fn list(store: Store) {
  entries = store.read_catalog().listings.entry_list().sorted_by(each => each.key)
  print(entries.map(each => "{each.key}\t{each.value.size}\t{each.value.segment}\n").join(""))
}

fn find(store: Store, query: Str, options: FindOptions) {
  request = PageRequest { number: options.page, size: options.page_size, context: options.context }
  page = search.find(store, query, request, options.word)
  print(if options.json { report.as_json(page) } else { report.as_text(page) })
}

fn check(store: Store) {
  faults = store.faults()
  for fault in faults {
    print("{fault.problem}, which affects:\n")
    for name in fault.manuscripts { print("  {name}\n") }
  }

  // Damage can't be mended until this is, and the latest catalog may not have any.
  if faults.any(fault => fault.is_newer) {
    fail error.other(
      "restore the latest catalog, or else move the newer files out of the folder and add their manuscripts again"
    )
  }

  if not faults.is_empty() {
    fail error.other("to mend the store, replace or remove those manuscripts")
  }

  print("no damage found\n")
}

// Unlike Console.print, this fails if the output is lost.
fn print(text: Str) { io.with_stdout(write => write(text)) }
