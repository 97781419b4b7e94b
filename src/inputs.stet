// Reads what the user supplies: tables and transcriptions.
import cli
import error
import io
import ./ignore_table { IgnoreTable }
import ./manuscript { Name }

pub fn read_table(file: cli.File) -> IgnoreTable { ignore_table.parse(io.read_text(file.path())) }

pub fn read_transcription(file: cli.File) -> Text {
  io.read_text(file.path(), manuscript.max_bytes)
}

// A manuscript takes the name of its file, without the folders.
pub fn by_manuscript_name(files: [cli.File]) -> Map<Name, cli.File> {
  var named = Map<Name, cli.File>()
  for file in files {
    (first, last) = file.text().cut_last('/')
    name = Name.of(last else first) else fail error.other("{file.text()} can't name a manuscript")
    if named.has(name) { fail error.other("two files in the batch are named {name}") }
    named[name] = file
  }

  named
}
