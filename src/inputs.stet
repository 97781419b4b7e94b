// Reads what the user supplies: tables and transcriptions.
import cli
import error
import io
import ./char_table { CharTable }
import ./manuscript { Name }

pub data LooksLikeUtf16 { file: Text }

LooksLikeUtf16 is Shown {
  fn text(self) -> LogLine {
    "{@file} looks like UTF-16, as it holds U+0000 or U+0018; save it as UTF-8"
  }
}

pub fn read_table(file: cli.File) -> CharTable { char_table.parse(io.read_text(file.path())) }

pub fn read_transcription(file: cli.File) -> Text {
  text = io.read_text(file.path(), manuscript.max_bytes)
  if looks_like_utf16(text) { fail LooksLikeUtf16 { file: file.text() } }
  text
}

// UTF-16 without a byte-order mark can be valid UTF-8. But one byte of each Mongolian letter then
// reads as U+0018, and one byte of each ASCII character as U+0000.
fn looks_like_utf16(text: Str) -> Bool { text.has('\u{0}') or text.has('\u{18}') }

test "just two characters look like UTF-16" {
  suspects = List
    .filled_by(0x110000, code => Char.of(u32(code)))
    .filter_map(char => char)
    .filter(char => looks_like_utf16("a{char}b"))
  expect suspects == ['\u{0}', '\u{18}']
}

// A manuscript takes the name of its file, without the folders.
pub fn by_manuscript_name(files: [cli.File]) -> Map<Name, cli.File> {
  var named = Map<Name, cli.File>()
  for file in files {
    (first, last) = file.text().cut_last('/')
    name = Name.of(last else first) else fail error.other("{file.text()} can't name a manuscript")
    if named.has(name) { fail error.other("two files in the batch are named {name}") }
    named[name] = file
  }

  named
}
