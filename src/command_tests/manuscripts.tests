// Adding, removing and showing manuscripts.
import server/scenarios { CommandResult, run_command, write_file }
import ../main { change, output, refusal, with_store }

test "each batch is sealed as a segment" with scenarios {
  with_store(() => {
    expect output("list") == ""
    change("add b a")
    expect output("list") == "a\t6\t1\nb\t10\t1\n"
    change("add --replace new/a")
    expect output("list") == "a\t6\t2\nb\t10\t1\n"
  })
}

test "a batch with one bad file adds nothing" with scenarios {
  with_store(() => {
    change("add a")
    write_file("latin1", [0xe9])
    expect run_command("db add b new/a")
      == refusal(`"a" is already in the store; --replace revises it`)
    expect run_command("db add --replace b a new/a")
      == refusal("two files in the batch are named a")
    expect run_command("db add b latin1") == refusal(`"latin1": it isn't UTF-8 text`)
    expect run_command("db add b lost") == refusal(`"lost": no such file or folder`)
    expect run_command("db add b 'x\ty'") == refusal(`"x\x09y" can't name a manuscript`)
    expect output("list") == "a\t6\t1\n"
  })
}

test "manuscripts are removed together or not at all" with scenarios {
  with_store(() => {
    change("add a b")
    expect run_command("db remove a c") == refusal(`"c" isn't in the store`)
    change("remove b b")
    expect output("list") == "a\t6\t1\n"
  })
}

test "a transcription comes back exactly" with scenarios {
  with_store(() => {
    text = "\u{FEFF}ᠬᠠᠷ\u{180E}ᠠ\r\n\u{1}\t𑙠"
    write_file("odd", text)
    change("add odd")
    expect output("show odd") == text
    expect run_command("db show a") == refusal(`"a" isn't in the store`)
  })
}

fn utf16_refusal(file: Str) -> CommandResult {
  refusal("\"{file}\" looks like UTF-16, as it holds U+0000 or U+0018; save it as UTF-8")
}

test "a file that looks like UTF-16 is refused, with the rest of its batch" with scenarios {
  with_store(() => {
    write_file("good.txt", "ᠨᠣᠮ\t\u{1}\u{17}\u{19}\u{1B}\r\n\u{C}ᠨᠣ\u{180B}ᠮ\n")
    write_file("wide.txt", "(\u{18}#\u{18}.\u{18}")
    expect run_command("db add good.txt wide.txt") == utf16_refusal("wide.txt")
    expect output("list") == ""

    change("add good.txt")
    write_file("revised/good.txt", "\u{18}(\u{18}#\u{18}.\u{0} \u{18}$\u{18}(\u{0}\n")
    expect run_command("db add --replace revised/good.txt") == utf16_refusal("revised/good.txt")
    write_file("latin.txt", "n\u{0}o\u{0}m\u{0}")
    expect run_command("db add latin.txt") == utf16_refusal("latin.txt")
    expect output("count ᠨᠣᠮ") == "2\n"
    expect output("check") == "no damage found\n"
  })
}

type Encoding = utf8 | utf16_le | utf16_be

fn encode(text: Str, encoding: Encoding) -> List<u8> {
  if encoding is :utf8 { return copy text.bytes }
  var units = List<u16>(), encoded = List<u8>()
  units.extend_utf16(text)
  for unit in units {
    if encoding is :utf16_le { encoded.put_le16(unit) } else { encoded.put_be16(unit) }
  }

  encoded
}

const letters: List<Char> = "ᠨᠣᠮᠤ᠂ᢀnomü".char_list()

test "however a word is encoded, it's found if its file is accepted" (
  first: u8,
  rest: List<u8>,
  encoding: Encoding,
) with scenarios {
  word = ([first] + rest).map(index => "{letters[index % letters.size]}").join("")
  with_store(() => {
    write_file("leaf", encode(word, encoding))
    is_accepted = run_command("db add leaf").exit_code == 0
    expect output("count {word}") == if is_accepted { "1\n" } else { "0\n" }
    expect is_accepted == (encoding is :utf8)
  })
}
