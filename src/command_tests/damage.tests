// What the commands do when a file is damaged.
import server/scenarios { CommandResult, remove_file, run_command, write_file }
import ../main { change, copy_file, damage, output, receipt_file, refusal, with_store }

test "check names the manuscripts in a damaged segment, and replacing them mends it"
    with scenarios {
  with_store(() => {
    change("add a")
    change("add b")
    damage("db/segment-1", 0)
    expect run_command("db check") == CommandResult {
      ..refusal("to mend the store, replace or remove those manuscripts"),
      stdout: "\"db/segment-1\" is damaged, which affects:\n  a\n",
    }

    expect run_command("db merge") == refusal(`"db/segment-1" is damaged`)
    expect output("show b") == "ban\u{180B}dana"
    change("add --replace a")
    expect output("check") == "no damage found\n"
  })
}

test "damage anywhere is found by check, and never changes an answer" (in_catalog: Bool, at: u16)
    with scenarios {
  with_store(() => {
    write_file("long", "ᠨᠣᠮ ᠪᠢᠴᠢᠭ\u{180c} ".repeat(100) + "ᠲᠡᠭᠦᠰᠪᠡ")
    change("add long")
    answers = ["find ᠲᠡᠭ", "spellings ᠭ"].map(command => (command, output(command)))
    path = if in_catalog { "db/catalog" } else { "db/segment-1" }
    damage(path, Int(at) * 97)
    for (command, stdout) in answers {
      outcome = run_command("db {command}")
      expect outcome == CommandResult { stdout } or outcome == refusal("\"{path}\" is damaged")
    }

    expect run_command("db check").exit_code == 1
  })
}

test "a segment that lacks a transcription which the catalog lists there is damaged"
    with scenarios {
  foreign_files = each("b", "a", "shorter/a b")
  with_store(() => {
    change("add a b")
    write_file("shorter/a", "ban")
    for command in ["init", "add {foreign_files}"] {
      expect run_command("other {command}") == CommandResult {}
    }

    copy_file("other/segment-1", "db/segment-1")
    for command in ["count ana", "find ana", "show a", "merge"] {
      expect run_command("db {command}") == refusal(`"db/segment-1" is damaged`)
    }

    expect run_command("db check").stdout
      == "\"db/segment-1\" is damaged, which affects:\n  a\n  b\n"
    change("add --replace a b")
    expect output("count ana") == "3\n"
  })
}

test "another store's segment is damaged, even if only its letters or its table differ"
    with scenarios {
  commands = each(["init", "add new/a"], ["init --table table", "add a"])
  with_store(() => {
    change("add a")
    write_file("table", "U+0061")
    for command in commands { expect run_command("other {command}") == CommandResult {} }
    copy_file("other/segment-1", "db/segment-1")
    for command in ["count ana", "find n", "spellings n", "show a", "merge"] {
      expect run_command("db {command}") == refusal(`"db/segment-1" is damaged`)
    }

    expect run_command("db check").stdout == "\"db/segment-1\" is damaged, which affects:\n  a\n"
  })
}

test "a damaged receipt is reported, and stops changes until it's deleted" with scenarios {
  with_store(() => {
    change("add a")
    receipt = receipt_file()
    damage(receipt, 0)
    for command in ["check", "add b"] {
      expect run_command("db {command}")
        == refusal("\"{receipt}\" is damaged; delete it, if the catalog is the latest one")
    }

    expect output("count ana") == "2\n"
    remove_file(receipt)
    change("add b")
  })
}
