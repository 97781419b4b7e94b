// The store's folder, and the ways to name it.
import file_details
import server/scenarios { CommandResult, remove_file, run_command, write_file }
import ../main { change, changes, output, reads, refusal, with_store }

test "only init makes a store, and only in an empty folder" with scenarios {
  with_store(() => {
    expect run_command("db init") == refusal(`"db" isn't empty`)
    expect run_command("new init") == refusal(`"new" isn't empty`)
    expect run_command("new add a") == refusal("there's no store in new; init makes one")
    expect run_command("lost add a") == refusal("there's no store in lost; init makes one")
    expect run_command("lost list") == refusal("there's no store in lost; init makes one")
  })
}

test "a store's path may end in /." with scenarios {
  with_store(() => {
    write_file(
      "t",
      "U+E0100..U+E01EF\nU+180B..U+180F\nU+0300..U+036F\nU+180C\nU+0301..U+0302\nU+200D\n",
    )
    write_file("u", "U+200C\nU+180D\nU+02FF\n")
    write_file("a", "ᠨᠣ\u{36F}ᠮ ᠨᠣ\u{370}ᠮ ᠨᠣ\u{E01EF}ᠮ ᠨᠣ\u{180A}ᠮ ᠨᠣ\u{180D}ᠮ ᠨᠣ\u{200C}ᠮ")
    write_file("b", "ᠨᠣ\u{180D}ᠮ ᠨᠣ\u{2FF}ᠮ")
    for command in ["s/. init --table t", "s/. add a b"] {
      expect run_command(command) == CommandResult {}
    }

    expect run_command("s spellings ᠨᠣᠮ").stdout
      == "2\t2\tᠨᠣ\u{180D}ᠮ\tU+1828 U+1823 U+180D U+182E\n"
        + "1\t1\tᠨᠣ\u{36F}ᠮ\tU+1828 U+1823 U+036F U+182E\n"
        + "1\t1\tᠨᠣ\u{E01EF}ᠮ\tU+1828 U+1823 U+E01EF U+182E\n"
    for command in ["./s/./. remove b", "s/. merge", "s/. set-table u"] {
      expect run_command(command) == CommandResult {}
    }

    expect run_command("s count ᠨᠣᠮ") == CommandResult { stdout: "2\n" }
    expect run_command("s/. check") == CommandResult { stdout: "no damage found\n" }
  })
}

// Ways to write the path of db, given that `link` leads there.
fn each_path_to_db() -> Text {
  each("db", "./db", "new/../db", "link") + each("", "/", "/.", "/./", "//.", "/./.")
}

test "every command answers alike, however the store's path is spelled" with scenarios {
  path = each_path_to_db()
  with_store(() => {
    file_details.make_symlink("db", "link")
    remove_file("db/catalog")
    write_file("table", "U+0062")
    for line in ["db init", "db add a b", "db list", "db show-table"] + reads + changes + reads {
      command = line.trim_prefix("db ")
      expect run_command("{path} {command}") == run_command("plain {command}")
    }
  })
}

test "writers take turns, however they spell the store's path" with scenarios {
  path = each_path_to_db()
  with_store(() => {
    file_details.make_symlink("db", "link")
    change("add a")
    scenarios.set_disk_fault(:stalled("b"))
    first = scenarios.start_command("db add b")
    expect first.wait_for_exit(1s) is none
    second = scenarios.start_command("{path} remove a")
    expect second.wait_for_exit(1s) is none
    scenarios.set_disk_fault(:ok)
    expect first.wait_for_exit(1s) == 0 and second.wait_for_exit(1s) == 0
    expect output("list") == "b\t10\t2\n"
  })
}
