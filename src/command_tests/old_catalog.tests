// What the commands do once an old catalog has been restored.
import server/scenarios { CommandResult, remove_file, run_command, write_file }
import ../main { change, copy_file, damage, output, refusal, with_store }

// Runs a test on a store that was given a, b and c, and then the catalog that has only a. The one
// that has all three is in the file "latest".
fn with_old_catalog(scene: fn()) {
  with_store(() => {
    for (name, text) in [("a", "ᠨᠣᠮ"), ("b", "ᠨᠣᠮ ᠨᠣᠮ"), ("c", "ᠨᠣᠮ ᠤᠨ"), ("d", "ᠤᠨ")] {
      write_file(name, text)
    }

    change("add a")
    copy_file("db/catalog", "earlier")
    change("add b")
    change("add c")
    copy_file("db/catalog", "latest")
    copy_file("earlier", "db/catalog")
    scene()
  })
}

fn newer_line(id: Int) -> Text {
  "\"db/segment-{id}\" is newer than the catalog, which affects:\n"
}

fn old_catalog_report(stdout: Str) -> CommandResult {
  advice = "restore the latest catalog, or else move the newer files out of the folder and add "
    + "their manuscripts again"
  CommandResult { ..refusal(advice), stdout }
}

test "nothing is lost while an old catalog is in place" with scenarios {
  with_old_catalog(() => {
    outcome = run_command("db add d")
    copy_file("latest", "db/catalog")
    expect output("count ᠨᠣᠮ") == "4\n"
    expect outcome.exit_code == 1
    expect output("check") == "no damage found\n"
    change("add d")
  })
}

test "with an old catalog, check names the newer manuscripts, and only changes are refused"
    with scenarios {
  with_old_catalog(() => {
    write_file("table", "U+0062")
    for command in [
      "add d", "add --replace a", "remove a", "remove b", "merge", "set-table table",
    ] {
      expect run_command("db {command}")
        == refusal("the store has a segment that's newer than its catalog; run check")
    }

    expect run_command("db check") == old_catalog_report("{newer_line(2)}  b\n{newer_line(3)}  c\n")
    expect output("list") == "a\t9\t1\n"
    expect output("count ᠨᠣᠮ") == "1\n"
  })
}

test "once the newer segments are moved out, their manuscripts can be added again" with scenarios {
  with_old_catalog(() => {
    remove_file("db/segment-2")
    expect run_command("db add b").exit_code == 1
    remove_file("db/segment-3")
    expect output("check") == "no damage found\n"
    change("add b c")
    expect output("count ᠨᠣᠮ") == "4\n"
  })
}

test "check reports damage first, and lists no names that it can't read" with scenarios {
  with_old_catalog(() => {
    damage("db/segment-1", 0)
    write_file("db/segment-2", "spoiled")
    expect run_command("db check") == old_catalog_report(
      "\"db/segment-1\" is damaged, which affects:\n  a\n{newer_line(2)}{newer_line(3)}  c\n"
    )
  })
}
