// Each change is all or nothing, whatever fails and whatever else is running.
import server/scenarios { check_all_or_nothing, check_concurrent, write_file }
import ../main { change, changes, output, reads, receipt_file, with_small_segments, with_store }

// Runs a test on a store that has two segments.
fn with_segments(scene: fn()) {
  with_store(() => {
    change("add a")
    change("add b")
    write_file("table", "U+0062")
    scene()
  })
}

// Runs a test on a store that has seven small segments, so that adding "last" sets off a merge.
fn with_a_merge_due(scene: fn()) {
  with_store(() => {
    for number in 1..=7 {
      write_file("leaf-{number}", "banana{number % 3}")
      change("add leaf-{number}")
    }

    write_file("last", "cabana")
    scene()
  })
}

const splitting_changes: List<Text> = ["add --replace new/a c d", "merge", "set-table table"]

const whole_store: List<Text> = ["db list", "db find an", "db check"]

// A fault may leave an old segment or receipt behind until the next change. While it's in use,
// `check` reads it.
fn old_files(segment_count: Size = 2) -> List<Text> {
  List.filled_by(segment_count, index => "db/segment-{index + 1}") + [receipt_file()]
}

// The segment that each manuscript is in.
fn placement() -> List<Text> {
  output("list").lines().map(line => line.cut_last('\t').1 else panic("a line has three fields"))
}

test "whatever fails during a change, it's made whole or not at all" with scenarios {
  set_time_limit(120s)
  command = each(changes)
  with_segments(() => check_all_or_nothing(command, reads: reads, ignored_files: old_files()))
}

test "whatever fails during init, it can be run again" with scenarios {
  with_store(() => check_all_or_nothing("other init", reads: ["other show-table"]))
}

test "two changes at once act as if one ran after the other" with scenarios {
  set_time_limit(120s)
  (first, second) = (each(changes), each(changes))
  with_segments(() => check_concurrent(first, second, reads: reads))
}

test "a reader sees the store as it was before a change or after it" with scenarios {
  (reader, writer) = (each(reads), each(changes))
  (first, second) = each((reader, writer), (writer, reader))
  with_segments(() => check_concurrent(first, second, reads: ["db list"]))
}

test "a search that's held up holds up no change, and keeps to the state that it began with"
    with scenarios {
  command = each("count an", "find an", "spellings an", "count bandana --word")
  with_segments(() => {
    answer = output(command)
    scenarios.set_disk_fault(:stalled("db/segment-1"))
    reader = scenarios.start_command("db {command}")
    expect reader.wait_for_exit(1s) is none
    change("remove b")
    scenarios.set_disk_fault(:ok)
    expect reader.wait_for_exit(1s) == 0 and reader.stdout() == answer
  })
}

test "the eighth small batch is merged with the other seven" with scenarios {
  with_a_merge_due(() => {
    change("add last")
    expect placement() == ["9"; 8]
    expect output("count an") == "15\n"
  })
}

test "whatever fails, an addition and the merge that it sets off are made together or not at all"
    with scenarios {
  set_time_limit(120s)
  with_a_merge_due(
    () => check_all_or_nothing("db add last", reads: whole_store, ignored_files: old_files(8))
  )
}

test "the merge that an addition sets off disturbs no other command" with scenarios {
  set_time_limit(120s)
  other = each("db find an", "db remove leaf-3")
  (first, second) = each(("db add last", other), (other, "db add last"))
  with_a_merge_due(() => check_concurrent(first, second, reads: whole_store))
}

test "one change can seal several segments" with scenarios {
  command = each(splitting_changes)
  with_small_segments(() => {
    change(command)
    expect placement() == if command.starts_with("add") { ["3", "2", "4", "5"] } else { ["3", "4"] }
  })
}

test "whatever fails, a change that seals several segments is made whole or not at all"
    with scenarios {
  set_time_limit(120s)
  command = each(splitting_changes)
  with_small_segments(
    () => check_all_or_nothing(
      "db {command}",
      reads: whole_store + ["db show-table"],
      ignored_files: old_files(),
    )
  )
}
