import file_details
import system { FakeDisk }

with Fs, Disk, FileInfo, FileControl = FakeDisk.new()

type Condition = intact | forbidden | lost | spoiled | folder | pipe

// Adds a segment in each of these conditions, and returns the manuscripts in the damaged ones.
fn Store.add_in_conditions(self, conditions: [Condition]) -> List<Name> {
  var affected = List<Name>()
  for index, condition in conditions {
    @add_named(["m{index}"])
    path = @segment_path(index + 1)
    if condition is :lost | :folder | :pipe { io.remove(path) }
    match condition {
      :intact | :lost => {}
      :forbidden => Fs.denied.push("db/segment-{index + 1}")
      :spoiled => io.save(path, "spoiled")
      :folder => io.make_folders(path)
      :pipe => file_details.make_pipe(path, 0o600)
    }

    if condition is not :intact | :forbidden { affected.push("m{index}") }
  }

  affected
}

test "a segment that this user may not read isn't a fault in the store" {
  store = new_store(segment_bytes: 100)
  store.add_named(["a"])
  Fs.denied = ["db/segment-1"]
  expect store.faults() fails io.Error { reason: :denied, .. }
}

test "a read that fails once doesn't make a sound segment a fault" {
  store = new_store(segment_bytes: 100)
  store.add_named(["a"])
  Fs.failing_calls = [each(0..40)]
  expect (store.faults() catch io.Error(_) { [] }) == []
}

test "only a segment that's lost, spoiled or not a file is a fault" (conditions: [Condition; 3]) {
  store = new_store(segment_bytes: 100)
  affected = store.add_in_conditions(conditions)
  if conditions.has(:forbidden) {
    expect store.faults() fails io.Error { reason: :denied, .. }
  } else {
    expect store.faults().flat_map(fault => fault.manuscripts) == affected
  }
}

test "whichever call fails, check either fails too or reports just what it would have" (
  conditions: [Condition; 2],
  is_copied_over: Bool,
) {
  store = new_store(segment_bytes: 100)
  empty = back_up()
  store.add_named(["a"])
  backup = back_up()
  go_back_to(empty)
  _ = store.add_in_conditions([Condition.intact] + conditions)
  Fs.denied = []
  if is_copied_over { copy_back(backup) }

  right = store.faults()
  var calls = 0
  while Fs.failing_calls.is_empty() {
    Fs.failing_calls = [calls]
    expect (store.faults() catch io.Error(_) { right }) == right
    calls += 1
  }
}
