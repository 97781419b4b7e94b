import file_details
import random
import system { FakeDisk }

with Fs, Disk, FileInfo, FileControl = FakeDisk.new()

test "a change deletes the segments that nothing uses, and no other file" {
  store = new_store(segment_bytes: 100)
  store.add_named(["a"])
  store.add_named(["b", "c"])
  io.save("db/segment-9", "left by a crash")
  io.save("db/segment-1.bak", "the archivist's")
  store.remove(Set.of(["a", "b"]))
  expect file_names() == ["catalog", "receipt", "segment-1.bak", "segment-2"]
}

test "a change keeps the catalog's permissions" {
  store = new_store(segment_bytes: 100)
  file_details.chmod("db/catalog", 0o440)
  expect store.add_named(["a"]) fails io.Error { reason: :denied, .. }
  file_details.chmod("db/catalog", 0o660)
  store.add_named(["a"])
  expect file_details.metadata("db/catalog", follow: true)?.mode == 0o660
}

test "a batch that fails after it has sealed a segment leaves nothing for a later one to find" {
  store = new_store(segment_bytes: 2)
  store.add_named(["aa"])
  expect store.abandon_batch() fails Unreadable {}
  expect file_names() == ["catalog", "receipt", "segment-1", "segment-2", "segment-3"]
  expect store.placement() == [1]

  store.add_named(["zz"])
  expect file_names() == ["catalog", "receipt", "segment-1", "segment-2"]
  expect store.placement() == [1, 2] and store.transcription("zz") == "zz"
}

test "a change's segments are protected from the very moment that it takes effect" {
  store = new_store(segment_bytes: 1)
  store.add_named(["a"])
  earlier = io.read("db/catalog")
  operations = each(0..=max_operations)
  took_effect = store.add_until_power_cut(operations, seed: each(0..4))
  expect took_effect or operations < max_operations
  expect store.faults().is_empty()

  io.save("db/catalog", earlier)
  expect store.newer_names() == if took_effect { ["b", "c"] } else { [] }
  expect is_successful(() => store.add_named(["d"])) == not took_effect
  if not took_effect {
    expect file_names() == ["catalog", "receipt", "segment-1", "segment-2"]
  }
}

test "however many changes in a row are cut short, the store takes the next one" (seed: u64) {
  store = new_store(segment_bytes: 1)
  var rng = random.new(seed)
  for _ in 0..30 {
    Disk.power_loss_after = rng.below(max_operations)
    _ = is_successful(() => store.make(Change.all[rng.below(Change.all.size)]))
    Disk.restart(rng.below(10))
    expect store.faults().is_empty()
  }

  store.make(:add_all)
  expect io.list_names("db").map(name => Text(name.cut('-').0))
    == ["catalog", "receipt", "segment", "segment", "segment"]
}

test "a change that was cut short needs no help, even if the clock has stopped" {
  store = new_store(segment_bytes: 1)
  stopped = Clock.now()
  for _ in 0..2 { Clock.now.answer_next(stopped) }
  _ = store.add_until_power_cut(each(0..=max_operations), seed: 0)
  store.add_named(["b", "c"])
  expect store.faults().is_empty()
}
