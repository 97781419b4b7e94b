import random
import system { FakeDisk }
import tasks

with Fs, Disk, FileInfo, FileControl = FakeDisk.new()

// Makes Monday's backup, with a, and Tuesday's, with d merged in. Goes back to Monday's on the next
// day, and returns Tuesday's.
fn Store.abandon_tuesday(self, is_earlier_build: Bool = false) -> Backup {
  @add_named(["a"])
  if is_earlier_build { @make_receipt_early() }
  monday = back_up()
  @add_named(["d"])
  @merge()
  if is_earlier_build { @make_receipt_early() }
  tuesday = back_up()
  _ = tasks.sleep(24h)
  go_back_to(monday)
  tuesday
}

// Replaces the receipt with the one that an earlier build would have written.
fn Store.make_receipt_early(self) {
  @delete_receipts()
  receipt = receipt_rules.early_receipt(@read_catalog())
  serial = Serial(receipt.next_segment)
  _ = block_file.save(@receipt_path(serial), receipt_id(serial), bytes.encode(receipt))
}

fn Store.delete_receipts(self) {
  for serial in @receipt_serials() { io.remove(@receipt_path(serial)) }
}

test "a whole backup that's copied over the folder doesn't hide the newer segments" {
  store = new_store(segment_bytes: 1)
  store.add_named(["a"])
  backup = back_up()
  later = List.filled_by(10, number => Name("m{number}"))
  store.add_named(later)
  copy_back(backup)
  expect store.newer_names() == later
  expect store.merge() fails :old_catalog
}

test "a newer segment is kept even if the restored catalog had another with its number" {
  store = new_store(segment_bytes: 100)
  store.add_named(["a"])
  first = back_up()
  store.add_named(["b"])
  is_merged = each(false, true)
  if is_merged { store.merge() }
  second = back_up()
  abandoned = io.read("db/catalog")

  go_back_to(first)
  store.add_named(["d"])
  io.save("db/catalog", abandoned)
  expect store.newer_names() == ["d"]
  expect store.remove(Set.of(["b"])) fails :old_catalog

  // The copy itself overwrites that segment, unless the backup's own had been merged away.
  copy_back(second)
  expect store.faults().size == Int(is_merged)
  expect store.newer_names() == if is_merged { ["d"] } else { [] }
}

test "a segment that's restored with its catalog isn't newer, though the one that it replaced was" {
  store = new_store(segment_bytes: 1)
  first = back_up()
  store.add_named(["a"])
  second = back_up()
  go_back_to(first)
  store.add_named(["b", "c"])
  copy_back(second)
  expect store.newer_names() == ["c"]
}

test "a backup that had sealed more segments doesn't hide a newer one" {
  store = new_store(segment_bytes: 100)
  tuesday = store.abandon_tuesday()
  store.add_named(["b"])
  latest = io.read("db/catalog")
  copy_back(tuesday)
  expect store.newer_names() == ["b"]
  expect store.add_named(["e"]) fails :old_catalog

  // Either remedy is enough.
  if each(false, true) {
    io.save("db/catalog", latest)
  } else {
    io.remove("db/segment-2")
    store.add_named(["b"])
  }

  expect store.faults().is_empty()
  store.add_named(["e"])
  expect store.transcription("b") == "b" and store.faults().is_empty()
}

test "a newer segment isn't deleted, even if the clock says that the backup is later" {
  store = new_store(segment_bytes: 1)
  empty = back_up()
  Clock.now.answer_next(Clock.now() + 10_000h)
  store.add_named(["a"])
  misdated = back_up()
  go_back_to(empty)
  store.add_named(["b", "c"])
  sealed = io.read("db/segment-2")
  copy_back(misdated)
  store.add_named(["e"])
  store.merge()
  expect back_up().any(((name, contents)) => name.starts_with("aside-") and contents == sealed)
}

test "changes that follow one another stay in order, though the clock goes back" {
  store = new_store(segment_bytes: 1)
  Clock.now.answer_next(Clock.now() + 10_000h)
  store.add_named(["a"])
  misdated = back_up()
  store.add_named(["b"])
  copy_back(misdated)
  expect store.newer_names() == ["b"]
}

test "an old catalog isn't taken for a later one that lists the same" {
  store = new_store(segment_bytes: 100)
  empty = back_up()
  store.add_named(["a"])
  first = back_up()
  store.add_named(["b"])
  second = back_up()
  go_back_to(empty)
  store.add_named(["a"])
  copy_back(second)
  copy_back(first)
  expect store.newer_names() == ["b"]
}

test "a second working copy hides no segment, even if it was changed later" {
  store = new_store(segment_bytes: 100)
  store.add_named(["b"])
  store.merge()
  _ = tasks.sleep(24h)
  other = new_store(segment_bytes: 100, folder: "other")
  for _ in 0..each(1, 3) { other.add_named(["d"]) }
  copy_back(back_up("other"))
  expect store.newer_names() == ["b"]
}

test "a newer segment that's moved back in is named, though no receipt has its fingerprint" {
  store = new_store(segment_bytes: 100)
  empty = back_up()
  store.add_named(["a"])
  io.rename("db/segment-1", "db/segment-01")
  copy_back(empty)
  store.add_named(["b"])
  copy_back(empty)
  io.rename("db/segment-01", "db/segment-1")
  expect store.newer_names() == ["a", "b"]
}

test "an earlier build's backup hides no segment, even if it overwrites the receipt" {
  store = new_store(segment_bytes: 100)
  tuesday = store.abandon_tuesday(is_earlier_build: true)
  store.add_named(["b"])
  if each(false, true) { store.add_named(["c"]) }
  store.make_receipt_early()
  copy_back(tuesday)
  expect store.newer_names() == ["b"]
  expect store.add_named(["e"]) fails :old_catalog
  io.remove("db/segment-2")
  store.add_named(["b"])
  expect file_names() == ["catalog", "receipt", "segment-3", "segment-4"]
}

test "mending damage needs no help if it's cut short, whichever build wrote the receipt" {
  store = new_store(segment_bytes: 100)
  store.add_named(["c"])
  if each(false, true) { store.make_receipt_early() }
  io.save("db/segment-1", "spoiled")
  _ = store.add_until_power_cut(each(0..=max_operations), seed: 0)
  store.add_named(["c"])
  expect store.faults().is_empty()
}

test "without a receipt, as in an earlier build's store, an unlisted segment is just cleared" {
  store = new_store(segment_bytes: 1)
  empty = back_up()
  store.add_named(["a", "b"])
  store.delete_receipts()
  copy_back(empty)
  expect store.faults().is_empty()
  store.add_named(["c"])
  expect file_names() == ["catalog", "receipt", "segment-1"]
}

type Step = change(Change) | abandon_batch | restore(time: Size) | move_out

fn draw_step(edit rng: random.Rng, catalog_count: Size) -> Step {
  match rng.below(10) {
    0 => :abandon_batch
    1..=2 => :restore(rng.below(catalog_count))
    3..=5 => :move_out
    else => :change(Change.all[rng.below(Change.all.size)])
  }
}

// What really happened to a store. Time is counted in successful changes.
data History {
  catalogs: List<List<u8>>,
  catalog_time: Size = 0,
  sealed_at: Map<SegmentId, Size> = Map(),
}

fn History.record(edit self, store: Store) {
  @catalog_time = @catalogs.size
  @catalogs.push(io.read("db/catalog"))

  // A catalog that was restored may list segments that are gone.
  present = store.read_catalog().segments().keys().filter(id => Fs.files.has("db/segment-{id}"))
  @sealed_at.retain((id, _) => present.has(id))
  for id in present { _ = @sealed_at.get_or_insert(id, @catalog_time) }
}

fn History.newer(self) -> List<SegmentId> {
  @sealed_at.keys().filter(id => @sealed_at[id] > @catalog_time).sorted()
}

test "whichever catalog is restored, just the newer segments are reported and stop changes" (
  seed: u64,
) {
  store = new_store(segment_bytes: 2)
  var history = History { catalogs: [io.read("db/catalog")] }
  var rng = random.new(seed)
  for _ in 0..40 {
    step = draw_step(edit rng, history.catalogs.size)
    files = copy Fs.files
    match step {
      :change(change) => {
        // An old catalog may also need a segment that has since been deleted.
        can_succeed = change is not :merge | :set_table or store.faults().is_empty()
        is_made = is_successful(() => store.make(change))
        expect is_made == (history.newer().is_empty() and can_succeed)
        if is_made { history.record(store) }
      }
      :abandon_batch => expect not is_successful(() => store.abandon_batch())
      :restore(time) => {
        history.catalog_time = time
        io.save("db/catalog", history.catalogs[time])
      }
      :move_out => if history.newer().first() is some(id) {
        io.remove(store.segment_path(id))
        _ = history.sealed_at.swap_remove(id)
      }
    }

    if step is :change(_) | :abandon_batch and not history.newer().is_empty() {
      expect Fs.files == files
    }

    expect store.newer_faults().map(fault => (fault.segment, fault.problem))
      == history.newer().map(id => (id, "\"db/segment-{id}\" is newer than the catalog"))
  }
}

// When each file in a folder took effect, by its name. It's 0 for what an unfinished change left.
type Times = Map<Text, Size>

// Removes a manuscript, or adds a few with texts that no other change has. It may be cut short.
fn Store.change_at(self, time: Size, edit times: Times, edit rng: random.Rng) -> Bool {
  earlier = Map.of_pairs(back_up())
  is_cut_short = rng.below(3) == 0
  if is_cut_short { Disk.power_loss_after = rng.below(max_operations) }
  texts = Map.of_pairs(List.filled_by(rng.below(4), _ => (Name("m{rng.below(3)}"), "{time}")))
  is_made = is_successful(() => {
    if texts.is_empty() { @make(:remove_one) } else { @add(texts, true, text => text) }
  })

  Disk.restart(rng.below(10))
  took_effect = io.read("db/catalog") != earlier["catalog"]
  for (name, contents) in back_up() {
    if earlier.get(name) != contents {
      times[name] = if took_effect { time } else { 0 }
    }
  }

  is_made or is_cut_short
}

test "however backups are copied, each newer segment is reported, and no change leaves one" (
  seed: u64,
) {
  set_time_limit(120s)
  store = new_store(segment_bytes: 1)
  var times = Times(), backups = List<(Backup, Times)>()
  times["catalog"] = 0
  var rng = random.new(seed)
  for time in 1..30 {
    _ = tasks.sleep(1s)
    backups.push((back_up(), times))
    (backup, its_times) = backups[rng.below(backups.size)]
    match rng.below(6) {
      0 => {
        go_back_to(backup)
        times = its_times
      }
      1..=2 => {
        is_whole = rng.below(4) > 0
        copied = backup.filter(((name, _)) => is_whole or name == "catalog")
        copy_back(copied)
        for (name, _) in copied { times[name] = its_times[name] }
      }
      else => {
        for fault in store.newer_faults() { io.remove("db/segment-{fault.segment}") }
        expect store.change_at(time, edit times, edit rng)
        expect store.newer_faults() == []
      }
    }

    files = back_up()
    reported = store.newer_faults().map(fault => "segment-{fault.segment}")
    for (name, _) in files {
      if name.starts_with("segment-") and times[name] > times["catalog"] {
        expect reported.has(name)
      }
    }

    if not reported.is_empty() {
      expect store.add_named(["e"]) fails :old_catalog
      expect back_up() == files
    }
  }
}
