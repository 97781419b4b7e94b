// The helpers that the tests in store/ share.
import system { FakeDisk }

with Fs, Disk, FileInfo, FileControl = FakeDisk.new()

fn new_store(segment_bytes: Size, folder: Path = "db") -> Store {
  store = Store { folder, segment_bytes }
  store.create(char_table.standard())
  store
}

// Each manuscript's text is its name.
fn Store.add_named(self, names: [Name]) {
  @add(Map.of(names, name => (name, name)), true, name => name)
}

// Each manuscript's segment, in order of name.
fn Store.placement(self) -> List<SegmentId> {
  @read_catalog().listings
    .entry_list()
    .sorted_by(entry => entry.key)
    .map(entry => entry.value.segment)
}

// The store's files, without the receipts' serial numbers.
fn file_names() -> List<Text> {
  io.list_names("db").map(name => if name.starts_with("receipt-") { "receipt" } else { name })
}

type Change = add_a | add_b | add_all | remove_one | merge | set_table

fn Store.make(self, change: Change) {
  match change {
    :add_a => @add_named(["a"])
    :add_b => @add_named(["b"])
    :add_all => @add_named(["a", "b", "c"])
    :remove_one => @remove(Set.of(@read_catalog().listings.keys().first_items(1)))
    :merge => @merge()
    :set_table => @set_table(char_table.parse("U+0061"))
  }
}

data Unreadable {}

// Seals a few segments, and fails before they're listed.
fn Store.abandon_batch(self) {
  names: List<Name> = ["ww", "xx", "yy", "zz"]
  @add(Map.of(names, name => (name, name)), true, name => {
    if name == "zz" { fail Unreadable {} }
    name
  })
}

fn is_successful<E>(action: fn() fails E) -> Bool {
  action() catch _ { return false }
  true
}

// Adds b and c, with a power cut after this many writes and syncs. Returns whether they're listed.
fn Store.add_until_power_cut(self, operations: Size, seed: Int) -> Bool {
  Disk.power_loss_after = operations
  _ = is_successful(() => @add_named(["b", "c"]))
  Disk.restart(seed)
  @read_catalog().listings.has("b")
}

// More writes and syncs than that addition makes.
const max_operations = 45

type Backup = List<(Text, List<u8>)>

fn back_up(folder: Path = "db") -> Backup {
  io.list_names(folder).map(name => (name, io.read("{folder}/{name}")))
}

fn copy_back(backup: Backup) {
  io.make_folders("db")
  for (name, contents) in backup { io.save("db/{name}", contents) }
}

fn go_back_to(backup: Backup) {
  io.remove_tree("db")
  copy_back(backup)
}

fn Store.newer_faults(self) -> List<Fault> { @faults().filter(fault => fault.is_newer) }

fn Store.newer_names(self) -> List<Name> { @newer_faults().flat_map(fault => fault.manuscripts) }
