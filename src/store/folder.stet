// The files in a store's folder:
// - `catalog` says which segment has each manuscript's current transcription.
// - `segment-ID` is a sealed batch.
// - `receipt-SERIAL` says which segments had been sealed when that change took effect.
// - `pending-SERIAL` is a catalog that hasn't taken effect. It cancels that change's receipt.
// - `aside-SERIAL-segment-ID` is a segment that the change set aside. Nothing reads it again.
part of store

// The catalog's id as a block file, which no segment has.
const catalog_id = 0

// A receipt's id as a block file, which no other file has.
fn receipt_id(serial: Serial) -> Int { -serial }

fn Store.catalog_path(self) -> Path { "{@folder}/catalog" }

fn Store.segment_path(self, id: SegmentId) -> Path { "{@folder}/segment-{id}" }

fn Store.receipt_path(self, serial: Serial) -> Path { "{@folder}/receipt-{serial}" }

fn Store.pending_path(self, serial: Serial) -> Path { "{@folder}/pending-{serial}" }

fn Store.aside_path(self, serial: Serial, id: SegmentId) -> Path {
  "{@folder}/aside-{serial}-segment-{id}"
}

fn Store.segment_ids(self) -> List<SegmentId> {
  @numbers_after("segment-").map(number => SegmentId(number))
}

fn Store.receipt_serials(self) -> List<Serial> {
  @numbers_after("receipt-").map(number => Serial(number))
}

fn Store.pending_serials(self) -> List<Serial> {
  @numbers_after("pending-").map(number => Serial(number))
}

// The numbers of the files whose names are this prefix and a positive number, in order.
fn Store.numbers_after(self, prefix: Str) -> List<Int> {
  io.list_names(@folder).filter_map(name => number_after(prefix, name)).sorted()
}

fn number_after(prefix: Str, file_name: Str) -> Int? {
  digits = try file_name.strip_prefix(prefix)
  if digits.starts_with("0") { return none }
  digits.parse_digits(10)
}

// A store can be changed even if its full path is too long, or this user may not follow it.
fn Store.full_path(self) -> Text? {
  io.real_path(@folder) catch io.Error { reason: :denied | :invalid, .. } { return none }
}

// Writers take turns.
fn Store.lock(self) -> io.Lock {
  io.Folder.open_to_edit(@folder).lock() catch io.Error { reason: :missing, .. } {
    fail Refusal.not_a_store(@folder.display())
  }
}

pub fn Store.read_catalog(self) -> Catalog {
  path = @catalog_path()
  file = block_file.open_unrecorded(path, catalog_id) catch io.Error { reason: :missing, .. } {
    fail Refusal.not_a_store(@folder.display())
  }

  bytes.try_decode<Catalog>(file.read_all()) else fail file.damaged()
}

// Reads all the receipts that count. Each backup that's copied over the folder brings its own.
fn Store.read_receipts(self) -> Receipts {
  canceled = @pending_serials()
  serials = @receipt_serials().filter(serial => not canceled.has(serial))
  Map.of(serials, serial => (serial, @read_receipt(serial)))
}

fn Store.read_receipt(self, serial: Serial) -> Receipt {
  {
    file = block_file.open_unrecorded(@receipt_path(serial), receipt_id(serial))
    bytes.try_decode<Receipt>(file.read_all()) else fail file.damaged()
  } catch block_file.Damaged(damaged) {
    fail Refusal.damaged_receipt(damaged.file)
  }
}
