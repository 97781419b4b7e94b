// Finds what `check` reports, and tells a damaged segment from one that just couldn't be read.
part of store

// A segment that can't be read in full or is newer than the catalog, and the manuscripts at stake.
pub data Fault {
  segment: SegmentId,
  problem: Text,
  manuscripts: List<Name>,
  is_newer: Bool = false,
}

// What came of reading a segment.
type Reading<T> = sound(T) | damaged(problem: Text)

// Reads every segment in the catalog from start to end, and then looks for newer ones.
pub fn Store.faults(self) -> List<Fault> {
  _lock = @lock()  // Otherwise a segment that a change deletes meanwhile would seem lost.
  catalog = @read_catalog()
  var faults = List<Fault>()
  for id in catalog.segments().keys().sorted() {
    if @try_reading(id, () => @open_segment(catalog, id).verify()) is :damaged(problem) {
      faults.push(Fault { segment: id, problem, manuscripts: catalog.names_in(id) })
    }
  }

  receipts = @read_receipts()
  for id in @newer_segments(catalog, receipts) {
    problem: LogLine = "{@segment_path(id).display()} is newer than the catalog"
    manuscripts = @open_unknown(receipts, id).map(newer => newer.names()) else []
    faults.push(Fault { segment: id, problem: "{problem}", manuscripts, is_newer: true })
  }

  faults
}

// Any failure that doesn't show the segment to be damaged is passed on.
fn Store.try_reading<T>(
  self,
  id: SegmentId,
  attempt: fn() -> T fails block_file.Damaged | io.Error,
) -> Reading<T> {
  found = attempt() catch e {
    if e is io.Error(failure) and not @is_loss(id, failure) { fail failure }
    return :damaged("{e}")
  }

  :sound(found)
}

// The segment is missing, or isn't a file. Any other failure, even a disk's, may pass, and says
// nothing against its bytes. The reason alone won't do, as a pipe gives just `invalid`.
fn Store.is_loss(self, id: SegmentId, failure: io.Error) -> Bool {
  failure.reason is :missing | :is_folder | :not_file | :invalid
    and io.stat(@segment_path(id))?.kind != :file
}
