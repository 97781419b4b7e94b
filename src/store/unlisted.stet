// Decides the fate of a segment that's in the folder, but isn't one that the catalog lists. The
// receipts tell three kinds apart:
// - A newer one was sealed by a successful change after the catalog's own, so an old catalog has
//   been restored. It's kept, and every change is refused while it's there.
// - An abandoned one was sealed by a successful change before the catalog's own, but the store went
//   back to a backup in between. The next change sets it aside.
// - Any other is unused. Its transcriptions were replaced or removed, or the change that sealed it
//   didn't take effect. A change deletes these once it has taken effect.
part of store

fn Store.newer_segments(self, catalog: Catalog, receipts: Receipts) -> List<SegmentId> {
  later = without_earlier(receipts, catalog)
  @segment_ids().filter(id => @is_unknown(catalog, later, id))
}

fn Store.abandoned_segments(self, catalog: Catalog, receipts: Receipts) -> List<SegmentId> {
  later = without_earlier(receipts, catalog)
  @segment_ids()
    .filter(id => @is_unknown(catalog, receipts, id) and not @is_unknown(catalog, later, id))
}

// A catalog is only committed once the folder has neither of the other kinds.
fn Store.unused_segments(self, committed: Catalog) -> List<SegmentId> {
  in_use = committed.segments()
  @segment_ids().filter(id => not in_use.has(id))
}

// Only the clock says that an abandoned segment isn't newer, and that's no ground to delete it.
fn Store.set_aside(self, id: SegmentId, serial: Serial) {
  kept = @aside_path(serial, id)
  io.rename(@segment_path(id), kept)
  Log.line("concordance: a segment that the catalog doesn't know is now {kept.display()}")
}

// Leaves out the changes that came before the one that wrote this catalog, at the same path. Either
// it built on them, or the archivist had abandoned them by going back to a backup. A change at
// another path may be a second working copy's, which nobody has abandoned.
fn without_earlier(receipts: Receipts, catalog: Catalog) -> Receipts {
  serial = catalog.serial else return receipts
  folder = receipts.get(serial)?.folder() else return receipts
  receipts.filter((other, receipt) => other >= serial or receipt.folder() != folder)
}

// These receipts tell of the segment, and the catalog doesn't.
fn Store.is_unknown(self, catalog: Catalog, receipts: Receipts, id: SegmentId) -> Bool {
  if receipts.any((_, receipt) => receipt.is_ahead_of(catalog, id)) {
    not @belongs_to(catalog, id)
  } else {
    @may_have_lost_its_receipt(catalog, receipts, id)
  }
}

// An earlier build named its receipt after the next segment, so one that came with a backup may
// have overwritten the receipt for any lower number. The file then has to speak for itself.
fn Store.may_have_lost_its_receipt(
  self,
  catalog: Catalog,
  receipts: Receipts,
  id: SegmentId,
) -> Bool {
  receipts.any((_, receipt) => receipt.is_from_earlier_build() and id < receipt.next_segment)
    and not catalog.listings.any((_, listing) => listing.segment == id)
    and not @belongs_to(catalog, id)
    and @open_unknown(receipts, id) is not none
}

// A catalog's own segment may have been restored with it, in place of the one on a receipt.
fn Store.belongs_to(self, catalog: Catalog, id: SegmentId) -> Bool {
  id < catalog.next_segment and @try_reading(id, () => @open_segment(catalog, id)) is :sound(_)
}

// Opens a segment that the catalog has no fingerprint for, unless it's damaged.
fn Store.open_unknown(self, receipts: Receipts, id: SegmentId) -> Segment? {
  path = @segment_path(id)
  for fingerprint in receipts.filter_map((_, receipt) => receipt.fingerprints.get(id)) {
    reading = @try_reading(id, () => segment.open(io.open(path), id, fingerprint))
    if take reading is :sound(opened) { return opened }
  }

  reading = @try_reading(
    id,
    () => segment.open(io.open(path), id, block_file.open_unrecorded(path, id).fingerprint),
  )
  if take reading is :sound(opened) { opened } else { none }
}
