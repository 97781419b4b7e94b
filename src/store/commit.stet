// Makes a change take effect in one atomic step, and then deletes the files that it leaves unused.
part of store

fn Store.commit(self, catalog: Catalog) {
  proved require catalog.serial is not none

  // A segment is only deleted once a catalog that doesn't need it has been saved.
  claim before Store.delete_segment(_, id) {
    Store.save(_, catalog) returned _
      and every _, listing in catalog.listings { listing.segment != id }
  }

  @save(catalog)

  // The change has been made by now, so it mustn't be reported as a failure.
  @delete_unused(catalog) catch e {
    Log.line("concordance: the change is saved, but unused files remain until the next one: {e}")
  }
}

// The rename both replaces the catalog and makes the receipt count. So no interruption can leave
// a change that took effect without a receipt, or a receipt for a change that didn't.
fn Store.save(self, catalog: Catalog) {
  proved require catalog.serial is not none
  claim if succeeds { io.rename(durable: true) returned _ }
  claim before io.rename(from, _, _) {
    block_file.save(path: from, id: catalog_id) returned _
      and catalog.serial is some(serial)
      and block_file.save(id: receipt_id(serial)) returned _
  }

  serial = catalog.serial else never
  pending = @pending_path(serial)
  if io.exists(pending) { @delete_pending(serial) }
  _ = io.create_new(pending, replacing: @catalog_path())  // The catalog keeps its permissions.
  _ = block_file.save(pending, catalog_id, bytes.encode(catalog))
  receipt = Receipt(catalog, @full_path())
  _ = block_file.save(@receipt_path(serial), receipt_id(serial), bytes.encode(receipt))
  io.rename(pending, @catalog_path())
}

// This also clears away whatever an interrupted change left behind.
fn Store.delete_unused(self, catalog: Catalog) {
  for id in @unused_segments(catalog) { @delete_segment(id) }
  for serial in @pending_serials() { @delete_pending(serial) }
  for serial in @receipt_serials() {
    if serial != catalog.serial { io.remove(@receipt_path(serial), durable: false) }
  }

  _ = file_changes.remove_temps(@folder)
}

fn Store.delete_segment(self, id: SegmentId) { io.remove(@segment_path(id)) }

// The receipt has to go first, as it would count once the pending catalog was gone.
fn Store.delete_pending(self, serial: Serial) {
  io.remove(@receipt_path(serial))
  io.remove(@pending_path(serial))
}
