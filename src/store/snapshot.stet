// Opens segments to be read. A reader keeps to one state of the store, without taking the lock.
part of store

// The files of one catalog's segments. They're open, so they outlast a change that deletes them.
pub type SegmentFiles { store: Store, files: Map<SegmentId, io.File> }

// Opens the files of one state of the store, or just the one that has the manuscript `only`.
// Readers take no lock, so a change may delete a file first. Only this short step is then repeated.
pub fn Store.snapshot(self, only: Name? = none) -> (Catalog, SegmentFiles) {
  claim if succeeds {
    last Store.read_catalog returned catalog and identical(catalog, result.0)
  }

  loop {
    catalog = @read_catalog()
    ids = catalog.segments()
      .keys()
      .filter(id => only.map(name => catalog.is_current(name, id)) else true)
    files = @open_files(ids) catch e {
      if e.reason is :missing and @read_catalog() != catalog { continue }
      fail e
    }

    return (catalog, SegmentFiles { store: self, files })
  }
}

// The newest go first, since a change is likeliest to delete those. If the system's limit on open
// files is reached, the older ones are left until they're needed.
fn Store.open_files(self, ids: [SegmentId]) -> Map<SegmentId, io.File> {
  newest_first = ids.sorted().reversed()
  var files = Map<SegmentId, io.File>()
  for open_count, id in newest_first {
    files[id] = io.open(@segment_path(id)) catch io.Error { reason: :too_many, .. } {
      // No handle is left for opening the others later, so the older half are closed again.
      files.retain((kept, _) => kept > newest_first[open_count / 2])
      break
    }
  }

  files
}

// Each segment can be taken once.
pub fn SegmentFiles.take_segment(edit self, catalog: Catalog, id: SegmentId) -> Segment {
  file = @files.swap_remove(id) else return @store.open_segment(catalog, id)
  read_segment(file, catalog, id)
}

fn Store.open_segment(self, catalog: Catalog, id: SegmentId) -> Segment {
  read_segment(io.open(@segment_path(id)), catalog, id)
}

// If a segment lacked a transcription that the catalog lists there, a search would miss that
// without noticing. The checksums rule that out, except in a segment that has no fingerprint.
fn read_segment(take file: io.File, catalog: Catalog, id: SegmentId) -> Segment {
  opened = segment.open(file, id, catalog.fingerprint(id))
  for name, listing in catalog.listings {
    if listing.segment == id { opened.verify_entry(name, listing.size) }
  }

  opened
}
