// A store is a folder that holds a catalog, its segments and receipts. A change leaves just its own
// receipt, but each backup that's copied over the folder brings another.
//
// A change seals any new segments first, and then commits by replacing the catalog in one atomic
// step. So whenever it's interrupted, the store is either as it was or fully changed.
//
// The folder may also hold segments that the catalog doesn't list, which are newer, abandoned or
// unused. store/unlisted.stet says what becomes of each kind.
part store/folder, store/snapshot, store/sealing, store/commit, store/unlisted, store/faults

import bytes
import file_changes
import file_trees
import io
import ./block_file
import ./catalog as catalogs { Catalog, SegmentId, Serial }
import ./char_table { CharTable }
import ./manuscript { Manuscript, Name }
import ./merge_policy
import ./receipt as receipt_rules { Receipt, Receipts }
import ./segment { Segment }

// Sealing takes several times a segment's text in memory, so a larger batch becomes several
// segments. A manuscript is never split.
pub const default_segment_bytes = 128 << 20

pub data Store { folder: Path, segment_bytes: Size = default_segment_bytes }

pub type Refusal =
  | not_a_store(Text)
  | not_empty(Text)
  | already_stored(Name)
  | not_stored(Name)
  | old_catalog
  | damaged_receipt(Text)

Refusal is Shown {
  fn text(self) -> LogLine {
    match self {
      :not_a_store(folder) => "there's no store in {folder}; init makes one"
      :not_empty(folder) => "{folder} isn't empty"
      :already_stored(name) => "{name} is already in the store; --replace revises it"
      :not_stored(name) => "{name} isn't in the store"
      :old_catalog => "the store has a segment that's newer than its catalog; run check"
      :damaged_receipt(file) => "{file} is damaged; delete it, if the catalog is the latest one"
    }
  }
}

// The folder has to be new or empty.
pub fn Store.create(self, take rules: CharTable) {
  claim if succeeds { block_file.save(id: catalog_id) returned _ }

  io.make_folders(@folder)
  _lock = @lock()
  if not io.list_names(@folder).all(name => file_trees.is_unfinished(name)) {
    fail Refusal.not_empty(@folder.display())
  }

  _ = block_file.save(@catalog_path(), catalog_id, bytes.encode(Catalog.new(rules)))
}

pub fn Store.transcription(self, name: Name) -> Text {
  var (catalog, files) = @snapshot(only: name)
  listing = catalog.listings.get(name) else fail Refusal.not_stored(name)
  files.take_segment(catalog, listing.segment).original(name)
}

// Adds a batch of manuscripts. Each one's text is read from its source only as it's sealed.
pub fn Store.add<S: Copy, E>(
  self,
  sources: Map<Name, S>,
  may_replace: Bool,
  text_of: fn(S) -> Text fails E,
) {
  @change((edit catalog) => {
    for name, _ in sources {
      if catalog.listings.has(name) and not may_replace { fail Refusal.already_stored(name) }
    }

    @seal_all(edit catalog, sources, (_, source) => text_of(source))
    while merge_policy.due_group(catalog.segment_sizes(), @segment_bytes) is some(group) {
      @reseal(edit catalog, Set.of(group))
    }
  })
}

pub fn Store.remove(self, names: Set<Name>) {
  @change((edit catalog) => {
    for name in names {
      if not catalog.listings.has(name) { fail Refusal.not_stored(name) }
      catalog.remove(name)
    }
  })
}

// Merges all the segments, which frees the space of replaced and removed transcriptions.
pub fn Store.merge(self) {
  @change((edit catalog) => @reseal(edit catalog, catalog.segments()))
}

// Every segment was stripped by the old table, so all of them are sealed again.
pub fn Store.set_table(self, rules: CharTable) {
  @change((edit catalog) => {
    claim if succeeds {
      identical(catalog.rules, rules)
        and every name, _ in catalog.listings { catalog.is_sealed_since(name, old catalog) }
    }

    claim before segment.seal(_, _, used, _) { identical(used, rules) }

    catalog.rules = rules
    @reseal(edit catalog, catalog.segments())
  })
}

// Every change to an existing store goes through here.
fn Store.change<E>(self, apply: fn(edit Catalog) fails E) {
  claim if succeeds { Store.save returned _ }

  _lock = @lock()
  var catalog = @read_catalog()
  receipts = @read_receipts()
  if not @newer_segments(catalog, receipts).is_empty() { fail Refusal.old_catalog }
  abandoned = @abandoned_segments(catalog, receipts)

  // If this change reused a number and was interrupted, what it left would seem to be newer.
  for _, receipt in receipts { catalog.skip_to(receipt.next_segment) }
  apply(edit catalog)
  serial = receipt_rules.next_serial(receipts)
  catalog.serial = serial
  for id in abandoned { @set_aside(id, serial) }
  @commit(catalog)
}
