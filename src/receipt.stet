// A receipt records how far the changes to a store have got. It's kept apart from the catalog, so
// it still tells of the later segments after an old catalog has been restored.
import bytes { Bytes }
import ./block_file { Fingerprint }
import ./catalog as catalogs { Catalog, SegmentId, Serial }

pub type Receipt {
  pub readonly next_segment: SegmentId = 1,
  pub readonly fingerprints: Map<SegmentId, Fingerprint> = Map(),
  origin: Origin?,
}

// Saved receipts keep two facts in this one optional field, so it's only read through `folder` and
// `is_from_earlier_build`.
data Origin { folder: Text? }

pub Receipt is Bytes { is_saved = true }

pub type Receipts = Map<Serial, Receipt>

// A serial number is the time, and not a count, which another copy of the store could reach too.
// Copying a backup over the folder would then replace the receipt. It rises even if the clock is
// behind.
pub fn next_serial(receipts: Receipts) -> Serial {
  last = receipts.keys().max() else 1
  now = Clock.now().micros()
  if now > last { now } else { last + 1 + Random.below(1_000_000) }
}

pub fn Receipt.new(catalog: Catalog, take folder: Text?) -> Receipt {
  // A change never makes its own catalog seem old.
  claim every id: SegmentId { not result.is_ahead_of(catalog, id) }

  // Whichever catalog is restored, no transcription that was sealed since then is overlooked.
  claim every restored: Catalog {
    every name, listing in catalog.listings {
      if catalog.is_sealed_since(name, restored) { result.is_ahead_of(restored, listing.segment) }
    }
  }

  // Nor is a segment whose number that catalog has used for another, or skipped.
  claim every restored: Catalog {
    every id, fingerprint in catalog.fingerprints {
      if id < catalog.next_segment and fingerprint != restored.fingerprint(id) {
        result.is_ahead_of(restored, id)
      }
    }
  }

  origin = Origin { folder }
  Receipt { next_segment: catalog.next_segment, fingerprints: catalog.fingerprints, origin }
}

// The store's full path at the time of the change, if that was recorded.
pub fn Receipt.folder(self) -> Text? { @origin?.folder }

// Its serial is then the number of the next segment, and not a time.
pub fn Receipt.is_from_earlier_build(self) -> Bool { @origin is none }

// Whether a change that took effect sealed a segment with this number, unknown to the catalog.
pub fn Receipt.is_ahead_of(self, catalog: Catalog, id: SegmentId) -> Bool {
  if id >= @next_segment { return false }
  if id >= catalog.next_segment { return true }

  // A number is used twice if the whole store goes back to a backup, and is then changed.
  @fingerprints.get(id) is some(fingerprint) and fingerprint != catalog.fingerprint(id)
}
