// A receipt records how far the changes to a store have got. It's kept apart from the catalog, so
// it still tells of the later segments after an old catalog has been restored.
import bytes { Bytes }
import ./block_file { Fingerprint }
import ./catalog as catalogs { Catalog, SegmentId }

// The defaults stand for a store that has no receipt, in which nothing is known to be newer.
pub data Receipt { next_segment: SegmentId = 1, fingerprints: Map<SegmentId, Fingerprint> = Map() }

pub Receipt is Bytes { is_saved = true }

pub fn Receipt.new(catalog: Catalog) -> Receipt {
  // A change never makes its own catalog seem old.
  claim every id: SegmentId { not result.is_ahead_of(catalog, id) }

  // Whichever catalog is restored, no transcription that was sealed since then is overlooked.
  claim every restored: Catalog {
    every name, listing in catalog.listings {
      if catalog.is_sealed_since(name, restored) { result.is_ahead_of(restored, listing.segment) }
    }
  }

  Receipt {
    next_segment: catalog.next_segment,
    fingerprints: Map.of(catalog.segments().keys(), id => (id, catalog.fingerprint(id))),
  }
}

// Whether a change that took effect sealed a segment with this number, unknown to the catalog.
pub fn Receipt.is_ahead_of(self, catalog: Catalog, id: SegmentId) -> Bool {
  if id >= @next_segment { return false }
  if id >= catalog.next_segment { return true }

  // A number is used twice if the whole store goes back to a backup, and is then changed.
  @fingerprints.get(id) is some(fingerprint) and fingerprint != catalog.fingerprint(id)
}
