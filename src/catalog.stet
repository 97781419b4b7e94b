// What a store holds now. A segment never changes, so it may still have transcriptions that were
// replaced or removed. The catalog says which segment has each manuscript's current one.
import bytes { Bytes }
import ./block_file { Fingerprint, no_fingerprint }
import ./char_table { CharTable }
import ./manuscript { Manuscript, Name }

pub type SegmentId = Int where it >= 1

// Stands for one change, and is in the name of its receipt.
pub type Serial = Int where it >= 1

// `size` is that of the transcription, in bytes.
pub data Listing { segment: SegmentId, size: Size }

pub type Catalog {
  pub rules: CharTable,
  pub readonly listings: Map<Name, Listing> = Map(),
  pub readonly next_segment: SegmentId = 1,
  // These outlast their segments, so that one which turns up again isn't taken for a newer one.
  pub readonly fingerprints: Map<SegmentId, Fingerprint> = Map(),
  // The change that wrote this, unless it was init or an earlier build's.
  pub serial: Serial? = none,
}
  // A new segment never takes the place of one that's in use.
  claim every _, listing in @listings { listing.segment < @next_segment }

pub Catalog is Bytes {
  is_saved = true
  rules as "ignored"  // Saved catalogs have this name, from when a table only ignored characters.
}

pub fn Catalog.new(take rules: CharTable) -> Catalog { Catalog { rules } }

// Whether this segment's transcription of a manuscript is the one to search.
pub fn Catalog.is_current(self, name: Name, segment: SegmentId) -> Bool {
  @listings.get(name) is some(listing) and listing.segment == segment
}

// The manuscript is listed, in a segment that's newer than all those of the earlier catalog.
pub spec fn Catalog.is_sealed_since(self, name: Name, earlier: Catalog) -> Bool {
  @listings.get(name) is some(listing) and listing.segment >= earlier.next_segment
}

// Records that these manuscripts have been sealed as segment `next_segment`.
pub fn Catalog.add_segment(edit self, manuscripts: [Manuscript], fingerprint: Fingerprint) {
  // Each one's new transcription is current, and no earlier one is.
  claim every each in manuscripts {
    every id: SegmentId { @is_current(each.name, id) == (id == old @next_segment) }
  }

  claim every other: Name {
    manuscripts.any(each => each.name == other)
      or @listings.get(other) == (old @listings).get(other)
  }

  claim @next_segment == old @next_segment + 1

  segment = @next_segment
  @next_segment += 1
  for each in manuscripts {
    @listings[each.name] = Listing { segment, size: each.text.size }
  }

  @fingerprints[segment] = fingerprint
}

// No new segment will have a number below this one.
pub fn Catalog.skip_to(edit self, segment: SegmentId) {
  @next_segment = max(@next_segment, segment)
}

pub fn Catalog.fingerprint(self, segment: SegmentId) -> Fingerprint {
  @fingerprints.get(segment) else no_fingerprint
}

pub fn Catalog.remove(edit self, name: Name) {
  claim every id: SegmentId { not @is_current(name, id) }
  claim every other: Name {
    other == name or @listings.get(other) == (old @listings).get(other)
  }

  // The catalog still knows its segments, so none that's left behind seems newer.
  claim @fingerprints == old @fingerprints

  _ = @listings.swap_remove(name)
}

// The manuscripts whose current transcriptions are in this segment.
pub fn Catalog.names_in(self, segment: SegmentId) -> List<Name> {
  claim every name: Name { result.has(name) == @is_current(name, segment) }

  @listings.keys().filter(name => @is_current(name, segment)).sorted()
}

// The segments that have a current transcription. Any other can be deleted.
pub fn Catalog.segments(self) -> Set<SegmentId> {
  claim every _, listing in @listings { result.has(listing.segment) }
  claim every id in result {
    any _, listing in @listings { listing.segment == id }
  }

  var ids = Set<SegmentId>()
  for _, listing in @listings { ids.add(listing.segment) }
  ids
}

// The bytes of current text in each segment that's in use.
pub fn Catalog.segment_sizes(self) -> Map<SegmentId, Size> {
  var sizes = Map<SegmentId, Size>()
  for _, listing in @listings { sizes.get_or_insert(listing.segment, 0) += listing.size }
  sizes
}
