// What a whole store holds, for claims. The right answer to a search is defined here, from the
// current transcriptions alone.
part proofs/counting

import ./block_file
import ./catalog as catalogs { Catalog, SegmentId }
import ./manuscript { Name }
import ./sealed as sealed_segments { Sealed, Suffix }
import ./segment_format { Position }

pub spec data Archive { catalog: Catalog, files: SpecMap<Int, Sealed> }

pub spec fn Archive.segment(self, id: Int) -> Sealed {
  opaque

  @files.get(id) else Sealed {}
}

// Each segment that the catalog uses is sound, and has read back as it was written.
pub spec fn Archive.reads_back(self) -> Bool {
  @is_sound() and every _, listing in @catalog.listings {
    block_file.reads_as(listing.segment, @segment(listing.segment).contents)
  }
}

pub spec fn Archive.is_sound(self) -> Bool {
  every _, listing in @catalog.listings { @segment(listing.segment).is_sound() }
}

// Counts the letters of current transcriptions at which a wanted suffix starts.
pub spec fn Archive.count(self, is_wanted: fn(Suffix) -> Bool) -> Int {
  opaque

  @catalog.listings.entry_list()
    .sum(each => count_in(each.key, @segment(each.value.segment).text_of(each.key), is_wanted))
}

spec fn count_in(name: Name, text: [Char], is_wanted: fn(Suffix) -> Bool) -> Int {
  range_list(0, text.size)
    .sum(at => Int(is_wanted(Suffix { letters: text[at..], name: name.bytes })))
}

pub spec fn Archive.letters_of(self, query: Str) -> [Char] {
  @catalog.ignored.letters_in(query.chars.remaining())
}

// Every place counts, so occurrences may overlap.
pub spec fn Archive.occurrences(self, letters: [Char]) -> Int {
  @count(suffix => letters.is_prefix_of(suffix.letters))
}

pub spec fn Archive.is_current(self, id: SegmentId, position: Position) -> Bool {
  @segment(id).owner(position) is some(index)
    and @catalog.is_current(@segment(id).entries[index].name, id)
}

// The current matches in one segment's suffix array.
pub spec fn Archive.matches(self, id: SegmentId, letters: [Char]) -> [Position] {
  opaque

  sealed = @segment(id)
  sealed.positions.filter(
    position => @is_current(id, position) and letters.is_prefix_of(sealed.suffix(position).letters)
  )
}

// `ids` has each segment that's in use, just once.
pub spec fn Archive.has_segments(self, ids: [SegmentId]) -> Bool {
  ids.all_distinct(id => id) and every _, listing in @catalog.listings { ids.has(listing.segment) }
}

// Between them, the suffix arrays have each occurrence once.
pub proof fn matches_add_up(archive: Archive, ids: [SegmentId], letters: [Char]) {
  require archive.is_sound(), archive.has_segments(ids)
  claim ids.sum(id => archive.matches(id, letters).size) == archive.occurrences(letters)

  prove every id in ids {
    archive.matches(id, letters).size
      == archive.listed(id, suffix => letters.is_prefix_of(suffix.letters))
  }

  segments_add_up(
    archive,
    ids,
    suffix => letters.is_prefix_of(suffix.letters),
    id => archive.matches(id, letters).size,
  )
}
