// What a whole store holds, for claims. The right answer to a search is defined here, from the
// current transcriptions alone.
part proofs/counting

import ./block_file
import ./catalog as catalogs { Catalog, SegmentId }
import ./manuscript { Name }
import ./pattern as patterns { Pattern }
import ./sealed as sealed_segments { Sealed, Suffix }
import ./segment_format { Position }
import ./source_map { spelling_at }
import ./word_breaks

pub spec data Archive { catalog: Catalog, files: SpecMap<Int, Sealed> }

pub spec fn Archive.segment(self, id: Int) -> Sealed {
  opaque

  @files.get(id) else Sealed {}
}

// Each segment that the catalog uses is sound, and has read back as it was written.
pub spec fn Archive.reads_back(self) -> Bool {
  @is_sound() and every _, listing in @catalog.listings {
    block_file.reads_as(listing.segment, @segment(listing.segment).contents)
  }
}

pub spec fn Archive.is_read_by(self, catalog: Catalog) -> Bool {
  identical(@catalog, catalog) and @reads_back()
}

pub spec fn Archive.is_sound(self) -> Bool {
  every _, listing in @catalog.listings {
    @segment(listing.segment).is_sound()
      and identical(@segment(listing.segment).rules, @catalog.rules)
  }
}

// A manuscript's current transcription, which is the one in the segment that the catalog names.
pub spec fn Archive.original(self, name: Name) -> [Char] {
  opaque

  listing = @catalog.listings.get(name) else return []
  sealed = @segment(listing.segment)
  index = sealed.index_of(name) else return []
  sealed.manuscripts[index].text.chars.remaining()
}

// The same, as searches see it.
pub spec fn Archive.text(self, name: Name) -> [Char] { @catalog.rules.letters_in(@original(name)) }

// Counts the letters of current transcriptions at which a wanted suffix starts.
pub spec fn Archive.count(self, is_wanted: fn(Suffix) -> Bool) -> Int {
  opaque

  @catalog.listings.entry_list().sum(each => count_in(each.key, @text(each.key), is_wanted))
}

spec fn count_in(name: Name, text: [Char], is_wanted: fn(Suffix) -> Bool) -> Int {
  range_list(0, text.size)
    .sum(at => Int(is_wanted(Suffix { letters: text[at..], name: name.bytes })))
}

pub spec fn Archive.pattern_of(self, query: Str, is_word: Bool) -> Pattern {
  Pattern { letters: @catalog.rules.letters_in(query.chars.remaining()), is_word }
}

// The pattern occurs where this suffix starts.
pub spec fn Archive.is_match(self, pattern: Pattern, suffix: Suffix) -> Bool {
  pattern.letters.is_prefix_of(suffix.letters)
    and if pattern.is_word { @begins_with_word(suffix, pattern.letters.size) }
}

// The suffix's first `length` letters are a whole word in its manuscript.
pub spec fn Archive.begins_with_word(self, suffix: Suffix, length: Int) -> Bool {
  opaque

  any name, _ in @catalog.listings {
    at = @text(name).size - suffix.letters.size
    name.bytes == suffix.name
      and word_breaks.is_whole_word(@catalog.rules, @text(name), at, at + length)
  }
}

// Every place counts, so occurrences may overlap.
pub spec fn Archive.occurrences(self, pattern: Pattern) -> Int {
  @count(suffix => @is_match(pattern, suffix))
}

// The number of occurrences whose original text is `spelling`.
pub spec fn Archive.times_spelled(self, pattern: Pattern, spelling: [Char]) -> Int {
  @count(
    suffix => @is_match(pattern, suffix) and @is_spelled(suffix, pattern.letters.size, spelling)
  )
}

pub spec fn Archive.is_spelled(self, suffix: Suffix, length: Int, spelling: [Char]) -> Bool {
  opaque

  any name, _ in @catalog.listings {
    at = @text(name).size - suffix.letters.size
    name.bytes == suffix.name
      and spelling_at(@catalog.rules, @original(name), at, length) == spelling
  }
}

// The number of occurrences that come before this one in the results.
pub spec fn Archive.rank(self, pattern: Pattern, occurrence: Suffix) -> Int {
  @count(suffix => @is_match(pattern, suffix) and suffix.is_before(occurrence))
}

pub spec fn Archive.is_current(self, id: SegmentId, position: Position) -> Bool {
  @segment(id).owner(position) is some(index)
    and @catalog.is_current(@segment(id).entries[index].name, id)
}

// The current places in one segment's suffix array that have these letters, in a word or not.
pub spec fn Archive.candidates(self, id: SegmentId, letters: [Char]) -> [Position] {
  opaque

  sealed = @segment(id)
  sealed.positions.filter(
    position => @is_current(id, position) and letters.is_prefix_of(sealed.suffix(position).letters)
  )
}

// The current matches in one segment's suffix array.
pub spec fn Archive.matches(self, id: SegmentId, pattern: Pattern) -> [Position] {
  opaque

  claim pattern.is_word or result == @candidates(id, pattern.letters)

  sealed = @segment(id)
  sealed.positions.filter(
    position => @is_current(id, position) and @is_match(pattern, sealed.suffix(position))
  )
}

// `ids` has each segment that's in use, just once.
pub spec fn Archive.has_segments(self, ids: [SegmentId]) -> Bool {
  ids.all_distinct(id => id) and every _, listing in @catalog.listings { ids.has(listing.segment) }
}

// Between them, the suffix arrays have each occurrence once.
pub proof fn matches_add_up(archive: Archive, ids: [SegmentId], pattern: Pattern) {
  require archive.is_sound(), archive.has_segments(ids)
  claim ids.sum(id => archive.matches(id, pattern).size) == archive.occurrences(pattern)

  prove every id in ids {
    archive.matches(id, pattern).size
      == archive.listed(id, suffix => archive.is_match(pattern, suffix))
  }

  segments_add_up(
    archive,
    ids,
    suffix => archive.is_match(pattern, suffix),
    id => archive.matches(id, pattern).size,
  )
}

// The same goes for those that come before any one of them.
pub proof fn ranks_add_up(
  archive: Archive,
  ids: [SegmentId],
  pattern: Pattern,
  occurrence: Suffix,
) {
  require archive.is_sound(), archive.has_segments(ids)
  claim ids.sum(id => archive.rank_in(id, pattern, occurrence)) == archive.rank(pattern, occurrence)

  segments_add_up(
    archive,
    ids,
    suffix => archive.is_match(pattern, suffix) and suffix.is_before(occurrence),
    id => archive.rank_in(id, pattern, occurrence),
  )
}

pub spec fn Archive.rank_in(self, id: SegmentId, pattern: Pattern, occurrence: Suffix) -> Int {
  @matches(id, pattern).count(position => @segment(id).suffix(position).is_before(occurrence))
}

// And it goes for those with any one spelling.
pub proof fn spellings_add_up(
  archive: Archive,
  ids: [SegmentId],
  pattern: Pattern,
  spelling: [Char],
) {
  require archive.is_sound(), archive.has_segments(ids)
  claim ids.sum(id => archive.times_spelled_in(id, pattern, spelling))
    == archive.times_spelled(pattern, spelling)

  segments_add_up(
    archive,
    ids,
    suffix => archive.is_match(pattern, suffix)
      and archive.is_spelled(suffix, pattern.letters.size, spelling),
    id => archive.times_spelled_in(id, pattern, spelling),
  )
}

pub spec fn Archive.times_spelled_in(
  self,
  id: SegmentId,
  pattern: Pattern,
  spelling: [Char],
) -> Int {
  @matches(id, pattern)
    .count(position => @is_spelled(@segment(id).suffix(position), pattern.letters.size, spelling))
}

pub proof fn current_entry_has_the_text(archive: Archive, id: SegmentId, index: Int) {
  spec sealed = archive.segment(id)

  require archive.is_sound(), 0 <= index < sealed.entries.size
  require archive.catalog.is_current(sealed.entries[index].name, id)

  claim archive.original(sealed.entries[index].name)
    == sealed.manuscripts[index].text.chars.remaining()
  claim archive.text(sealed.entries[index].name) == sealed.texts[index]

  prove sealed.is_sound() and identical(sealed.rules, archive.catalog.rules)
}
