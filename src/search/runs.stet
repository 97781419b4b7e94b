// Finds one segment's matches. Its suffix array gives the candidates, which are the places in
// current transcriptions that have the query's letters. They all match, unless `--word` drops some.
part of search

// One segment's current matches, in order.
type Run { segment: Segment, positions: List<Position> }

// One segment's candidates. The slots also cover transcriptions that were later replaced or
// removed, so `is_current` says which of the segment's entries count.
type Candidates { segment: Segment, slots: Slots, is_current: List<Bool> }

fn Run.find(edit files: SegmentFiles, catalog: Catalog, id: SegmentId, pattern: Pattern) -> Run {
  proved require not pattern.letters.is_empty()
  claim if succeeds { result.segment.id() == id }
  claim every archive: Archive {
    if succeeds
        and archive.is_read_by(catalog)
        and (any _, listing in catalog.listings { listing.segment == id }) {
      result.segment.is_open_on(archive.segment(id))
        and result.positions == archive.matches(id, pattern)
    }
  } by {
    matches_are_among_candidates(archive, id, pattern)
  }

  var run = Candidates.find(edit files, catalog, id, pattern.letters).into_run()
  if pattern.is_word { run.keep_whole_words(catalog.rules, pattern.letters.size) }
  run
}

fn Candidates.find(
  edit files: SegmentFiles,
  catalog: Catalog,
  id: SegmentId,
  letters: [Char],
) -> Candidates {
  claim if succeeds { result.segment.id() == id }
  claim every archive: Archive {
    sealed = archive.segment(id)
    if succeeds
        and identical(archive.catalog, catalog)
        and sealed.is_sound()
        and block_file.reads_as(id, sealed.contents) {
      result.are_in(sealed) and result.current(sealed) == archive.candidates(id, letters)
    }
  } by {
    current_slots_are_the_candidates(result, archive, id, letters)
  }

  segment = files.take_segment(catalog, id)
  slots = segment.slots_matching(letters)
  is_current = segment.entries().map(entry => catalog.is_current(entry.name, id))
  Candidates { segment, slots, is_current }
}

fn Candidates.count(self) -> Int {
  claim every sealed: Sealed {
    if succeeds and @are_in(sealed) and @segment.reads_as(sealed) {
      result == @current(sealed).size
    }
  }

  if @is_current.has(false) { @current_positions().size } else { @slots.end - @slots.start }
}

fn Candidates.current_positions(self) -> List<Position> {
  claim every sealed: Sealed {
    if succeeds and @are_in(sealed) and @segment.reads_as(sealed) { result == @current(sealed) }
  } by {
    nothing_to_drop(self, sealed)
  }

  var positions = @segment.positions(@slots)
  if @is_current.has(false) {
    positions.retain(position => @is_current[@segment.entry_index(position)])
  }

  positions
}

fn Candidates.into_run(take self) -> Run {
  positions = @current_positions()
  Run { segment: take @segment, positions }
}
