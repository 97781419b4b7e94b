// Lists a search's matches a page at a time, each in its context.
part of search

pub type Positive = Int where 1 <= it <= 1 << 56  // Any Size but 0.

// Pages are numbered from 1. `context` is the number of letters to quote on each side of a match.
pub data PageRequest { number: Positive, size: Positive, context: Size }

// `total` counts the matches on all the pages.
pub data Page is Json { total: Int, number: Positive, page_count: Int, hits: List<Hit> }
pub data Hit { manuscript: Name, passage: Passage }

// Lists matches in order of the text that follows them.
pub fn find(store: Store, query: Str, request: PageRequest, is_word: Bool = false) -> Page {
  claim never uses files except [files.read]
  claim if succeeds { Store.read_catalog returned _ }

  // The page has the right occurrences, in the right order, each with the right passage.
  claim every archive: Archive {
    if succeeds and has_read(archive) {
      result.is_right(archive, archive.pattern_of(query, is_word), request)
    }
  }

  var (catalog, files) = store.snapshot()
  pattern = pattern_of(query, is_word, catalog)
  ids = catalog.segments().keys()
  runs = find_runs(edit files, catalog, ids, pattern)
  total = runs.sum(run => run.positions.size)
  prove every archive: Archive {
    if archive.is_read_by(catalog) {
      are_runs_of(runs, archive, ids, pattern)
        and archive.has_segments(ids)
        and total == archive.occurrences(pattern)
    }
  } by {
    runs_add_up(runs, archive, ids, pattern)
  }

  page_count = total.ceil_div(request.size)
  hits = if request.number <= page_count {
    places = places_on_page(runs, (request.number - 1) * request.size, request.size)
    quoted = hits_at(runs, places, catalog.rules, pattern.letters, request.context)
    spec skipped = (request.number - 1) * request.size
    prove every archive: Archive {
      every i, hit in quoted {
        if archive.is_read_by(catalog) {
          hit.is_right(archive, pattern, request.context, skipped + i)
        }
      }
    } by {
      prove are_runs_of(runs, archive, ids, pattern) and are_read_from(runs, archive)
      runs_can_merge(runs, archive, ids, pattern)
      hit_is_right(hit, runs, archive, ids, pattern, request.context, places[i], skipped + i)
    }

    quoted
  } else {
    []
  }

  Page { total, number: request.number, page_count, hits }
}

spec fn Page.is_right(self, archive: Archive, pattern: Pattern, request: PageRequest) -> Bool {
  skipped = (request.number - 1) * request.size
  @total == archive.occurrences(pattern)
    and @number == request.number
    and @page_count == @total.ceil_div(request.size)
    and @hits.size == (@total - skipped).clamp(0, request.size)
    and every i, hit in @hits { hit.is_right(archive, pattern, request.context, skipped + i) }
}

// This quotes an occurrence, and just `rank` others come before it.
spec fn Hit.is_right(self, archive: Archive, pattern: Pattern, context: Size, rank: Int) -> Bool {
  opaque

  text = archive.text(@manuscript)
  any at in 0..text.size {
    occurrence = Suffix { letters: text[at..], name: @manuscript.bytes }
    archive.is_match(pattern, occurrence)
      and archive.rank(pattern, occurrence) == rank
      and @passage.is_quoted_from(
        archive.catalog.rules,
        archive.original(@manuscript),
        at,
        pattern.letters.size,
        context,
      )
  }
}

fn find_runs(
  edit files: SegmentFiles,
  catalog: Catalog,
  ids: [SegmentId],
  pattern: Pattern,
) -> List<Run> {
  proved require not pattern.letters.is_empty()
  proved require every id in ids {
    any _, listing in catalog.listings { listing.segment == id }
  }

  claim if succeeds {
    result.size == ids.size and every i, run in result { run.segment.id() == ids[i] }
  }

  claim every archive: Archive {
    if succeeds and archive.is_read_by(catalog) { are_runs_of(result, archive, ids, pattern) }
  }

  var runs = List<Run>()
  for id in ids { runs.push(Run.find(edit files, catalog, id, pattern)) }

  runs
}

fn hits_at(
  runs: [Run],
  places: [Place],
  rules: CharTable,
  letters: [Char],
  context: Size,
) -> List<Hit> {
  claim if succeeds { result.size == places.size }
  claim every archive: Archive {
    if succeeds and are_read_from(runs, archive) and identical(archive.catalog.rules, rules) {
      every i, hit in result { hit.is_at(places[i], runs, archive, letters, context) }
    }
  }

  var hits = List<Hit>()
  for place in places {
    hits.push(runs[place.run].hit(place.index, rules, letters, context))
  }

  hits
}

fn Run.hit(self, index: Size, rules: CharTable, letters: [Char], context: Size) -> Hit {
  claim every sealed: Sealed {
    if succeeds and @segment.reads_as(sealed) and identical(sealed.rules, rules) {
      result.is_from(sealed, @positions[index], letters, context)
    }
  }

  position = @positions[index]
  passage = @segment.quote(rules, position, letters.size, context)
  if rules.strip(passage.matched.char_list()) != letters {
    panic("the index led to a passage that doesn't match")
  }

  Hit { manuscript: @segment.entry_at(position).name, passage }
}
