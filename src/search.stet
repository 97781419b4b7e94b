// Searches all the segments of a store, as if they were one.
import json { Json }
import ./catalog as catalogs { Catalog, SegmentId }
import ./ignore_table { IgnoreTable }
import ./manuscript { Name }
import ./paging { Place }
import ./segment as segments { Segment, Slots }
import ./segment_format { Position }
import ./source_map { Passage }
import ./store as stores { Store }
import ./suffix_order { Comparer }

pub type Positive = Int where 1 <= it <= 1 << 56  // Any Size but 0.

// Pages are numbered from 1. `context` is the number of letters to quote on each side of a match.
pub data PageRequest { number: Positive, size: Positive, context: Size }

// `total` counts the matches on all the pages.
pub data Page is Json { total: Int, number: Positive, page_count: Int, hits: List<Hit> }
pub data Hit { manuscript: Name, passage: Passage }

pub data EmptyQuery {}

EmptyQuery is Shown {
  fn text(self) -> LogLine { "the query needs a character that the table doesn't ignore" }
}

// One segment's matches. They include any in transcriptions that were later replaced or removed, so
// `is_current` says which of the segment's entries count.
type Matches { segment: Segment, slots: Slots, is_current: List<Bool> }

// One segment's current matches, in order.
type Run { segment: Segment, positions: List<Position> }

pub fn count(store: Store, query: Str) -> Int {
  claim never uses files except [files.read]

  store.read(catalog => {
    letters = letters_of(query, catalog)
    catalog.segments().keys().sum(id => Matches.find(store, catalog, id, letters).count())
  })
}

// Lists matches in order of the text that follows them.
pub fn find(store: Store, query: Str, request: PageRequest) -> Page {
  claim never uses files except [files.read]

  store.read(catalog => {
    letters = letters_of(query, catalog)
    runs = catalog.segments().keys().map(id => Matches.find(store, catalog, id, letters).into_run())
    total = runs.sum(run => run.positions.size)
    page_count = total.ceil_div(request.size)
    places = if request.number <= page_count { places_on_page(runs, request) } else { [] }
    hits = places.map(
      place => runs[place.run].hit(place.index, catalog.ignored, letters, request.context)
    )
    Page { total, number: request.number, page_count, hits }
  })
}

fn places_on_page(runs: [Run], request: PageRequest) -> List<Place> {
  sizes = runs.map(run => Size(run.positions.size))
  var comparers = Map<(Size, Size), Comparer>()
  paging.page(sizes, (request.number - 1) * request.size, request.size, (a, b) => {
    ours = runs[a.run]
    theirs = runs[b.run]
    edit comparer = comparers.get_or_insert((a.run, b.run), Comparer.new())
    comparer.is_before(
      ours.segment,
      ours.positions[a.index],
      theirs.segment,
      theirs.positions[b.index],
    )
  })
}

fn letters_of(query: Str, catalog: Catalog) -> List<Char> {
  letters = catalog.ignored.strip(query.char_list())
  if letters.is_empty() { fail EmptyQuery {} }
  letters
}

fn Matches.find(store: Store, catalog: Catalog, id: SegmentId, letters: [Char]) -> Matches {
  segment = store.open_segment(id)
  slots = segment.slots_matching(letters)
  is_current = segment.entries().map(entry => catalog.is_current(entry.name, id))
  Matches { segment, slots, is_current }
}

fn Matches.count(self) -> Int {
  if @is_current.has(false) { @current_positions().size } else { @slots.end - @slots.start }
}

fn Matches.current_positions(self) -> List<Position> {
  var positions = @segment.positions(@slots)
  if @is_current.has(false) {
    positions.retain(position => @is_current[@segment.entry_index(position)])
  }

  positions
}

fn Matches.into_run(take self) -> Run {
  positions = @current_positions()
  Run { segment: take @segment, positions }
}

fn Run.hit(self, index: Size, ignored: IgnoreTable, letters: [Char], context: Size) -> Hit {
  position = @positions[index]
  passage = @segment.quote(ignored, position, letters.size, context)
  if ignored.strip(passage.matched.char_list()) != letters {
    panic("the index led to a passage that doesn't match")
  }

  Hit { manuscript: @segment.entry_at(position).name, passage }
}
