// Searches all the segments of a store, as if they were one.
import ./catalog as catalogs { Catalog, SegmentId }
import ./segment as segments { Segment, Slots }
import ./segment_format { Position }
import ./store as stores { Store }

pub data EmptyQuery {}

EmptyQuery is Shown {
  fn text(self) -> LogLine { "the query needs a character that the table doesn't ignore" }
}

// One segment's matches. They include any in transcriptions that were later replaced or removed, so
// `is_current` says which of the segment's entries count.
type Matches { segment: Segment, slots: Slots, is_current: List<Bool> }

pub fn count(store: Store, query: Str) -> Int {
  store.read(catalog => {
    letters = letters_of(query, catalog)
    catalog.segments().keys().sum(id => Matches.find(store, catalog, id, letters).count())
  })
}

fn letters_of(query: Str, catalog: Catalog) -> List<Char> {
  letters = catalog.ignored.strip(query.char_list())
  if letters.is_empty() { fail EmptyQuery {} }
  letters
}

fn Matches.find(store: Store, catalog: Catalog, id: SegmentId, letters: [Char]) -> Matches {
  segment = store.open_segment(id)
  slots = segment.slots_matching(letters)
  is_current = segment.entries().map(entry => catalog.is_current(entry.name, id))
  Matches { segment, slots, is_current }
}

fn Matches.count(self) -> Int {
  if @is_current.has(false) { @current_positions().size } else { @slots.end - @slots.start }
}

fn Matches.current_positions(self) -> List<Position> {
  var positions = @segment.positions(@slots)
  if @is_current.has(false) {
    positions.retain(position => @is_current[@segment.entry_index(position)])
  }

  positions
}
