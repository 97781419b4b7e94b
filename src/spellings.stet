// Groups a search's matches by their original text.
part of search

// `text` is as `find` quotes it. The numbers count the matches that have it, and their manuscripts.
pub data Spelling { text: List<Char>, matches: Int, manuscripts: Int }

data Tally { matches: Int = 0, manuscripts: Set<Name> = Set() }

// There's one for each spelling, by its text.
type Tallies = Map<List<Char>, Tally>

// A query may have millions of matches, so all that begin in a stretch of this many letters are
// read together.
const stretch_size = 512

// The most frequent comes first, and ties are in order of their text.
pub fn spellings(store: Store, query: Str) -> List<Spelling> {
  claim never uses files except [files.read]

  store.read(catalog => spellings_in(store, catalog, letters_of(query, catalog)))
}

fn spellings_in(store: Store, catalog: Catalog, letters: [Char]) -> List<Spelling> {
  ids = catalog.segments().keys()
  runs = find_runs(store, catalog, ids, letters)
  var tallies = Tallies()
  for run in runs { run.tally(edit tallies, catalog.rules, letters) }
  by_frequency(tallies)
}

fn by_frequency(tallies: Tallies) -> List<Spelling> {
  var found = tallies.map((text, tally) => Spelling {
    text,
    matches: tally.matches,
    manuscripts: tally.manuscripts.size,
  })

  found.sort_by(each => (-each.matches, each.text[..]))
  found
}

fn Run.tally(self, edit tallies: Tallies, rules: CharTable, letters: [Char]) {
  positions = @positions.sorted()
  stretches =
    positions.chunks_by(position => (@segment.entry_index(position), position / stretch_size))
  for stretch in stretches {
    tally_stretch(edit tallies, @segment, stretch, rules, letters)
  }
}

// The positions are in order, and in one manuscript.
fn tally_stretch(
  edit tallies: Tallies,
  segment: Segment,
  positions: [Position],
  rules: CharTable,
  letters: [Char],
) {
  first = positions[0]
  name = segment.entry_at(first).name
  length = Int(positions[positions.size - 1] - first) + letters.size
  original = segment.quote(rules, first, length, context: 0).matched.char_list()
  stripped = rules.strip(original)
  offsets = source_map.letter_offsets(rules, original)
  for position in positions {
    start = Int(position - first)
    end = start + letters.size
    if stripped[start..end] != letters { panic("the index led to a passage that doesn't match") }
    edit tally = tallies.get_or_insert(original[offsets[start]..offsets[end]], Tally {})
    tally.matches += 1
    tally.manuscripts.add(name)
  }
}
