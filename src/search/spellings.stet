// Groups a search's matches by their original text.
part of search

// `text` is as `find` quotes it. The numbers count the matches that have it, and their manuscripts.
pub data Spelling { text: List<Char>, matches: Int, manuscripts: Int }

data Tally { matches: Int = 0, manuscripts: Set<Name> = Set() }

// There's one for each spelling, by its text.
type Tallies = Map<List<Char>, Tally>

// The most frequent comes first, and ties are in order of their text.
pub fn spellings(store: Store, query: Str, is_word: Bool = false) -> List<Spelling> {
  claim never uses files except [files.read]
  claim if succeeds { Store.read_catalog returned _ }

  // Each occurrence is counted once, under its own spelling.
  claim every archive: Archive {
    if succeeds and has_read(archive) {
      are_spellings(result, archive, archive.pattern_of(query, is_word))
    }
  }

  var (catalog, files) = store.snapshot()
  pattern = pattern_of(query, is_word, catalog)
  ids = catalog.segments().keys()
  var tallies = Tallies()
  for done, id in ids {
    invariant every archive: Archive {
      if archive.is_read_by(catalog) { are_tallies_of(tallies, archive, ids[..done], pattern) }
    }

    spec earlier = tallies
    run = Run.find(edit files, catalog, id, pattern)
    run.tally(edit tallies, catalog.rules, pattern.letters)
    prove every archive: Archive {
      if archive.is_read_by(catalog) { are_tallies_of(tallies, archive, ids[..done + 1], pattern) }
    } by {
      prove run.positions == archive.matches(id, pattern)
      matches_have_room(archive, id, pattern)
      one_more_segment(earlier, tallies, archive, ids, done, pattern)
    }
  }

  found = by_frequency(tallies)
  prove every archive: Archive {
    if archive.is_read_by(catalog) { are_spellings(found, archive, pattern) }
  } by {
    tallies_add_up(found, tallies, archive, ids, pattern)
  }

  found
}

spec fn are_spellings(found: [Spelling], archive: Archive, pattern: Pattern) -> Bool {
  found.sum(each => each.matches) == archive.occurrences(pattern)
    and found.all_distinct(each => each.text)
    and every each in found { each.matches == archive.times_spelled(pattern, each.text) }
}

fn by_frequency(tallies: Tallies) -> List<Spelling> {
  claim are_listed(tallies, result)

  var found = tallies.map((text, tally) => Spelling {
    text,
    matches: tally.matches,
    manuscripts: tally.manuscripts.size,
  })

  found.sort_by(each => (-each.matches, each.text[..]))
  found
}

fn Run.tally(self, edit tallies: Tallies, rules: CharTable, letters: [Char]) {
  claim every sealed: Sealed {
    if succeeds
        and can_quote(@segment, sealed, rules)
        and have_room(sealed, @positions, letters.size) {
      are_added(old tallies, tallies, @positions, sealed, letters.size)
    }
  }

  positions = @positions.sorted()
  stretches = into_stretches(@segment, positions)
  spec var done = List<Position>()
  for index, stretch in stretches {
    invariant done == stretches[..index].flat_map(each => each)
    invariant every sealed: Sealed {
      if can_quote(@segment, sealed, rules) and have_room(sealed, positions, letters.size) {
        are_added(old tallies, tallies, done, sealed, letters.size)
      }
    }

    tally_stretch(edit tallies, @segment, stretch, rules, letters)
    spec done = done + stretch
  }
}

fn tally_stretch(
  edit tallies: Tallies,
  segment: Segment,
  positions: [Position],
  rules: CharTable,
  letters: [Char],
) {
  require not positions.is_empty()
  claim every sealed: Sealed {
    if succeeds
        and can_quote(segment, sealed, rules)
        and have_room(sealed, positions, letters.size)
        and is_stretch(sealed, positions) {
      are_added(old tallies, tallies, positions, sealed, letters.size)
    }
  }

  (first, last) = (positions[0], positions[positions.size - 1])
  size = Int(last - first) + letters.size
  passage = segment.quote(rules, first, size, context: 0)
  original = passage.matched.char_list()
  prove every sealed: Sealed {
    every position in positions {
      if can_quote(segment, sealed, rules)
          and have_room(sealed, positions, letters.size)
          and is_stretch(sealed, positions) {
        spelling_in(sealed, position, letters.size)
          == source_map.spelling_at(rules, original, position - first, letters.size)
      }
    }
  } by {
    stretch_has_room(sealed, first, last, letters.size)
    stretch_keeps_spelling(passage, sealed, first, size, position, letters.size)
  }

  tally_quoted(edit tallies, segment.entry_at(first).name, original, positions, rules, letters)
}

// `original` is the manuscript's text from the first of these matches to the end of the last.
fn tally_quoted(
  edit tallies: Tallies,
  name: Name,
  original: [Char],
  positions: [Position],
  rules: CharTable,
  letters: [Char],
) {
  require not positions.is_empty()
  claim total_of(tallies) == total_of(old tallies) + positions.size
  claim every text: List<Char> {
    tallied(tallies, text)
      == tallied(old tallies, text) + positions.count(
        position => source_map.spelling_at(rules, original, position - positions[0], letters.size)
          == text
      )
  }

  stripped = rules.strip(original)
  offsets = source_map.letter_offsets(rules, original)
  for position in positions {
    start = Int(position - positions[0])
    end = start + letters.size
    if stripped[start..end] != letters { panic("the index led to a passage that doesn't match") }
    spelling = original[offsets[start]..offsets[end]]
    prove spelling == source_map.spelling_at(rules, original, start, letters.size)
    edit tally = tallies.get_or_insert(spelling, Tally {})
    tally.matches += 1
    tally.manuscripts.add(name)
  }
}
