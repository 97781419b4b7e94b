// Counts a search's matches.
part of search

pub fn count(store: Store, query: Str, is_word: Bool = false) -> Int {
  claim never uses files except [files.read]
  claim if succeeds { Store.read_catalog returned _ }

  // The count has every occurrence in the current transcriptions, and nothing else.
  claim every archive: Archive {
    if succeeds and has_read(archive) {
      result == archive.occurrences(archive.pattern_of(query, is_word))
    }
  }

  var (catalog, files) = store.snapshot()
  pattern = pattern_of(query, is_word, catalog)
  ids = catalog.segments().keys()
  var total = 0
  for done, id in ids {
    invariant every archive: Archive {
      if archive.is_read_by(catalog) {
        total == ids[..done].sum(each => archive.matches(each, pattern).size)
      }
    }

    total += if pattern.is_word {
      Run.find(edit files, catalog, id, pattern).positions.size
    } else {
      Candidates.find(edit files, catalog, id, pattern.letters).count()
    }
  }

  prove every archive: Archive {
    if archive.is_read_by(catalog) { total == archive.occurrences(pattern) }
  } by {
    archives.matches_add_up(archive, ids, pattern)
  }

  total
}
