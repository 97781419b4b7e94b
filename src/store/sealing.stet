// Writes new segments, and lists them in a catalog that has yet to be committed.
part of store

// Moves the current transcriptions of these segments into new ones. Sorting them afresh takes
// linear time, whereas interleaving the old suffix arrays would be slow where they share long
// passages.
fn Store.reseal(self, edit catalog: Catalog, ids: Set<SegmentId>) {
  // No manuscript is lost or brought back, and none stays in one of those segments.
  claim every name: Name {
    if succeeds {
      catalog.listings.has(name) == (old catalog).listings.has(name)
    }
  }

  claim every name, listing in (old catalog).listings {
    if succeeds and ids.has(listing.segment) { catalog.is_sealed_since(name, old catalog) }
  }

  claim identical(catalog.rules, old catalog.rules)

  sources = ids.keys().map(id => @open_segment(catalog, id))
  var source_of = Map<Name, Size>()
  for index, id in ids.keys() {
    invariant every name, listing in catalog.listings {
      if ids.keys()[..index].has(listing.segment) { source_of.has(name) }
    }

    for name in catalog.names_in(id) { source_of[name] = index }
  }

  @seal_all(edit catalog, source_of, (name, index) => sources[index].original(name))
}

fn Store.seal_all<S: Copy, E>(
  self,
  edit catalog: Catalog,
  sources: Map<Name, S>,
  text_of: fn(Name, S) -> Text fails E,
) {
  // However the batch is divided, all of it is listed in new segments, and nothing else changes.
  claim every name: Name {
    if succeeds {
      if sources.has(name) {
        catalog.is_sealed_since(name, old catalog)
      } else {
        catalog.listings.get(name) == (old catalog).listings.get(name)
      }
    }
  }

  claim identical(catalog.rules, old catalog.rules)

  var batch = List<Manuscript>(), batch_bytes = 0
  by_name = sources.entry_list().sorted_by(each => each.key)
  for done, source in by_name {
    invariant catalog.next_segment >= old catalog.next_segment
    invariant every each in batch { sources.has(each.name) }
    invariant every each in by_name[..done] {
      catalog.is_sealed_since(each.key, old catalog)
        or any waiting in batch { waiting.name == each.key }
    }

    invariant every other: Name {
      sources.has(other) or catalog.listings.get(other) == (old catalog).listings.get(other)
    }

    name = source.key
    text = text_of(name, source.value)
    if not batch.is_empty() and batch_bytes + text.size > @segment_bytes {
      @seal(edit catalog, batch.take())
      batch_bytes = 0
    }

    batch_bytes += text.size
    batch.push(Manuscript { name, text })
  }

  if not batch.is_empty() { @seal(edit catalog, batch) }
}

fn Store.seal(self, edit catalog: Catalog, batch: [Manuscript]) {
  // The catalog only lists a segment that has been saved, under that number and with its table.
  claim before Catalog.add_segment(listing, listed, _) {
    segment.seal(id: listing.next_segment, rules: listing.rules, manuscripts: listed) returned _
  }

  claim catalog.next_segment >= old catalog.next_segment
  claim every name: Name {
    if succeeds {
      if any each in batch { each.name == name } {
        catalog.is_current(name, old catalog.next_segment)
      } else {
        catalog.listings.get(name) == (old catalog).listings.get(name)
      }
    }
  }

  id = catalog.next_segment
  fingerprint = segment.seal(@segment_path(id), id, catalog.rules, batch)
  catalog.add_segment(batch, fingerprint)
}
