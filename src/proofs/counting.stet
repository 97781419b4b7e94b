// Counting through the suffix arrays gives the same number as counting through the manuscripts.
// Each step adds up a table by its rows and by its columns.
part of archive

// Counts the wanted suffixes of current transcriptions in one suffix array.
spec fn Archive.listed(self, id: SegmentId, is_wanted: fn(Suffix) -> Bool) -> Int {
  sealed = @segment(id)
  sealed.positions.sum(
    position => Int(@is_current(id, position) and is_wanted(sealed.suffix(position)))
  )
}

proof fn segments_add_up(
  archive: Archive,
  ids: [SegmentId],
  is_wanted: fn(Suffix) -> Bool,
  found_in: fn(SegmentId) -> Int,
) {
  require archive.is_sound(),
    archive.has_segments(ids),
    every id in ids { found_in(id) == archive.listed(id, is_wanted) }
  claim ids.sum(found_in) == archive.count(is_wanted)

  listings = archive.catalog.listings.entry_list()
  prove every each in listings {
    archive.text(each.key) == archive.segment(each.value.segment).text_of(each.key)
  } by {
    if archive.segment(each.value.segment).index_of(each.key) is some(index) {
      current_entry_has_the_text(archive, each.value.segment, index)
    }
  }

  prove every id in ids {
    found_in(id) == listings.sum(each => archive.share(id, each, is_wanted))
  } by {
    manuscripts_add_up(archive, id, is_wanted)
  }

  prove every each in listings {
    ids.sum(id => archive.share(id, each, is_wanted))
      == archive.share(each.value.segment, each, is_wanted)
  } by {
    sum_of_one(ids, ids.find(each.value.segment) else -1, id => archive.share(id, each, is_wanted))
  }

  sum_by_rows_or_columns(
    ids,
    listings,
    (id, each) => archive.share(id, each, is_wanted),
    found_in,
    each => archive.share(each.value.segment, each, is_wanted),
  )
}

// What a manuscript adds to a segment's count.
spec fn Archive.share(
  self,
  id: SegmentId,
  each: MapEntry<Name, catalogs.Listing>,
  is_wanted: fn(Suffix) -> Bool,
) -> Int {
  if each.value.segment == id {
    count_in(each.key, @segment(id).text_of(each.key), is_wanted)
  } else {
    0
  }
}

proof fn manuscripts_add_up(archive: Archive, id: SegmentId, is_wanted: fn(Suffix) -> Bool) {
  require archive.is_sound()

  spec listings = archive.catalog.listings.entry_list()
  claim archive.listed(id, is_wanted) == listings.sum(each => archive.share(id, each, is_wanted))

  sealed = archive.segment(id)

  prove every each in listings {
    archive.share(id, each, is_wanted) == sealed.positions.sum(
      position => Int(
        each.value.segment == id and is_wanted_in(sealed, position, each.key, is_wanted)
      )
    )
  } by {
    if each.value.segment == id { letters_add_up(sealed, each.key, is_wanted) }
  }

  sum_by_rows_or_columns(
    sealed.positions,
    listings,
    (position, each) => Int(
      each.value.segment == id and is_wanted_in(sealed, position, each.key, is_wanted)
    ),
    position => Int(archive.is_current(id, position) and is_wanted(sealed.suffix(position))),
    each => archive.share(id, each, is_wanted),
  )
}

spec fn is_in(sealed: Sealed, position: Int, name: Name) -> Bool {
  sealed.owner(position) is some(index) and sealed.entries[index].name == name
}

spec fn is_wanted_in(
  sealed: Sealed,
  position: Int,
  name: Name,
  is_wanted: fn(Suffix) -> Bool,
) -> Bool {
  is_in(sealed, position, name) and is_wanted(sealed.suffix(position))
}

proof fn letters_add_up(sealed: Sealed, name: Name, is_wanted: fn(Suffix) -> Bool) {
  require sealed.is_sound()
  claim count_in(name, sealed.text_of(name), is_wanted)
    == sealed.positions.sum(position => Int(is_wanted_in(sealed, position, name, is_wanted)))

  if sealed.index_of(name) is some(index) {
    (first, text) = (sealed.entries[index].first_position, sealed.texts[index])
    places = range_list(0, text.size)
    prove every position in sealed.positions {
      Int(is_wanted_in(sealed, position, name, is_wanted))
        == places.sum(at => Int(position == first + at and is_wanted(sealed.suffix(position))))
    } by {
      sum_of_one(
        places,
        position - first,
        at => Int(position == first + at and is_wanted(sealed.suffix(position))),
      )
    }

    prove every at in places {
      Int(is_wanted(sealed.suffix(first + at))) == sealed.positions.sum(
        position => Int(position == first + at and is_wanted(sealed.suffix(position)))
      )
    } by {
      letter_is_listed_once(sealed, index, at)
    }

    sum_by_rows_or_columns(
      sealed.positions,
      places,
      (position, at) => Int(position == first + at and is_wanted(sealed.suffix(position))),
      position => Int(is_wanted_in(sealed, position, name, is_wanted)),
      at => Int(is_wanted(sealed.suffix(first + at))),
    )
    prove every at in places {
      sealed.suffix(first + at) == Suffix { letters: text[at..], name: name.bytes }
    }
  }
}

proof fn letter_is_listed_once(sealed: Sealed, index: Int, at: Int) {
  require sealed.is_sound(), 0 <= index < sealed.entries.size, 0 <= at < sealed.texts[index].size
  claim any position in sealed.positions { position == sealed.entries[index].first_position + at }
  claim sealed.positions.all_distinct(position => position)
}

proof fn sum_of_one<T: Exact>(items: [T], at: Int, value: fn(T) -> Int) {
  require every i, item in items { i == at or value(item) == 0 }
  claim items.sum(value) == if 0 <= at < items.size { value(items[at]) } else { 0 }
}
