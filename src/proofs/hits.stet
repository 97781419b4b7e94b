// Why a match's place among the runs is its place among all the occurrences in the store.
part of search

spec fn are_runs_of(runs: [Run], archive: Archive, ids: [SegmentId], pattern: Pattern) -> Bool {
  runs.size == ids.size and every i, run in runs {
    run.segment.id() == ids[i]
      and run.segment.is_open_on(archive.segment(ids[i]))
      and run.positions == archive.matches(ids[i], pattern)
  }
}

// The hit names this position's manuscript, and has the right passage if the letters fit there.
spec fn Hit.is_from(
  self,
  sealed: Sealed,
  position: Position,
  letters: [Char],
  context: Size,
) -> Bool {
  sealed.owner(position) is some(index)
    and @manuscript == sealed.entries[index].name
    and if 0 < letters.size <= sealed.suffix(position).letters.size {
      segments.is_passage_at(@passage, sealed, position, letters.size, context)
    }
}

spec fn Hit.is_at(
  self,
  place: Place,
  runs: [Run],
  archive: Archive,
  letters: [Char],
  context: Size,
) -> Bool {
  runs.get(place.run) is some(run)
    and run.positions.get(place.index) is some(position)
    and @is_from(run.file(archive), position, letters, context)
}

proof fn runs_add_up(runs: [Run], archive: Archive, ids: [SegmentId], pattern: Pattern) {
  require archive.is_sound(), archive.has_segments(ids), are_runs_of(runs, archive, ids, pattern)
  claim runs.sum(run => run.positions.size) == archive.occurrences(pattern)

  archives.matches_add_up(archive, ids, pattern)
}

proof fn runs_can_merge(runs: [Run], archive: Archive, ids: [SegmentId], pattern: Pattern) {
  require archive.has_segments(ids), are_runs_of(runs, archive, ids, pattern)
  claim can_merge(suffix_lists(runs, archive))

  lists = suffix_lists(runs, archive)
  prove every r, list in lists {
    every j in 0..list.size {
      every i in 0..j { list[i].is_before(list[j]) }
    }
  } by {
    matches_are_sorted(archive, ids[r], pattern)
  }

  prove every r in 0..lists.size {
    every q in 0..r {
      every i, a in lists[q] {
        every j, b in lists[r] { a.name != b.name }
      }
    }
  } by {
    match_is_current(archive, ids[q], pattern, i)
    match_is_current(archive, ids[r], pattern, j)
  }
}

proof fn matches_are_sorted(archive: Archive, id: SegmentId, pattern: Pattern) {
  spec sealed = archive.segment(id)
  spec found = archive.matches(id, pattern)

  require sealed.is_sorted()

  claim every j in 0..found.size {
    every i in 0..j { sealed.suffix(found[i]).is_before(sealed.suffix(found[j])) }
  }
}

proof fn match_is_current(archive: Archive, id: SegmentId, pattern: Pattern, index: Int) {
  require 0 <= index < archive.matches(id, pattern).size

  spec position = archive.matches(id, pattern)[index]
  claim archive.is_current(id, position)
    and archive.is_match(pattern, archive.segment(id).suffix(position))
}

proof fn hit_is_right(
  hit: Hit,
  runs: [Run],
  archive: Archive,
  ids: [SegmentId],
  pattern: Pattern,
  context: Size,
  place: Place,
  rank: Int,
) {
  require archive.is_sound(), archive.has_segments(ids), are_runs_of(runs, archive, ids, pattern)
  require pattern.letters.size > 0, has_rank(suffix_lists(runs, archive), place, rank)
  require hit.is_at(place, runs, archive, pattern.letters, context)
  claim hit.is_right(archive, pattern, context, rank)

  sealed = archive.segment(ids[place.run])
  position = runs[place.run].positions[place.index]
  occurrence = sealed.suffix(position)
  lists = suffix_lists(runs, archive)
  prove item(lists, place) == occurrence

  sums_agree(
    lists,
    list => list.count(other => other.is_before(occurrence)),
    ids,
    id => archive.rank_in(id, pattern, occurrence),
  )
  archives.ranks_add_up(archive, ids, pattern, occurrence)
  prove archive.rank(pattern, occurrence) == rank

  match_is_current(archive, ids[place.run], pattern, place.index)
  if sealed.owner(position) is some(index) {
    archives.current_entry_has_the_text(archive, ids[place.run], index)
  }
}

proof fn sums_agree<A: Exact, B: Exact>(a: [A], f: fn(A) -> Int, b: [B], g: fn(B) -> Int) {
  require a.size == b.size, every i in 0..a.size { f(a[i]) == g(b[i]) }
  claim a.sum(f) == b.sum(g)

  if a.size > 0 { sums_agree(a[..a.size - 1], f, b[..b.size - 1], g) }
}
