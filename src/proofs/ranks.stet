// Why paging with the real comparison puts each match at its place in the merged order.
part of search

spec fn Run.file(self, archive: Archive) -> Sealed { archive.segment(@segment.id()) }

spec fn are_read_from(runs: [Run], archive: Archive) -> Bool {
  every run in runs {
    run.segment.reads_as(run.file(archive))
      and identical(run.file(archive).rules, archive.catalog.rules)
  }
}

spec fn are_right(comparers: Comparers, runs: [Run], archive: Archive) -> Bool {
  every (a, b), comparer in comparers {
    a < runs.size
      and b < runs.size
      and comparer.is_right_about(runs[a].file(archive), runs[b].file(archive))
  }
}

spec fn are_true(streaks: Streaks, lists: [List<Suffix>]) -> Bool {
  every (winning, losing), streak in streaks {
    all_come_before(lists, winning, streak.known_end, Place { run: losing, index: streak.loser })
  }
}

spec fn all_come_before(lists: [List<Suffix>], run: Size, end: Size, loser: Place) -> Bool {
  every index in 0..end {
    item(lists, Place { run, index }).is_before(item(lists, loser))
  }
}

// A run is sorted, so one comparison settles all that's earlier in the winner's.
proof fn earlier_items_win_too(lists: [List<Suffix>], winner: Place, loser: Place) {
  require can_merge(lists), winner.run != loser.run
  require winner.run < lists.size and winner.index < lists[winner.run].size <= Size.max_items()
  require loser.run < lists.size and loser.index < lists[loser.run].size
  require not item(lists, loser).is_before(item(lists, winner))
  claim all_come_before(lists, winner.run, winner.index + 1, loser)
}

// The suffix at each match in each run.
spec fn suffix_lists(runs: [Run], archive: Archive) -> [List<Suffix>] {
  opaque

  claim result.size == runs.size
  claim every r, run in runs {
    result[r].size == run.positions.size
      and every i, position in run.positions { result[r][i] == run.file(archive).suffix(position) }
  }

  runs.map(run => run.positions.map(position => run.file(archive).suffix(position)))
}

spec fn item(lists: [List<Suffix>], place: Place) -> Suffix {
  lists.get(place.run)?.get(place.index) else Suffix { letters: [], name: [] }
}

spec fn has_compared_rightly(lists: [List<Suffix>]) -> Bool {
  every paging.compare(a, b, _) returned answer {
    answer == item(lists, a).is_before(item(lists, b))
  }
}

// Each list is sorted, and no two of them share a manuscript.
spec fn can_merge(lists: [List<Suffix>]) -> Bool {
  opaque

  (every list in lists {
    every j in 0..list.size {
      every i in 0..j { list[i].is_before(list[j]) }
    }
  })
    and every r in 0..lists.size {
      every q in 0..r {
        every a in lists[q] {
          every b in lists[r] { a.name != b.name }
        }
      }
    }
}

// Just `rank` items come before the one at this place.
spec fn has_rank(lists: [List<Suffix>], place: Place, rank: Int) -> Bool {
  opaque

  place.run < lists.size
    and place.index < lists[place.run].size
    and lists.sum(list => list.count(other => other.is_before(item(lists, place)))) == rank
}

spec fn are_sizes(lists: [List<Suffix>], sizes: [Size]) -> Bool {
  lists.size == sizes.size and every run, list in lists { list.size == sizes[run] }
}

spec fn comes_first(lists: [List<Suffix>], sizes: [Size], cut: [Size]) -> Bool {
  fits_in(cut, sizes) and every a: Place {
    every b: Place {
      if is_within(a, cut) and is_within(b, sizes) and not is_within(b, cut) {
        item(lists, a).is_before(item(lists, b)) and not item(lists, b).is_before(item(lists, a))
      }
    }
  }
}

// The cut that a plain merge makes by taking `taken` items, one at a time.
spec fn first_items(lists: [List<Suffix>], taken: Int) -> [Size] {
  opaque

  decreases max(taken, 0)
  claim result.size == lists.size

  if taken <= 0 { return lists.map(_ => Size(0)) }
  cut = first_items(lists, taken - 1)
  run = least_run(lists, cut, lists.size) else return cut
  cut.with_item_at(run, Size(min(cut[run] + 1, 1 << 56)))
}

// Which of the first `run_count` runs has the least item that's outside the cut.
spec fn least_run(lists: [List<Suffix>], cut: [Size], run_count: Int) -> Int? {
  require cut.size == lists.size, 0 <= run_count <= lists.size
  claim if result is some(least) { 0 <= least < run_count and cut[least] < lists[least].size }
  claim every run in 0..run_count {
    if cut[run] < lists[run].size {
      result is some(least) and not lists[run][cut[run]].is_before(lists[least][cut[least]])
    }
  }

  if run_count == 0 { return none }
  last = run_count - 1
  earlier = least_run(lists, cut, last)
  next = lists[last].get(cut[last]) else return earlier
  if earlier is some(other) and lists[other][cut[other]].is_before(next) { other } else { last }
}

proof fn first_items_come_first(lists: [List<Suffix>], sizes: [Size], taken: Int) {
  require can_merge(lists), are_sizes(lists, sizes), 0 <= taken <= sizes.sum()
  claim comes_first(lists, sizes, first_items(lists, taken))
    and first_items(lists, taken).sum() == taken

  if taken == 0 { return }
  first_items_come_first(lists, sizes, taken - 1)
  cut = first_items(lists, taken - 1)
  if least_run(lists, cut, lists.size) is some(run) {
    prove every b: Place {
      if is_within(b, sizes)
          and not is_within(b, cut)
          and not (b.run == run and b.index == cut[run]) {
        lists[run][cut[run]].is_before(item(lists, b))
      }
    } by {
      prove b.index == cut[b.run] or lists[b.run][cut[b.run]].is_before(item(lists, b))
    }
  }
}

proof fn rank_is_between_cuts(
  lists: [List<Suffix>],
  sizes: [Size],
  place: Place,
  without: [Size],
  within: [Size],
) {
  require are_sizes(lists, sizes),
    comes_first(lists, sizes, without),
    comes_first(lists, sizes, within)
  require is_within(place, within), not is_within(place, without), within.sum() == without.sum() + 1
  claim has_rank(lists, place, without.sum())

  counts = lists.map(list => list.count(other => other.is_before(item(lists, place))))
  prove every run in 0..lists.size {
    without[run] <= counts[run] <= within[run] - Int(run == place.run)
  } by {
    list = lists[run]
    prove every index in 0..list.size {
      if list[index].is_before(item(lists, place)) {
        index < within[run]
      } else {
        index >= without[run]
      }
    } by {
      prove item(lists, Place { run, index }) == list[index]
    }

    count_is_between(
      list,
      other => other.is_before(item(lists, place)),
      without[run],
      within[run],
      if run == place.run { place.index } else { -1 },
    )
  }

  sum_is_between(without, counts, within, place.run)
}

// All the items before `low` pass, and none from `high` on, nor the one at `gap`.
proof fn count_is_between(
  list: [Suffix],
  passes: fn(Suffix) -> Bool,
  low: Int,
  high: Int,
  gap: Int,
) {
  require 0 <= low <= list.size, 0 <= high <= list.size
  require every index in 0..list.size {
    if passes(list[index]) { index < high and index != gap } else { index >= low }
  }

  claim low <= list.count(passes) <= high - Int(0 <= gap < high)

  last = list.size - 1
  if last >= 0 {
    count_is_between(list[..last], passes, min(low, last), min(high, last), gap)
  }
}

proof fn sum_is_between(low: [Size], counts: [Int], high: [Size], gap: Int) {
  require low.size == counts.size, high.size == counts.size
  require every run in 0..counts.size { low[run] <= counts[run] <= high[run] - Int(run == gap) }
  claim low.sum() <= counts.sum() <= high.sum() - Int(0 <= gap < counts.size)

  last = counts.size - 1
  if last >= 0 {
    sum_is_between(low[..last], counts[..last], high[..last], gap)
  }
}
