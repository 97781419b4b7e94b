// Puts the matches of several segments in one order, and picks out those on a page.
part of search

// There's one for each pair of runs, by their indexes.
type Comparers = Map<(Size, Size), Comparer>

// One run's matches, from the index `start` on, have kept coming before another run's match at the
// index `loser`. All those below `known_end` are known to.
data Streak { loser: Size, start: Size, known_end: Size }

// The latest for each pair of runs, by the winner's index and the loser's.
type Streaks = Map<(Size, Size), Streak>

fn places_on_page(runs: [Run], skip: Size, size: Size) -> List<Place> {
  claim if succeeds {
    result.size == min(size, max(runs.sum(run => run.positions.size) - skip, 0))
  }

  claim every archive: Archive {
    lists = suffix_lists(runs, archive)
    if succeeds and are_read_from(runs, archive) and can_merge(lists) {
      every i, place in result { has_rank(lists, place, skip + i) }
    }
  }

  sizes = runs.map(run => Size(run.positions.size))
  places = merge_page(runs, sizes, skip, size)
  prove every archive: Archive {
    every i, place in places {
      lists = suffix_lists(runs, archive)
      if are_read_from(runs, archive) and can_merge(lists) { has_rank(lists, place, skip + i) }
    }
  } by {
    merging = suffix_lists(runs, archive)
    first_items_come_first(merging, sizes, skip + i)
    first_items_come_first(merging, sizes, skip + i + 1)
    prove paging.is_clean_cut(first_items(merging, skip + i), sizes)
    prove paging.is_clean_cut(first_items(merging, skip + i + 1), sizes)
    rank_is_between_cuts(
      merging,
      sizes,
      place,
      first_items(merging, skip + i),
      first_items(merging, skip + i + 1),
    )
  }

  places
}

fn merge_page(runs: [Run], sizes: [Size], skip: Size, size: Size) -> List<Place> {
  claim every archive: Archive {
    lists = suffix_lists(runs, archive)
    if succeeds and are_read_from(runs, archive) and can_merge(lists) {
      has_compared_rightly(lists)
    }
  }

  var comparers = Comparers(), streaks = Streaks()
  places =
    paging.page(sizes, skip, size, (a, b) => is_before(runs, edit comparers, edit streaks, a, b))

  // The prover takes this as the invariant of paging's loops. It can't be stated in the closure,
  // where a step doesn't see the earlier reads.
  prove every archive: Archive {
    lists = suffix_lists(runs, archive)
    if are_read_from(runs, archive) and can_merge(lists) {
      are_right(comparers, runs, archive)
        and are_true(streaks, lists)
        and has_compared_rightly(lists)
    }
  }

  places
}

// Where a formula is repeated, thousands of one run's matches may come before the same match of
// another, and each comparison would read through the repeats. So a run that keeps winning looks
// ahead by the length of its streak, which settles all the matches in between.
fn is_before(
  runs: [Run],
  edit comparers: Comparers,
  edit streaks: Streaks,
  a: Place,
  b: Place,
) -> Bool {
  require a.run != b.run
  claim every archive: Archive {
    lists = suffix_lists(runs, archive)
    if succeeds
        and are_read_from(runs, archive)
        and can_merge(lists)
        and are_right(old comparers, runs, archive)
        and are_true(old streaks, lists) {
      result == item(lists, a).is_before(item(lists, b))
        and are_right(comparers, runs, archive)
        and are_true(streaks, lists)
    }
  }

  if is_known_before(streaks, a, b) { return true }
  if is_known_before(streaks, b, a) { return false }
  answer = is_text_before(runs, edit comparers, a, b)
  (winner, loser) = if answer { (a, b) } else { (b, a) }
  var streak = Streak { loser: loser.index, start: winner.index, known_end: winner.index + 1 }
  if streak_against(streaks, winner.run, loser) is some(so_far) and so_far.start < winner.index {
    index = min(2 * winner.index - so_far.start, runs[winner.run].positions.size - 1)
    if is_text_before(runs, edit comparers, Place { run: winner.run, index }, loser) {
      streak = Streak { ..so_far, known_end: index + 1 }
    }
  }

  prove every archive: Archive {
    lists = suffix_lists(runs, archive)
    if are_read_from(runs, archive)
        and can_merge(lists)
        and are_right(old comparers, runs, archive) {
      all_come_before(lists, winner.run, streak.known_end, loser)
    }
  } by {
    last = Place { run: winner.run, index: streak.known_end - 1 }
    earlier_items_win_too(suffix_lists(runs, archive), last, loser)
  }

  streaks[(winner.run, loser.run)] = streak
  answer
}

fn streak_against(streaks: Streaks, run: Size, loser: Place) -> Streak? {
  streak = try streaks.get((run, loser.run))
  if streak.loser == loser.index { streak } else { none }
}

fn is_known_before(streaks: Streaks, a: Place, b: Place) -> Bool {
  streak_against(streaks, a.run, b) is some(streak) and a.index < streak.known_end
}

fn is_text_before(runs: [Run], edit comparers: Comparers, a: Place, b: Place) -> Bool {
  claim every archive: Archive {
    lists = suffix_lists(runs, archive)
    if succeeds and are_read_from(runs, archive) and are_right(old comparers, runs, archive) {
      result == item(lists, a).is_before(item(lists, b)) and are_right(comparers, runs, archive)
    }
  }

  ours = runs[a.run]
  theirs = runs[b.run]
  edit comparer = comparers.get_or_insert((a.run, b.run), Comparer.new())
  comparer.is_before(
    ours.segment,
    ours.positions[a.index],
    theirs.segment,
    theirs.positions[b.index],
  )
}
