// Takes one page from the merge of several sorted runs, without merging all that comes before it.

// The item at `index` in one of the runs.
pub data Place { run: Size, index: Size }

// A cut takes the first `cut[run]` items of each run.
pub spec fn is_within(place: Place, cut: [Size]) -> Bool {
  place.run < cut.size and place.index < cut[place.run]
}

// Every comparison so far has put the items within the cut before all the others. A correct
// comparison does that if they're the first `cut.sum()` items of the merged order.
pub spec fn is_clean_cut(cut: [Size], sizes: [Size]) -> Bool {
  fits_in(cut, sizes) and every compare(a, b, _) returned is_before {
    if is_within(a, sizes) and is_within(b, sizes) and is_within(a, cut) != is_within(b, cut) {
      is_before == is_within(a, cut)
    }
  }
}

pub spec fn fits_in(inner: [Size], outer: [Size]) -> Bool {
  inner.size == outer.size and every run in 0..inner.size { inner[run] <= outer[run] }
}

// Returns up to `count` items of the merged order, after the first `skip`. `sizes` has the size of
// each run, and `is_before` is a total order.
pub fn page<E>(
  sizes: [Size],
  skip: Size,
  count: Size,
  is_before: fn(Place, Place) -> Bool fails E,
) -> List<Place> {
  claim if succeeds { result.size == min(count, max(sizes.sum() - skip, 0)) }
  claim if succeeds {
    every place in result { is_within(place, sizes) }
  }

  // Item i is among the first skip + i + 1 of the merged order, and not among the first skip + i.
  claim if succeeds {
    every cut: [Size] {
      if is_clean_cut(cut, sizes) and cut.sum() >= skip {
        every i, place in result { is_within(place, cut) == (skip + i < cut.sum()) }
      }
    }
  }

  var passed = cut_after(sizes, skip, is_before), places = List<Place>()
  while places.size < count {
    invariant passed.sum() == min(skip, sizes.sum()) + places.size
    invariant every cut: [Size] {
      if is_clean_cut(cut, sizes) and cut.sum() >= skip {
        (if cut.sum() >= passed.sum() { fits_in(passed, cut) } else { fits_in(cut, passed) })
          and every i, place in places { is_within(place, cut) == (skip + i < cut.sum()) }
      }
    }

    least = least_ahead(sizes, passed, 1, is_before) else break
    places.push(least)
    passed[least.run] = least.index + 1
  }

  places
}

// Returns how many of the first `skip` items are in each run.
fn cut_after<E>(
  sizes: [Size],
  skip: Size,
  is_before: fn(Place, Place) -> Bool fails E,
) -> List<Size> {
  claim if succeeds {
    fits_in(result, sizes) and result.sum() == min(skip, sizes.sum())
  }

  claim if succeeds {
    every cut: [Size] {
      if is_clean_cut(cut, sizes) and cut.sum() >= skip { fits_in(result, cut) }
    }
  }

  var passed = List.filled(sizes.size, Size(0)), skipped = 0
  while skipped < skip {
    invariant fits_in(passed, sizes) and skipped == passed.sum() and skipped <= skip

    // Nothing that has been passed belongs on the page, or after it.
    invariant every cut: [Size] {
      if is_clean_cut(cut, sizes) and cut.sum() >= skip { fits_in(passed, cut) }
    }

    // If every run looks this far ahead, they see no more items than are left to skip. So the least
    // item that any of them reaches still comes before the page.
    stride = max((skip - skipped) / max(sizes.size, 1), 1)
    least = least_ahead(sizes, passed, stride, is_before) else break
    prove every cut: [Size] {
      if is_clean_cut(cut, sizes) and cut.sum() >= skip { is_within(least, cut) }
    } by {
      // A cut that stopped short of every run's lookahead would have fewer than `skip` items.
      short_cut_is_small(passed, cut, stride)
    }

    skipped += least.index + 1 - passed[least.run]
    passed[least.run] = least.index + 1
  }

  passed
}

// Looks `stride` items ahead in each unfinished run, or to its last, and returns the least of
// those.
fn least_ahead<E>(
  sizes: [Size],
  passed: [Size],
  stride: Size,
  is_before: fn(Place, Place) -> Bool fails E,
) -> Place? {
  proved require fits_in(passed, sizes) and stride >= 1
  claim if succeeds and result is none { passed == sizes }
  claim if succeeds and result is some(found) {
    is_within(found, sizes) and passed[found.run] <= found.index < passed[found.run] + stride
  }

  claim if succeeds and result is some(found) {
    every cut: [Size] {
      if is_clean_cut(cut, sizes) and not is_within(found, cut) {
        every run in 0..sizes.size { cut[run] < passed[run] + stride }
      }
    }
  }

  var least: Place? = none
  for run, size in sizes {
    invariant if least is none {
      every r in 0..run { passed[r] == sizes[r] }
    }

    invariant if least is some(found) {
      is_within(found, sizes) and passed[found.run] <= found.index < passed[found.run] + stride
    }

    invariant if least is some(found) {
      every cut: [Size] {
        if is_clean_cut(cut, sizes) and not is_within(found, cut) {
          every r in 0..run { cut[r] < passed[r] + stride }
        }
      }
    }

    if passed[run] == size { continue }
    ahead = Place { run, index: min(passed[run] + stride, size) - 1 }
    if least is some(other) and compare(other, ahead, is_before) { continue }
    least = ahead
  }

  least
}

// Claims ask about these calls, so that they also cover a comparison that reads files.
fn compare<E>(a: Place, b: Place, is_before: fn(Place, Place) -> Bool fails E) -> Bool {
  is_before(a, b)
}

proof fn fitting_cut_is_smaller(inner: [Size], outer: [Size]) {
  about fits_in(inner, outer)
  claim if fits_in(inner, outer) { inner.sum() < outer.sum() or inner == outer }

  if inner.size > 0 and outer.size > 0 {
    fitting_cut_is_smaller(inner[..inner.size - 1], outer[..outer.size - 1])
  }
}

proof fn short_cut_is_small(passed: [Size], cut: [Size], stride: Int) {
  claim if passed.size == cut.size
      and (every run in 0..cut.size { cut[run] < passed[run] + stride }) {
    cut.sum() <= passed.sum() + cut.size * (stride - 1)
  }

  if passed.size > 0 and cut.size > 0 {
    short_cut_is_small(passed[..passed.size - 1], cut[..cut.size - 1], stride)
  }
}
