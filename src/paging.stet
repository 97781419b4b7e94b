// Takes one page from the merge of several sorted runs, without merging all that comes before it.

// The item at `index` in one of the runs.
pub data Place { run: Size, index: Size }

// Returns up to `count` items of the merged order, after the first `skip`. `sizes` has the size of
// each run, and `is_before` is a total order.
pub fn page<E>(
  sizes: [Size],
  skip: Size,
  count: Size,
  is_before: fn(Place, Place) -> Bool fails E,
) -> List<Place> {
  var passed = List.filled(sizes.size, Size(0)), skipped = 0
  while skipped < skip {
    // If every run looks this far ahead, they see no more items than are left to skip. So the least
    // item that any of them reaches still comes before the page.
    stride = max((skip - skipped) / max(sizes.size, 1), 1)
    least = least_ahead(sizes, passed, stride, is_before) else return []
    skipped += least.index + 1 - passed[least.run]
    passed[least.run] = least.index + 1
  }

  var places = List<Place>()
  while places.size < count {
    least = least_ahead(sizes, passed, 1, is_before) else break
    places.push(least)
    passed[least.run] = least.index + 1
  }

  places
}

// Looks `stride` items ahead in each unfinished run, or to its last, and returns the least of
// those.
fn least_ahead<E>(
  sizes: [Size],
  passed: [Size],
  stride: Size,
  is_before: fn(Place, Place) -> Bool fails E,
) -> Place? {
  var least: Place? = none
  for run, size in sizes {
    if passed[run] == size { continue }
    ahead = Place { run, index: min(passed[run] + stride, size) - 1 }
    if least is some(other) and is_before(other, ahead) { continue }
    least = ahead
  }

  least
}
