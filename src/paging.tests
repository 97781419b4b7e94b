type RunIndex = Int where 0 <= it < 4

test "a page is the same however the items are dealt into runs" (dealt: List<RunIndex>) {
  var runs = List.filled(4, List<Int>())
  for item, run in dealt { runs[run].push(item) }
  items = List.filled_by(dealt.size, item => item)
  for skip in 0..dealt.size + 2 {
    places = page(
      runs.map(run => Size(run.size)),
      skip,
      3,
      (a, b) => runs[a.run][a.index] < runs[b.run][b.index],
    )
    expect places.map(place => runs[place.run][place.index])
      == items.filter(item => skip <= item < skip + 3)
  }
}

test "with no runs, every page is empty" {
  expect page([], each(0, 5), 3, (_, _) => true).is_empty()
}

test "a page a billion items in takes few comparisons" {
  var comparisons = 0
  places = page([1 << 30, 1 << 30, 1 << 30], 1_000_000_000, 1, (a, b) => {
    comparisons += 1
    (a.index, a.run) < (b.index, b.run)
  })

  expect places == [Place { run: 1, index: 333_333_333 }]
  expect comparisons < 200
}
