// The segments are numbered from 1, and a segment holds 8,000 bytes.
fn due(sizes: [Size]) -> List<SegmentId>? {
  var by_id = Map<SegmentId, Size>()
  for index, size in sizes { by_id[index + 1] = size }
  due_group(by_id, 8000)
}

test "eight segments of similar size are merged, and the others are left alone" {
  expect due([10, 10, 10, 500, 10, 10, 10, 63]) is none
  expect due([10, 10, 10, 500, 10, 10, 10, 63, 8]) == [1, 2, 3, 5, 6, 7, 8, 9]
}

test "segments are only merged if they fit in one" {
  expect due([1000; 8]) is not none
  expect due([1001; 8]) is none
}
