import system { FakeDisk }

with Fs, Disk, FileInfo, FileControl = FakeDisk.new()

fn sample(size: Size) -> List<u8> { List.filled_by(size, at => u8(at % 251)) }

// Saves three blocks, spoils the file, and reads it.
fn read_after(spoil: fn(edit List<u8>)) -> List<u8> {
  fingerprint = save("file", 7, sample(2500))
  var saved = io.read("file")
  spoil(edit saved)
  io.save("file", saved)
  open("file", 7, fingerprint).read_all()
}

test "any piece reads back, wherever the blocks end" {
  contents = sample(each(1, 1019, 1020, 1021, 2040, 2500))
  fingerprint = save("file", 7, contents)
  file = open("file", 7, fingerprint)
  expect file.read_all() == contents
  for start in 0..=contents.size by 170 {
    extent = Extent { start: 0, size: contents.size }.part(start, 1100)
    expect file.read(extent) == contents[start..].first_items(1100)
  }
}

// The claims about searches take this for granted.
test "any contents read back as they were saved" (
  pattern: List<u8>,
  size: u16,
  start: u16,
  length: u16,
) {
  cycle = pattern + [u8(0)]
  contents = List.filled_by(Int(size) % 5000 + 1, at => cycle[at % cycle.size] +% u8.wrap(at / 7))
  fingerprint = save("file", 7, contents)
  file = open("file", 7, fingerprint)
  expect file.size == contents.size
  extent = Extent { start: 0, size: file.size }.part(Int(start) % (file.size + 1), length)
  expect file.read(extent) == contents[extent.start..].first_items(length)
  expect file.read(Extent {
    start: extent.start,
    size: file.size - extent.start + 1,
  }) fails Damaged { .. }
}

test "a changed byte is noticed" (at: u16) {
  expect read_after((edit saved) => saved[Int(at) % 2512] ^= 1) fails Damaged { .. }
}

test "a file that was cut short is noticed, even between blocks" {
  size = each(0, 3, 5, 1024, 1025, 2048, 2511)
  expect read_after((edit saved) => saved.truncate(size)) fails Damaged { .. }
}

test "blocks that changed places are noticed" {
  expect read_after((edit saved) => saved[..2048].rotate_left(1024)) fails Damaged { .. }
}

test "another file in this one's place is noticed" {
  fingerprint = save("file", 7, sample(10))
  expect open("file", 8, fingerprint).read_all() fails Damaged { .. }
  _ = save("file", 7, sample(10).reversed())
  expect open("file", 7, fingerprint).read_all() fails Damaged { .. }
}

fn read_unrecorded() -> List<u8> { open_unrecorded("file", 7).read_all() }

test "a file can be read without its fingerprint, unless it was cut short" {
  contents = sample(each(1, 1020, 1021, 2500))
  _ = save("file", 7, contents)
  expect read_unrecorded() == contents
  saved = io.read("file")
  io.save("file", saved[..saved.size - each(1..=5)])
  expect read_unrecorded() fails Damaged { .. }
}
