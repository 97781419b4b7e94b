import system { FakeDisk }

with Fs, Disk, FileInfo, FileControl = FakeDisk.new()

fn sample(size: Size) -> List<u8> { List.filled_by(size, at => u8(at % 251)) }

// Saves three blocks, spoils the file, and reads it.
fn read_after(spoil: fn(edit List<u8>)) -> List<u8> {
  save("file", 7, sample(2500))
  var saved = io.read("file")
  spoil(edit saved)
  io.save("file", saved)
  open("file", 7).read_all()
}

test "any piece reads back, wherever the blocks end" {
  contents = sample(each(1, 1019, 1020, 1021, 2040, 2500))
  save("file", 7, contents)
  file = open("file", 7)
  expect file.read_all() == contents
  for start in 0..=contents.size by 170 {
    extent = Extent { start: 0, size: contents.size }.part(start, 1100)
    expect file.read(extent) == contents[start..].first_items(1100)
  }
}

test "a changed byte is noticed" (at: u16) {
  expect read_after((edit saved) => saved[Int(at) % 2512] ^= 1) fails Damaged { .. }
}

test "a file that was cut short is noticed, even between blocks" {
  size = each(0, 3, 5, 1024, 1025, 2048, 2511)
  expect read_after((edit saved) => saved.truncate(size)) fails Damaged { .. }
}

test "blocks that changed places are noticed" {
  expect read_after((edit saved) => saved[..2048].rotate_left(1024)) fails Damaged { .. }
}

test "another file in this one's place is noticed" {
  save("file", 7, sample(10))
  expect open("file", 8).read_all() fails Damaged { .. }
}
