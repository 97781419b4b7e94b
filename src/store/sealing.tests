import system { FakeDisk }
import ../search

with Fs, Disk, FileInfo, FileControl = FakeDisk.new()

test "a large batch becomes several segments, and no manuscript is split" {
  store = new_store(segment_bytes: 4)
  store.add_named(["aa", "bb", "c", "dddddd", "e"])
  expect store.placement() == [1, 1, 2, 3, 4]
}

test "small batches are merged as they pile up" {
  store = new_store(segment_bytes: 1000)
  for number in 10..75 { store.add_named(["{number}"]) }
  expect store.read_catalog().segment_sizes().values().sorted() == [2, 128]
  for number in 10..75 { expect store.transcription("{number}") == "{number}" }
}

test "a stored manuscript may have the characters that are refused in a new file" {
  store = new_store(segment_bytes: 100)
  text = "\u{FEFF}ᠬᠠᠷ\u{180E}ᠠ\r\n\u{0}\u{18}\t𑙠"
  names: List<Name> = ["a", "b"]
  store.add(Map.of(names, name => (name, name)), false, _ => text)
  store.merge()
  store.set_table(char_table.parse("U+0009"))
  expect store.transcription("a") == text and search.count(store, "\u{0}\u{18}𑙠") == 2

  store.add_named(["a"])
  store.remove(Set.of(["b"]))
  expect search.count(store, "\u{18}") == 0
}
