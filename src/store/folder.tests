import codec
import system { FakeDisk }
import ../search

with Fs, Disk, FileInfo, FileControl = FakeDisk.new()

// The files of a store from before there were fingerprints. Its one manuscript, a, is "banana".
const early_catalog: Text =
  "83abd436e150e502811468a402c090f8bb190b18190d18190e18190e18190f18190f18190c20190d2062416182"
    + "25b1fcfa0106a9b6b5a1"

const early_segment: Text =
  "62616e616e6100000000010000000100000006000000010000000700000000006200006100006e00006100006e"
    + "000061050000000300000001000000000000000400000002000000824010abed82f461fcfa18301818a1057608"
    + "5922df30fecb3cd70082f461fcfa0006416182f461fcfa181e1282f461fcfa06181848000000000000008282ad"
    + "fb"

fn early_store() -> Store {
  store = Store { folder: "db" }
  for (path, hex) in [("db/catalog", early_catalog), ("db/segment-1", early_segment)] {
    Fs.files[path] = codec.from_hex(hex) else panic("it's hexadecimal")
  }

  store
}

test "a store from before there were same and gap lines can take them, and lose them again" {
  store = early_store()
  expect store.read_catalog().rules == char_table.standard() and search.count(store, "ana") == 2
  store.set_table(char_table.parse("same U+70 U+62\ngap U+61 U+6E"))
  expect search.count(store, "ana") == 1 and search.count(store, "pn") == 1
  store.set_table(char_table.standard())
  expect search.count(store, "ana") == 2 and search.count(store, "pn") == 0
}

test "a store without fingerprints can be read and changed, and merging gives it them" {
  store = early_store()
  store.add_named(["b"])
  expect store.transcription("a") == "banana" and store.faults().is_empty()
  store.merge()
  expect store.transcription("a") == "banana" and store.placement() == [3, 3]
  expect store.read_catalog().fingerprint(3) != block_file.no_fingerprint
}

test "a catalog that's partly overwritten by an earlier one is damaged" {
  store = new_store(segment_bytes: 10_000)
  store.add_named(List.filled_by(200, number => Name("leaf-{100 + number}")))
  earlier = io.read("db/catalog")
  store.add_named(["leaf-100", "leaf-299"])
  io.open_to_write("db/catalog").write_at(1024, earlier[1024..])
  expect store.read_catalog() fails block_file.Damaged { .. }
}
