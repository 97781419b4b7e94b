test "a segment is in use until its last transcription is replaced or removed" {
  var catalog = Catalog.new(char_table.standard())
  catalog.add_segment([Manuscript { name: "b", text: "" }, Manuscript { name: "a", text: "" }], 11)
  catalog.add_segment([Manuscript { name: "a", text: "revised" }], 22)
  expect catalog.names_in(1) == ["b"] and catalog.names_in(2) == ["a"]
  expect catalog.segments().keys().sorted() == [1, 2]
  expect catalog.fingerprint(1) == 11 and catalog.fingerprint(2) == 22

  catalog.remove("b")
  expect catalog.segments().keys() == [2]
  expect bytes.try_decode<Catalog>(bytes.encode(catalog)) == catalog
}
