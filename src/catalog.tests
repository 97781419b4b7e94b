test "a segment is in use until its last transcription is replaced or removed" {
  var catalog = Catalog.new(ignore_table.standard())
  catalog.add_segment([Manuscript { name: "b", text: "" }, Manuscript { name: "a", text: "" }])
  catalog.add_segment([Manuscript { name: "a", text: "revised" }])
  expect catalog.names_in(1) == ["b"] and catalog.names_in(2) == ["a"]
  expect catalog.segments().keys().sorted() == [1, 2]

  catalog.remove("b")
  expect catalog.segments().keys() == [2]
  expect bytes.try_decode<Catalog>(bytes.encode(catalog)) == catalog
}
