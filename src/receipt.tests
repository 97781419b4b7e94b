import ./char_table

// The receipt that an earlier build would have written with this catalog.
pub fn early_receipt(catalog: Catalog) -> Receipt {
  fingerprints = Map.of(catalog.segments().keys(), id => (id, catalog.fingerprint(id)))
  Receipt { next_segment: catalog.next_segment, fingerprints, origin: none }
}

test "a receipt that lacks the store's path isn't taken for an earlier build's" {
  catalog = Catalog(char_table.standard())
  is_early = each(false, true)
  saved = bytes.encode(if is_early { early_receipt(catalog) } else { Receipt(catalog, none) })
  expect bytes.try_decode<Receipt>(saved)?.is_from_earlier_build() == is_early
}
