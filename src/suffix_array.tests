type Symbol = u8 where it < 3

test "the check rejects a position that's missing, repeated or outside the text" {
  expect passes_check([0, 0], [1, 0])
  expect not passes_check([0, 0], [1])
  expect not passes_check([0, 0], [1, 1])
  expect not passes_check([0, 0], [2, 0])
}

test "the check accepts what the sort gives, and no swap of it" (
  symbols: List<Symbol>,
  i: u8,
  j: u8,
) {
  text = symbols.map(symbol => u32(symbol))
  var order = build(text, 3)
  if i != j and max(i, j) < order.size {
    order.swap(i, j)
    expect not passes_check(text, order)
  }
}
