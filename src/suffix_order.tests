// Two texts of 1,024 letters differ just at `slips`.
fn true_length(slips: [Position], start: Position) -> u32 {
  (slips.filter(slip => slip >= start).min() else 1024) - start
}

test "remembering never changes a length" (slips: [u8; 4], starts: List<u8>) {
  positions = slips.map(slip => Position(slip))
  var comparer = Comparer.new()
  for start in starts + slips + starts {
    length = true_length(positions, start)
    expect comparer.shared_length(start, u32(start) + 7, limit => min(length, limit)) == length
    expect comparer.shared_length(start, u32(start) + 8, _ => 0) == 0
  }
}

test "a long shared passage is read once" {
  var comparer = Comparer.new(), letters_read = 0
  for start in [u32(500), 900, 100, 300, 0, 1000] {
    length = comparer.shared_length(start, start, limit => {
      measured = min(true_length([], start), limit)
      letters_read += measured
      measured
    })

    expect length == 1024 - start
  }

  expect letters_read == 1024
}
