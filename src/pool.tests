test "each position knows how far on the next change is, up to the largest distance" {
  changes = Changes.of(70_000, [69_000, 2, 4])
  expect changes.distances[..6] == [2, 1, 0, 1, 0, 65_535]
  expect changes.distances[68_999] == 1 and changes.distances[69_001] == 65_535
}

test "a run is due if it may win, or if a note was covered on either side of its shift" {
  changes = Changes.of(100, [50])
  quiet = Run { first: 10, partner: 60, span: 9, grade: 299, gaps_start: 0 }
  batch = [
    quiet,
    Run { ..quiet, grade: 300 },
    Run { ..quiet, first: 40 },
    Run { ..quiet, first: 41 },
    Run { ..quiet, partner: 50 },
    Run { ..quiet, partner: 51 },
  ]

  var due = [u8(0); batch_size]
  count = find_due(batch, changes, 300, edit due)
  expect due[..count] == [1, 3, 4]
}
