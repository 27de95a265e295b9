fn count_in(counts: Counts, lane: Lane) -> Int {
  var count = 0
  for bit in 0..count_bits { count += Int(has_lane(counts[bit], lane)) << bit }
  count
}

test "each lane adds and compares its own counts" (a: Counts, b: Counts, ones: [Lanes; 4]) {
  var sums = copy a, raised = copy a
  (sum_wrapped, raise_wrapped) = (add_counts(edit sums, b), add_four(edit raised, ones))
  for lane in 0..512 by 7 {
    (first, second) = (count_in(a, lane), count_in(b, lane))
    expect count_in(sums, lane) + 32 * Int(has_lane(sum_wrapped, lane)) == first + second
    expect count_in(raised, lane) + 32 * Int(has_lane(raise_wrapped, lane))
      == first + ones.count(lanes => has_lane(lanes, lane))
    expect has_lane(above(a, b), lane) == (first > second)
  }
}

test "a lane's byte has its bit from each row" (rows: [Lanes; 8]) {
  var transposed = copy rows
  transpose(edit transposed)
  for lane in 0..512 by 7 {
    for i in 0..8 {
      expect (byte_of(transposed, lane) >> i) & 1 == u8(has_lane(rows[i], lane))
    }
  }
}

test "lanes are visited in order" (lanes: Lanes) {
  var visited = List<Lane>()
  list(lanes, edit visited)
  expect visited == List.filled_by(512, i => i).filter(lane => has_lane(lanes, lane))
}
