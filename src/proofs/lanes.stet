// Why three exchanges transpose each square of eight bits by eight.

part of lanes

spec fn pair_of(row: Int, step: Int) -> Int {
  match step {
    1 => row / 2
    2 => row / 4 * 2 + row % 2
    else => row % 4
  }
}

spec fn exchanged(rows: [Lanes; 8], step: Int, mask: u64, i: Int, k: Int) -> u64 {
  require step is 1 | 2 | 4, 0 <= i < 8, 0 <= k < lane_words

  if i & step == 0 {
    return (rows[i][k] & mask) | ((rows[i + step][k] <<% step) & ~mask)
  }

  ((rows[i - step][k] >> step) & mask) | (rows[i][k] & ~mask)
}

spec fn low_bits(word: u64) -> u64 { word & 0x0101_0101_0101_0101 }

spec fn is_transpose(rows: [Lanes; 8], before: [Lanes; 8]) -> Bool {
  every row in 0..8 {
    every i in 0..8 {
      every k in 0..lane_words { low_bits(rows[row][k] >> i) == low_bits(before[i][k] >> row) }
    }
  }
}

proof fn same_low_bits(a: u64, b: u64, i: Int, bit: Int) {
  require 0 <= i < 8, 0 <= bit < 64, low_bits(a >> i) == low_bits(b >> (bit % 8))

  claim ((u8.wrap(a >> (bit / 8 * 8)) >> i) & 1 == 1) == ((b >> bit) & 1 == 1)
}

proof fn transpose_has_bytes(rows: [Lanes; 8], before: [Lanes; 8]) {
  require is_transpose(rows, before)

  claim every lane: Lane {
    every i in 0..8 {
      ((byte_of(rows, lane) >> i) & 1 == 1) == has_lane(before[i], lane)
    }
  } by {
    same_low_bits(rows[lane % 8][lane / 64], before[i][lane / 64], i, lane % 64)
  }
}
