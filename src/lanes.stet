// Logic and small counts for 512 lanes at once, each of which has one bit of a vector.

must not panic

part proofs/lanes

pub const lane_words = 8

pub type Lanes = [u64; lane_words]
pub type Lane = Int where 0 <= it < 512

pub const no_lanes: Lanes = [0; lane_words]

pub inline fn both(a: Lanes, b: Lanes) -> Lanes {
  claim every lane: Lane {
    has_lane(result, lane) == (has_lane(a, lane) and has_lane(b, lane))
  }

  lanes_by(k => a[k] & b[k])
}

pub inline fn either(a: Lanes, b: Lanes) -> Lanes {
  claim every lane: Lane {
    has_lane(result, lane) == (has_lane(a, lane) or has_lane(b, lane))
  }

  lanes_by(k => a[k] | b[k])
}

pub inline fn without(a: Lanes, b: Lanes) -> Lanes { lanes_by(k => a[k] & ~b[k]) }

pub inline fn lanes_by(word: fn(Int) -> u64) -> Lanes {
  var lanes = no_lanes
  for k in 0..lane_words { lanes[k] = word(k) }
  lanes
}

pub inline fn has_lane(lanes: Lanes, lane: Lane) -> Bool {
  (lanes[lane / 64] >> (lane % 64)) & 1 == 1
}

// Returns a bit for each word that isn't 0.
pub inline fn busy_words(lanes: Lanes) -> u64 {
  var busy: u64 = 0
  for k in 0..lane_words {
    busy |= if lanes[k] != 0 { u64(1) << k } else { 0 }
  }

  busy
}

// Adds the numbers of the lanes to a list.
pub inline fn list(lanes: Lanes, edit numbers: List<Lane>) {
  claim numbers.size >= old numbers.size

  var busy = busy_words(lanes)
  while busy != 0 {
    k = busy.trailing_zeros()
    var word = lanes[k]
    while word != 0 {
      numbers.push(64 * k + word.trailing_zeros())
      word &= word - 1
    }

    busy &= busy - 1
  }
}

// ## Counting

const count_bits = 5
pub const count_limit = 1 << count_bits

// A number below `count_limit` for each lane, as a vector for each of its bits from the lowest up.
pub type Counts = [Lanes; count_bits]

pub inline fn counts_of(count: Int) -> Counts {
  require 0 <= count < count_limit

  var counts = [no_lanes; count_bits]
  for bit in 0..count_bits { counts[bit] = lanes_by(_ => 0 -% u64((count >> bit) & 1)) }
  counts
}

// Adds two bits to a third, and returns the carry.
inline fn add_bits(edit sum: Lanes, a: Lanes, b: Lanes) -> Lanes {
  carry = lanes_by(k => (sum[k] & a[k]) | (b[k] & (sum[k] ^ a[k])))
  sum = lanes_by(k => sum[k] ^ a[k] ^ b[k])
  carry
}

// This and `add_counts` return the lanes whose count has wrapped around.
pub inline fn add_four(edit counts: Counts, ones: [Lanes; 4]) -> Lanes {
  twos = add_bits(edit counts[0], ones[0], ones[1])
  more_twos = add_bits(edit counts[0], ones[2], ones[3])
  var carry = add_bits(edit counts[1], twos, more_twos)
  for bit in 2..count_bits { carry = add_bits(edit counts[bit], carry, no_lanes) }
  carry
}

pub inline fn add_counts(edit counts: Counts, more: Counts) -> Lanes {
  var carry = no_lanes
  for bit in 0..count_bits { carry = add_bits(edit counts[bit], more[bit], carry) }
  carry
}

pub inline fn keep_or_reset(edit counts: Counts, kept: Lanes, start: Counts) {
  for bit in 0..count_bits {
    counts[bit] = either(both(counts[bit], kept), without(start[bit], kept))
  }
}

// Returns the lanes whose count is more than the other's.
pub inline fn above(counts: Counts, other: Counts) -> Lanes {
  var lanes = no_lanes
  for bit in 0..count_bits {
    (a, b) = (counts[bit], other[bit])
    lanes = lanes_by(k => (a[k] & ~b[k]) | (lanes[k] & ~(a[k] ^ b[k])))
  }

  lanes
}

// ## Reading one lane of many vectors

// Rearranges eight vectors so that each lane's eight bits are in one byte, for `byte_of`.
pub inline fn transpose(edit rows: [Lanes; 8]) {
  claim every lane: Lane {
    every i in 0..8 {
      ((byte_of(rows, lane) >> i) & 1 == 1) == has_lane((old rows)[i], lane)
    }
  }

  exchange(edit rows, 4, 0x0f0f_0f0f_0f0f_0f0f)
  exchange(edit rows, 2, 0x3333_3333_3333_3333)
  exchange(edit rows, 1, 0x5555_5555_5555_5555)

  proof transpose_has_bytes(rows, old rows)
}

// Swaps the bits of one row that are outside the mask with those of a later row that are inside it,
// for each pair of rows that are this step apart.
inline fn exchange(edit rows: [Lanes; 8], step: Int, mask: u64) {
  proved require step is 1 | 2 | 4
  claim every i in 0..8 {
    every k in 0..lane_words { rows[i][k] == exchanged(old rows, step, mask, i, k) }
  }

  for pair in 0..4 {
    invariant every i in 0..8 {
      every k in 0..lane_words {
        rows[i][k]
          == if pair_of(i, step) < pair {
            exchanged(old rows, step, mask, i, k)
          } else {
            (old rows)[i][k]
          }
      }
    } by {
      cases step
    }

    first = pair / step * 2 * step + pair % step
    (a, b) = (rows[first], rows[first + step])
    rows[first] = lanes_by(k => (a[k] & mask) | ((b[k] <<% step) & ~mask))
    rows[first + step] = lanes_by(k => ((a[k] >> step) & mask) | (b[k] & ~mask))
  }
}

// Bit i of the result is the lane's bit in what was row i.
pub inline fn byte_of(transposed: [Lanes; 8], lane: Lane) -> u8 {
  u8.wrap(transposed[lane % 8][lane / 64] >> (lane % 64 / 8 * 8))
}
