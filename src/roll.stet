// Groups pairs of notes by their shift, 512 shifts at a time, and finds where a pattern has a long
// run. It suits a score with few long silences, and ./patterns takes any other.
//
// The roll has a word for each time, with a bit for each pitch. Reading eight words from some time
// after a note, and rotating its own pitch to the bottom, says which of 8 * 64 shifts take that
// note to another. Those shifts are a band, and each has one bit of a vector, which is its lane.
//
// Positions are taken in blocks of 32, which is the widest gap in a run. So a run never breaks
// inside a block, and each lane only has to know how many notes its run has, and whether it joins
// the next.
//
// Pitches that are 64 apart share a bit, so shifts that differ by 64 semitones share a lane. A
// lane's notes therefore include all of a shift's, but the caller has to leave out any others.

import ./coverage { Coverage }
import ./judge { widest_gap }
import ./keys

const block_size = 32
const band_times = 8

claim block_size == widest_gap

// With more times than this for each note, most lanes are empty, and sorting the pairs is quicker.
const most_times_per_note = 64

// Notes are counted four at a time.
const group_size = 4

// A lane's count has this many bits, so a longer run than 32 is treated as one of 32.
const count_bits = 5

type Lanes = [u64; band_times]

const no_lanes: Lanes = [0; band_times]

// A number for each lane, as a vector for each of its bits from the lowest up.
type Counts = [Lanes; count_bits]

type Slot = u8 where it <= block_size

data Dot {
  time: u32,
  pitch: u8 where it < 64,
  nearest: Slot,  // The first dot of the block before that's within the widest gap of this one.
}

pub type Roll {
  words: List<u64>,  // Its second half is silent, so that no band reads past the end.
  length: Size,
  pitch_range: Int,
  dots: List<Dot>,       // The uncovered notes, and silent dots that fill each block's last group.
  positions: List<u32>,  // Those of the dots.
  block_starts: List<u32>,
}

pub fn suits(coverage: Coverage) -> Bool {
  first = coverage.notes.first() else return false
  last = coverage.notes.last() else return false
  keys.to_note(last).time - keys.to_note(first).time < most_times_per_note * coverage.notes.size
}

// Takes the notes that are uncovered now.
pub fn Roll.of(coverage: Coverage) -> Roll {
  require suits(coverage)

  notes = coverage.notes
  start = keys.to_note(notes[0]).time
  length = keys.to_note(notes[notes.size - 1]).time + 1 - start
  var words = List.filled(2 * length + band_times, u64(0))
  var dots = List<Dot>(), positions = List<u32>(), block_starts: List<u32> = [0]
  var lowest = 127, highest = 0
  for block in 0..notes.size by block_size {
    var nearest = 0
    for position in block..min(block + block_size, notes.size) {
      if not coverage.is_covered[position] {
        note = keys.to_note(notes[position])
        (lowest, highest) = (min(lowest, note.pitch), max(highest, note.pitch))
        words[note.time - start] |= u64(1) << (note.pitch % 64)
        dots.push(Dot {
          time: u32(note.time - start),
          pitch: u8(note.pitch % 64),
          nearest: u8(nearest),
        })

        positions.push(u32(position))
      }

      if block > 0 {
        nearest += Int(not coverage.is_covered[position - block_size])
      }
    }

    while dots.size % group_size != 0 {
      dots.push(Dot { time: u32(length), pitch: 0, nearest: 0 })
      positions.push(0)
    }

    block_starts.push(u32(dots.size))
  }

  Roll { words, length, pitch_range: highest - lowest, dots, positions, block_starts }
}

pub fn Roll.band_count(self) -> Int { @length.ceil_div(band_times) }

// A run of one lane, through the blocks from `first` up to `end`.
data Stretch { lane: u16 where it < 512, first: u32, end: u32 }

pub type Scratch {
  stretches: List<Stretch> = [],
  joins: List<Lanes> = [],  // For each block, the lanes whose run goes on from the one before.
  members: List<u32> = [],
}

pub fn Scratch.new() -> Scratch { Scratch {} }

// Calls `visit` with a forward shift of this band and some ascending positions. Each run of at
// least `min_size` notes in any such shift's pattern is whole in just one call.
pub fn Roll.each_stretch(
  self,
  band: Size,
  min_size: Int,
  edit scratch: Scratch,
  visit: fn(Int, [u32]),
) {
  @find_stretches(band * band_times, min_size, edit scratch)
  for stretch in scratch.stretches {
    time = band * band_times + stretch.lane / 64
    pitch = stretch.lane % 64
    (from, to) = (@block_starts[stretch.first], @block_starts[stretch.end])
    scratch.members.grow_to(to - from, 0)
    size = pick(@words[time..], pitch, @dots[from..to], @positions[from..to], edit scratch.members)
    for interval in [Int(pitch) - 128, Int(pitch) - 64, Int(pitch), pitch + 64] {
      shift = keys.of_shift(time, interval)
      if interval.abs() <= @pitch_range and shift > 0 { visit(shift, scratch.members[..size]) }
    }
  }
}

// Puts the positions of the dots that reach a note in `picked`, and returns how many there are.
fn pick(words: [u64], pitch: Int, dots: [Dot], positions: [u32], edit picked: [u32]) -> Size {
  require positions.size == dots.size, picked.size >= dots.size, 0 <= pitch < 64

  var size = 0
  for i, dot in dots {
    picked[size] = positions[i]
    size += Int((words[dot.time] >> ((dot.pitch + pitch) & 63)) & 1)
  }

  size
}

simd fn Roll.find_stretches(self, time: Size, min_size: Int, edit scratch: Scratch) {
  words = @words[time..]
  scratch.stretches.clear()
  scratch.joins.clear()

  // A count starts so high that it overflows when the run is long enough.
  start = lanes_of(max((1 << count_bits) - min_size, 0))
  var counts = copy start, is_long = no_lanes

  // For each dot of a block, the lanes in which it or a later one has a note. Blocks take turns.
  var tails = [[no_lanes; block_size + 1]; 2]
  for block in 0..@block_starts.size - 1 {
    dots = @dots[@block_starts[block]..@block_starts[block + 1]]
    if dots.first() is some(dot) and dot.time + time >= @length { break }

    var tail = no_lanes, joins = no_lanes, added = [no_lanes; count_bits], is_full = no_lanes
    tails[block % 2][dots.size] = no_lanes
    for group in reverse 0..dots.size / group_size {
      var hits = [no_lanes; group_size]
      for i in reverse 0..group_size {
        at = group * group_size + i
        dot = dots[at]
        row = words[dot.time..Int(dot.time) + band_times]
        near = tails[1 - block % 2][dot.nearest]
        for k in 0..band_times { hits[i][k] = row[k].rotate_right(dot.pitch) }
        for k in 0..band_times { joins[k] |= hits[i][k] & near[k] }
        for k in 0..band_times { tail[k] |= hits[i][k] }
        tails[block % 2][at] = tail
      }

      twos = add(edit added[0], hits[0], hits[1])
      more_twos = add(edit added[0], hits[2], hits[3])
      var carry = add(edit added[1], twos, more_twos)
      for bit in 2..count_bits { carry = add(edit added[bit], carry, no_lanes) }
      for k in 0..band_times { is_full[k] |= carry[k] }
    }

    var ended = no_lanes
    for k in 0..band_times { ended[k] = is_long[k] & ~joins[k] }
    scratch.note_ends(ended)
    scratch.joins.push(joins)

    var carry = no_lanes
    for bit in 0..count_bits {
      for k in 0..band_times {
        counts[bit][k] = (counts[bit][k] & joins[k]) | (start[bit][k] & ~joins[k])
      }

      carry = add(edit counts[bit], added[bit], carry)
    }

    for k in 0..band_times { is_long[k] = (is_long[k] & joins[k]) | carry[k] | is_full[k] }
  }

  scratch.note_ends(is_long)
}

inline fn lanes_of(count: Int) -> Counts {
  var counts = [no_lanes; count_bits]
  for bit in 0..count_bits {
    for k in 0..band_times {
      counts[bit][k] = if (count >> bit) & 1 == 1 { u64.max_value() } else { 0 }
    }
  }

  counts
}

// Adds two bits to a third in each lane, and returns the carry.
inline fn add(edit sum: Lanes, a: Lanes, b: Lanes) -> Lanes {
  var carry = no_lanes
  for k in 0..band_times {
    carry[k] = (sum[k] & a[k]) | (b[k] & (sum[k] ^ a[k]))
    sum[k] ^= a[k] ^ b[k]
  }

  carry
}

// Records a stretch for each of these lanes, whose run ended in the latest block.
inline fn Scratch.note_ends(edit self, ended: Lanes) {
  var busy: u64 = 0
  for k in 0..band_times {
    busy |= if ended[k] != 0 { u64(1) << k } else { 0 }
  }

  if busy == 0 { return }

  words = ended
  while busy != 0 {
    k = busy.trailing_zeros()
    var word = words[k]
    while word != 0 {
      bit = word.trailing_zeros()
      var first = @joins.size - 1
      while (@joins[first][k] >> bit) & 1 == 1 { first -= 1 }
      @stretches.push(Stretch { lane: u16(64 * k + bit), first: u32(first), end: u32(@joins.size) })
      word &= word - 1
    }

    busy &= busy - 1
  }
}
