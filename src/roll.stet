// Groups pairs of notes by their shift, 512 shifts at a time, and finds where a pattern has a long
// run. It suits a score with few long silences, and ./patterns takes any other.
//
// The roll has a word for each time, with a bit for each pitch. Reading eight words from some time
// after a note, and rotating its own pitch to the bottom, says which of 8 * 64 shifts take that
// note to another. Those shifts are a band, and each has a lane.
//
// Positions are taken in blocks of 32, which is the widest gap in a run. So a run never breaks
// inside a block, and a lane only has to count its notes, and know whether they join the last
// block's. A lane's run is called a stretch.
//
// A rotation wraps around, so shifts that differ by 64 semitones share a lane. Most stretches have
// only the shift that's from -32 to 31 semitones, and are exactly a run of its pattern. The others
// are mixed, and have to be sorted out by looking up their notes.

import ./coverage { Coverage }
import ./judge { widest_gap }
import ./keys
import ./lanes {
  Lane, Lanes, both, count_limit, counts_of, either, has_lane, lane_words, lanes_by, no_lanes,
  without,
}

const block_size = 32

claim block_size == widest_gap

// With more times than this for each note, most lanes are empty, and sorting the pairs is quicker.
const most_times_per_note = 64

// Where a note is in the roll. A covered note is put in the silence after the end.
data Spot { time: u32, rotation: u32 where it < 64 }

// An uncovered note, as it's counted.
data Dot {
  mixed: u64,  // The lanes of a word in which it would make a stretch mixed.
  spot: Spot,
  nearest: u8 where it <= block_size,  // The last block's first dot that's within the widest gap.
}

pub type Roll {
  words: List<u64>,  // The second half is silent, so that no band reads past the end.
  length: Size,
  pitch_range: Int,
  spots: List<[Spot; block_size]> = [],
  dots: List<[Dot; 4]> = [],      // Silent dots fill up each block's last four.
  block_starts: List<u32> = [0],  // In `dots`.
}

pub fn suits(coverage: Coverage) -> Bool {
  first = coverage.notes.first() else return false
  last = coverage.notes.last() else return false
  keys.to_note(last).time - keys.to_note(first).time < most_times_per_note * coverage.notes.size
}

// Takes the notes that are uncovered now.
pub fn Roll.of(coverage: Coverage) -> Roll {
  require suits(coverage)

  notes = coverage.notes
  var lowest = 127, highest = 0
  for key in notes {
    (lowest, highest) =
      (min(lowest, keys.to_note(key).pitch), max(highest, keys.to_note(key).pitch))
  }

  start = keys.to_note(notes[0]).time
  length = keys.to_note(notes[notes.size - 1]).time + 1 - start
  words = List.filled(2 * length + lane_words, u64(0))
  var roll = Roll { words, length, pitch_range: highest - lowest }
  for first in 0..notes.size by block_size { roll.add_block(coverage, first, start, lowest) }
  roll
}

fn Roll.add_block(edit self, coverage: Coverage, first: Size, start: Int, lowest: Int) {
  silence = Spot { time: u32(@length), rotation: 0 }
  var spots = [silence; block_size], count = 0, nearest: u8 = 0
  for position in first..min(first + block_size, coverage.notes.size) {
    if not coverage.is_covered[position] {
      note = keys.to_note(coverage.notes[position])
      bit = (note.pitch - lowest) % 64
      spot = Spot { time: u32(note.time - start), rotation: u32((64 - bit) % 64) }
      @words[spot.time] |= u64(1) << bit
      spots[position - first] = spot
      if count % 4 == 0 { @dots.push([Dot { mixed: 0, spot: silence, nearest: 0 }; 4]) }
      @dots[@dots.size - 1][count % 4] = Dot { mixed: @mixed_lanes(bit), spot, nearest }
      count += 1
    }

    if first > 0 {
      nearest += u8(not coverage.is_covered[position - block_size])
    }
  }

  @spots.push(spots)
  @block_starts.push(u32(@dots.size))
}

// The lower 32 lanes stand for a rise, and the upper 32 for a fall, which is what the rotation has
// wrapped around. In a score so wide that its own pitches share bits, no lane can be trusted.
fn Roll.mixed_lanes(self, bit: Int) -> u64 {
  if @pitch_range >= 64 { return u64.max_value() }
  wrapped = ~(u64.max_value() >> bit)
  wrapped ^ 0xffff_ffff_0000_0000
}

pub fn Roll.band_count(self) -> Int { @length.ceil_div(lane_words) }

// Returns the lanes in which a note reaches another, given the words from a band's first time on.
inline fn hits(words: [u64], spot: Spot) -> Lanes {
  row = words[spot.time..Int(spot.time) + lane_words]
  lanes_by(k => row[k].rotate_left(spot.rotation))
}

// The stretches whose last block is this one.
data Ending { block: Size, lanes: Lanes, mixed: Lanes }

// A block's hits, arranged so that one lane's can be read eight positions at a time.
type Transposed = [[Lanes; 8]; block_size / 8]

const cached_blocks = 16

// Working space for one band at a time.
pub type Scratch {
  endings: List<Ending> = [],
  joins: List<Lanes> = [],  // For each block, the lanes whose stretch goes on from the one before.
  cache: List<Transposed> = List.filled(cached_blocks, [[no_lanes; 8]; block_size / 8]),
  cached: [Int; cached_blocks] = [-1; cached_blocks],  // Which block each of those is.
  members: List<u32> = [],
}

pub fn Scratch.new() -> Scratch { Scratch {} }

// Calls `visit` with a forward shift of this band, some ascending positions, and whether they're
// exactly a run of its pattern. Each run with at least `min_size` notes, and fewer than `too_long`,
// is whole in just one call. There may be calls for other runs too.
pub simd fn Roll.each_stretch(
  self,
  band: Size,
  min_size: Int,
  too_long: Int,
  edit scratch: Scratch,
  visit: fn(Int, [u32], Bool),
) {
  words = @words[band * lane_words..]
  scratch.joins.grow_to(@spots.size + 1, no_lanes)
  scratch.endings.grow_to(@spots.size + 1, Ending { block: 0, lanes: no_lanes, mixed: no_lanes })
  count =
    @find_endings(band * lane_words, min_size, too_long, edit scratch.joins, edit scratch.endings)
  scratch.cached.fill(-1)
  for i in 0..count {
    ending = copy scratch.endings[i]
    lanes.each_lane(ending.lanes, lane => {
      size = @read_members(words, ending.block, lane, edit scratch)
      time = band * lane_words + lane / 64
      is_mixed = has_lane(ending.mixed, lane)

      // A mixed stretch is tried for each interval that the lane could stand for.
      var interval = if is_mixed { lane % 64 - 128 } else { (lane + 32) % 64 - 32 }
      while interval <= @pitch_range {
        shift = keys.of_shift(time, interval)
        if interval >= -@pitch_range and shift > 0 {
          visit(shift, scratch.members[..size], not is_mixed)
        }

        if not is_mixed { break }
        interval += 64
      }
    })
  }
}

// Follows the stretches of the band that starts at this time, and returns the number of endings.
simd fn Roll.find_endings(
  self,
  time: Size,
  min_size: Int,
  too_long: Int,
  edit joins: [Lanes],
  edit endings: [Ending],
) -> Size {
  // A count starts so high that it wraps around when the stretch is long enough.
  enough = min(min_size, count_limit)
  start = counts_of(count_limit - enough)
  most_extra = counts_of(min(too_long - enough, count_limit) - 1)
  var counts = copy start, is_long = no_lanes, is_mixed = no_lanes
  var tails: Tails = [[no_lanes; block_size + 1]; 2], count = 0, was_empty = true
  words = @words[time..]
  for block in 0..=@spots.size {
    dots = @dots_of(block)
    tails[block % 2][4 * dots.size] = no_lanes
    if replace(edit was_empty, dots.is_empty()) and dots.is_empty() { continue }

    found = sum_block(words, dots, edit tails, block % 2)

    // A mixed stretch that's too long may still hold a run that isn't.
    unwanted = without(lanes.above(counts, most_extra), is_mixed)
    ended = without(without(is_long, found.joins), unwanted)
    if lanes.busy_words(ended) != 0 {
      endings[count] = Ending { block: block - 1, lanes: ended, mixed: is_mixed }
      count += 1
    }

    if dots.first() is some(four) and four[0].spot.time + time >= @length { break }

    joins[block] = found.joins
    lanes.keep_or_reset(edit counts, found.joins, start)
    has_wrapped = either(found.is_full, lanes.add_counts(edit counts, found.counts))
    is_long = either(both(is_long, found.joins), has_wrapped)
    is_mixed = either(both(is_mixed, found.joins), found.is_mixed)
  }

  count
}

// For each dot of a block, the lanes in which it or a later one has a hit. There's a list for even
// blocks and one for odd ones.
type Tails = [[Lanes; block_size + 1]; 2]

// A block's hits in each lane. If all 32 notes hit, the count is 0 and the lane is full.
data BlockSum { counts: lanes.Counts, is_full: Lanes, is_mixed: Lanes, joins: Lanes }

inline fn sum_block(words: [u64], dots: [[Dot; 4]], edit tails: Tails, parity: Size) -> BlockSum {
  var counts = counts_of(0), is_full = no_lanes, is_mixed = no_lanes, joins = no_lanes
  var tail = no_lanes
  for group in reverse 0..dots.size {
    var four = [no_lanes; 4]
    for i in reverse 0..4 {
      dot = dots[group][i]
      four[i] = hits(words, dot.spot)
      joins = either(joins, both(four[i], tails[1 - parity][dot.nearest]))
      is_mixed = either(is_mixed, both(four[i], lanes_by(_ => dot.mixed)))
      tail = either(tail, four[i])
      tails[parity][4 * group + i] = tail
    }

    is_full = either(is_full, lanes.add_four(edit counts, four))
  }

  BlockSum { counts, is_full, is_mixed, joins }
}

// An empty block after the last one ends every stretch.
inline fn Roll.dots_of(self, block: Size) -> [[Dot; 4]] {
  @dots[@block_starts[block]..@block_starts[min(block + 1, @spots.size)]]
}

// For each byte, the numbers of its set bits.
const set_bits: [[u32; 8]; 256] = list_set_bits()

fn list_set_bits() -> [[u32; 8]; 256] {
  var lists = [[u32(0); 8]; 256]
  for byte in 0..256 {
    var count = 0
    for bit in 0..8 {
      if (byte >> bit) & 1 == 1 {
        lists[byte][count] = u32(bit)
        count += 1
      }
    }
  }

  lists
}

// Puts a stretch's positions at the start of `scratch.members`, and returns how many there are. It
// writes eight for each byte, and keeps those that count, so as not to branch on each hit.
inline fn Roll.read_members(
  self,
  words: [u64],
  last: Size,
  lane: Lane,
  edit scratch: Scratch,
) -> Size {
  var first = last, size = 0
  while has_lane(scratch.joins[first], lane) { first -= 1 }
  scratch.members.grow_to((last + 1 - first) * block_size, 0)
  for block in first..=last {
    slot = block % cached_blocks
    if scratch.cached[slot] != block {
      transpose_block(words, @spots[block], edit scratch.cache[slot])
      scratch.cached[slot] = block
    }

    for part in 0..block_size / 8 {
      byte = lanes.byte_of(scratch.cache[slot][part], lane)
      base = u32(block * block_size + 8 * part)
      edit members = scratch.members[size..size + 8]
      for k in 0..8 { members[k] = base | set_bits[byte][k] }
      size += byte.count_ones()
    }
  }

  size
}

simd fn transpose_block(words: [u64], spots: [Spot; block_size], edit transposed: Transposed) {
  for part in 0..block_size / 8 {
    var rows = [no_lanes; 8]
    for i in 0..8 { rows[i] = hits(words, spots[8 * part + i]) }
    lanes.transpose(edit rows)
    transposed[part] = rows
  }
}
