// Groups pairs of notes by their shift, 512 shifts at a time, and finds where a pattern has a long
// run. It suits a score with few long silences, and ./patterns takes any other.
//
// The grid has a word for each time, with a bit for each pitch. Reading eight words from some time
// after a note, and rotating its own pitch to the bottom, says which of 8 * 64 shifts take that
// note to another. Those shifts are a band, and each has a lane.
//
// Positions are taken in blocks of 32, which is the widest gap in a run. So a run never breaks
// inside a block, and a lane only has to count its notes, and know whether they join the last
// block's. A lane's run is called a stretch.
//
// A rotation wraps around, so shifts that differ by 64 semitones share a lane. Most stretches have
// only the shift that's from -32 to 31 semitones, and are exactly a run of its pattern. The others
// are mixed, and have to be sorted out by looking up their notes.

must not panic

part proofs/grid

import ./coverage { Coverage }
import ./judge { widest_gap }
import ./keys { Key, Offset, is_note, max_score_notes }
import ./lanes {
  Lane, Lanes, both, count_limit, counts_of, either, has_lane, lane_words, lanes_by, no_lanes,
  without,
}
import ./score { Pitch, Time }

const block_size = 32

claim block_size == widest_gap

// With more times than this for each note, most lanes are empty, and sorting the pairs is quicker.
const most_times_per_note = 64

// Where a note is in the grid. A covered note is put in the silence after the end.
data Spot { time: u32, rotation: u32 where it < 64 }

// An uncovered note, as it's counted.
data Dot {
  mixed: u64,  // The lanes of a word in which it would make a stretch mixed.
  spot: Spot,
  nearest: u8 where it <= block_size,  // The last block's first dot that's within the widest gap.
}

// The times and pitches that a grid spans.
data Frame { start: Time, length: Size, lowest: Pitch, pitch_range: Pitch }

pub type Grid {
  frame: Frame,
  words: List<u64>,  // The second half is silent, so that no band reads past the end.
  spots: List<[Spot; block_size]> = [],
  dots: List<[Dot; 4]> = [],      // Silent dots fill up each block's last four.
  block_starts: List<u32> = [0],  // In `dots`.
}

pub fn suits(coverage: Coverage) -> Bool {
  first = coverage.notes.first() else return false
  last = coverage.notes.last() else return false
  keys.to_note(last).time - keys.to_note(first).time < most_times_per_note * coverage.notes.size
}

fn Frame.of(coverage: Coverage) -> Frame {
  proved require suits(coverage)
  claim result.holds(coverage.notes)

  notes = coverage.notes
  var lowest: Pitch = 127, highest: Pitch = 0
  for key in notes {
    (lowest, highest) =
      (min(lowest, keys.to_note(key).pitch), max(highest, keys.to_note(key).pitch))
  }

  start = keys.to_note(notes[0]).time
  length = keys.to_note(notes[notes.size - 1]).time + 1 - start
  Frame { start, length, lowest, pitch_range: highest - lowest }
}

// Takes the notes that are uncovered now.
pub fn Grid.of(coverage: Coverage) -> Grid {
  require suits(coverage)
  claim result.is_of(coverage)

  frame = Frame.of(coverage)
  var grid = Grid { frame, words: List.filled(2 * frame.length + lane_words, u64(0)) }
  for block in 0..coverage.notes.size.ceil_div(block_size) {
    invariant grid.spots.size == block and grid.is_part_of(coverage)

    grid.add_block(coverage)
  }

  grid
}

fn Grid.add_block(edit self, coverage: Coverage) {
  proved require @is_part_of(coverage), @spots.size * block_size < coverage.notes.size
  claim @is_part_of(coverage) and @spots.size == old @spots.size + 1

  first = @spots.size * block_size
  spots = @frame.draw_block(coverage, first, edit @words)
  dots = @frame.dots_for(coverage, first, spots)
  @spots.push(spots)
  @dots.extend(dots)
  @block_starts.push(u32(@dots.size))
}

// Sets the bits of a block's uncovered notes, and returns their spots.
fn Frame.draw_block(
  self,
  coverage: Coverage,
  first: Size,
  edit words: [u64],
) -> [Spot; block_size] {
  proved require @holds(coverage.notes),
    @has_true_bits(coverage.notes, words),
    first < coverage.notes.size
  claim @has_true_bits(coverage.notes, words) and @has_true_spots(coverage, first, result)

  var spots = [@silence(); block_size]
  for position in first..min(first + block_size, coverage.notes.size) {
    if coverage.is_covered[position] { continue }
    note = keys.to_note(coverage.notes[position])
    bit = (note.pitch - @lowest) % 64
    spot = Spot { time: u32(note.time - @start), rotation: u32((64 - bit) % 64) }
    words[spot.time] |= u64(1) << bit
    spots[position - first] = spot
  }

  spots
}

fn Frame.dots_for(
  self,
  coverage: Coverage,
  first: Size,
  spots: [Spot; block_size],
) -> List<[Dot; 4]> {
  proved require @holds(coverage.notes), first % block_size == 0, first < coverage.notes.size
  claim @has_true_dots(spots, result)

  var dots = [Dot { mixed: 0, spot: @silence(), nearest: 0 }; block_size]
  var count = 0
  var nearest: u8 = 0
  for i, spot in spots {
    invariant 0 <= count <= i and nearest <= i and every dot in dots { @is_true_dot(spots, dot) }
    invariant every j in 0..i {
      spots[j].time == @length or any at in 0..count { dots[at].spot == spots[j] }
    }

    if spot.time != @length {
      dots[count] = Dot { mixed: @mixed_lanes(spot), spot, nearest }
      count += 1
    }

    if first > 0 {
      nearest += u8(not coverage.is_covered[first + i - block_size])
    }
  }

  fours = List.filled_by(count.ceil_div(4), i => [
    dots[4 * i],
    dots[4 * i + 1],
    dots[4 * i + 2],
    dots[4 * i + 3],
  ])
  prove every at in 0..count { fours[at / 4][at % 4] == dots[at] }
  fours
}

fn Frame.silence(self) -> Spot {
  proved require @length < 1 << 32

  Spot { time: u32(@length), rotation: 0 }
}

// The lower 32 lanes stand for a rise, and the upper 32 for a fall, which is what the rotation has
// wrapped around. In a score so wide that its own pitches share bits, no lane can be trusted.
fn Frame.mixed_lanes(self, spot: Spot) -> u64 {
  claim every bit in 0..64 { ((result >> bit) & 1 == 1) == @mixes(spot, bit) }

  if @pitch_range >= 64 { return u64.max_value() }
  wrapped = ~(u64.max_value() >> ((64 - spot.rotation) % 64))
  wrapped ^ 0xffff_ffff_0000_0000
}

pub fn Grid.band_count(self) -> Int { @frame.length.ceil_div(lane_words) }

// Returns the lanes in which a note reaches another, given the words from a band's first time on.
inline fn hits(words: [u64], spot: Spot) -> Lanes {
  proved require spot.time + lane_words <= words.size
  claim every lane: Lane { has_lane(result, lane) == is_hit(words, spot, lane) }

  row = words[spot.time..Int(spot.time) + lane_words]
  rotated = lanes_by(k => row[k].rotate_left(spot.rotation))
  prove every lane: Lane { has_lane(rotated, lane) == is_hit(words, spot, lane) } by {
    prove rotated[lane / 64] == row[lane / 64].rotate_left(spot.rotation)
    rotation_moves_bits(row[lane / 64], spot.rotation, lane % 64)
  }

  rotated
}

// The stretches whose last block is this one.
data Ending { block: Size, lanes: Lanes, mixed: Lanes }

// A block's hits, arranged so that one lane's can be read eight positions at a time.
type Transposed = [[Lanes; 8]; block_size / 8]

const cached_blocks = 16

type Cache {
  hits: List<Transposed> = List.filled(cached_blocks, [[no_lanes; 8]; block_size / 8]),
  blocks: [Int; cached_blocks] = [-1; cached_blocks],  // Which block each of those is.
}
  claim @hits.size == cached_blocks

// Goes through the stretches of one band at a time.
pub type Stretches {
  time: Size = 0,      // The band's first.
  joins: List<Lanes>,  // For each block, the lanes whose stretch goes on from the one before.
  endings: List<Ending>,
  ending_count: Size = 0,
  endings_begun: Size = 0,
  lanes: List<Lane> = [],  // Those that are left of the latest ending.
  cache: Cache = Cache {},
  mixed: Mixed = Mixed {},
}

// A mixed stretch, and the shifts that it has yet to be tried for.
data Mixed { members: List<u32> = [], shifts: List<Offset> = [] }

// The first `size` positions of a list are in the shift's pattern, and may be exactly one run.
pub data Found { shift: Offset, size: Size, is_run: Bool }

pub fn Stretches.new(grid: Grid, _coverage: Coverage) -> Stretches {
  proved require grid.is_of(_coverage)
  claim result.are_of(grid, _coverage)

  Stretches {
    joins: List.filled(grid.spots.size + 1, no_lanes),
    endings: List.filled(grid.spots.size + 1, Ending {
      block: 0,
      lanes: no_lanes,
      mixed: no_lanes,
    }),
  }
}

// Each of the band's runs with at least `min_size` notes, and fewer than `too_long`, will be whole
// in just one result of `next`. There may be results for other runs too.
pub fn Stretches.start_band(
  edit self,
  grid: Grid,
  _coverage: Coverage,
  band: Size,
  min_size: Int,
  too_long: Int,
) {
  proved require grid.is_of(_coverage),
    @are_of(grid, _coverage),
    band < grid.band_count(),
    0 < min_size < too_long
  claim @are_of(grid, _coverage)

  @time = band * lane_words
  @ending_count = grid.find_endings(@time, min_size, too_long, edit @joins, edit @endings)
  @endings_begun = 0
  @lanes.clear()
  @cache.blocks.fill(-1)
}

// Returns none at the end of the band.
pub simd fn Stretches.next(
  edit self,
  grid: Grid,
  coverage: Coverage,
  edit positions: List<u32>,
) -> Found? {
  proved require grid.is_of(coverage), @are_of(grid, coverage)
  claim @are_of(grid, coverage)
  claim if result is some(found) { found.is_in(coverage, positions) }

  loop {
    if @mixed.next(coverage, edit positions) is some(found) { return found }
    lane = try @next_lane(grid, coverage)
    stretch = @read(grid, coverage, lane, edit positions)
    if not stretch.is_run {
      @mixed.start(positions[..stretch.size], @time, lane, grid.frame.pitch_range)
    } else if stretch.shift > 0 {
      return stretch
    }
  }
}

inline fn Stretches.next_lane(edit self, _grid: Grid, _coverage: Coverage) -> Lane? {
  proved require @are_of(_grid, _coverage)
  claim @are_of(_grid, _coverage) and (result is none or @endings_begun > 0)

  while @lanes.is_empty() {
    invariant @endings_begun <= @ending_count and (@lanes.is_empty() or @endings_begun > 0)

    if @endings_begun == @ending_count { return none }
    lanes.list(@endings[@endings_begun].lanes, edit @lanes)
    @endings_begun += 1
  }

  @lanes.pop()
}

// Reads one lane's stretch of the latest ending. Its shift is only right if it isn't mixed.
inline fn Stretches.read(
  edit self,
  grid: Grid,
  _coverage: Coverage,
  lane: Lane,
  edit positions: List<u32>,
) -> Found {
  proved require grid.is_of(_coverage), @are_of(grid, _coverage), @endings_begun > 0
  claim @are_of(grid, _coverage) and result.size <= positions.size
  claim result.size == 0 or _coverage.is_new_phrase(positions[..result.size])
  claim if result.is_run and result.shift > 0 { result.is_in(_coverage, positions) }

  ending = @endings[@endings_begun - 1]
  words = grid.words[@time..]
  prove grid.is_ending(words, @joins, ending)
  first = first_block(@joins, ending.block, lane)
  size = grid.read_members(words, first, ending.block, lane, edit @cache, edit positions)
  proof stretch_is_true(grid, _coverage, @time, @joins, ending, lane, first, positions[..size])
  shift = keys.of_shift(@time + lane / 64, (lane + 32) % 64 - 32)
  Found { shift, size, is_run: not has_lane(ending.mixed, lane) }
}

// A mixed stretch is tried for each interval that its lane could stand for.
inline fn Mixed.start(edit self, members: [u32], band_time: Size, lane: Lane, pitch_range: Pitch) {
  proved require band_time < most_times_per_note * max_score_notes
  claim @members == members and every shift in @shifts { shift > 0 }

  @members.clear()
  @members.extend(members)
  @shifts.clear()
  for turn in -2..2 {
    interval = lane % 64 + 64 * turn
    shift = keys.of_shift(band_time + lane / 64, interval)
    if interval.abs() <= pitch_range and shift > 0 { @shifts.push(shift) }
  }
}

inline fn Mixed.next(edit self, coverage: Coverage, edit positions: List<u32>) -> Found? {
  proved require @is_of(coverage)
  claim @is_of(coverage)
  claim if result is some(found) { found.is_in(coverage, positions) }

  shift = try @shifts.pop()
  positions.grow_to(@members.size, 0)
  positions[..@members.size].copy_from(@members)
  size = keep_in_pattern(coverage, shift, edit positions[..@members.size])
  Found { shift, size, is_run: false }
}

// Moves to the front the positions that are in the shift's pattern, and returns how many there are.
simd fn keep_in_pattern(coverage: Coverage, shift: Offset, edit positions: [u32]) -> Size {
  proved require positions.is_empty() or coverage.is_new_phrase(positions)
  claim result <= positions.size and coverage.is_in_pattern(shift, positions[..result])

  var size = 0
  for i in 0..positions.size {
    // The front has only positions that are in the pattern, and never overtakes the reading.
    invariant 0 <= size <= i and coverage.is_in_pattern(shift, positions[..size])
    invariant size == 0 or positions[size - 1] <= (old positions)[i - 1]

    position = positions[i]
    positions[size] = position
    size += coverage.one_if_in_pattern(position, shift)
  }

  size
}

// Follows the stretches of the band that starts at this time, and returns the number of endings.
simd fn Grid.find_endings(
  self,
  time: Size,
  min_size: Int,
  too_long: Int,
  edit joins: [Lanes],
  edit endings: [Ending],
) -> Size {
  proved require @has_true_blocks(), @has_room(@words.size - time), 0 < min_size < too_long
  proved require joins.size > @spots.size,
    endings.size > @spots.size,
    is_silent_from(@words[time..], @frame.length)
  claim result <= endings.size
  claim every ending in endings[..result] { @is_ending(@words[time..], joins, ending) }

  // A count starts so high that it wraps around when the stretch is long enough.
  enough = min(min_size, count_limit)
  start = counts_of(count_limit - enough)
  most_extra = counts_of(min(too_long - enough, count_limit) - 1)
  var counts = copy start, is_long = no_lanes, is_mixed = no_lanes
  var tails: Tails = [[no_lanes; block_size + 1]; 2], count = 0, was_empty = true
  words = @words[time..]
  for block in 0..@spots.size + 1 {
    invariant block > 0 or (is_long == no_lanes and every tail in tails[1] { tail == no_lanes })
    invariant @has_true_joins(words, joins[..block])
    invariant @has_true_mixing(words, joins[..block], is_mixed)

    spec before = joins
    dots = @dots_of(block)
    tails[block % 2][4 * dots.size] = no_lanes
    if replace(edit was_empty, dots.is_empty()) and dots.is_empty() {
      joins[block] = no_lanes
      continue
    }

    found = sum_block(words, dots, edit tails, block % 2)

    // A mixed stretch that's too long may still hold a run that isn't.
    unwanted = without(lanes.above(counts, most_extra), is_mixed)
    ended = without(without(is_long, found.joins), unwanted)
    if lanes.busy_words(ended) != 0 {
      endings[count] = Ending { block: block - 1, lanes: ended, mixed: is_mixed }
      count += 1
    }

    if dots.first() is some(four) and four[0].spot.time + time >= @frame.length { break }

    joins[block] = found.joins
    lanes.keep_or_reset(edit counts, found.joins, start)
    has_wrapped = either(found.is_full, lanes.add_counts(edit counts, found.counts))
    is_long = either(both(is_long, found.joins), has_wrapped)
    spec was_mixed = is_mixed
    is_mixed = either(both(is_mixed, found.joins), found.is_mixed)
    proof one_more_block(self, words, before, joins, block, was_mixed, is_mixed)
  }

  count
}

// For each dot of a block, the lanes in which it or a later one has a hit. There's a list for even
// blocks and one for odd ones.
type Tails = [[Lanes; block_size + 1]; 2]

// A block's hits in each lane. If all 32 notes hit, the count is 0 and the lane is full.
data BlockSum { counts: lanes.Counts, is_full: Lanes, is_mixed: Lanes, joins: Lanes }

inline fn sum_block(words: [u64], dots: [[Dot; 4]], edit tails: Tails, parity: Size) -> BlockSum {
  proved require parity < 2, 4 * dots.size <= block_size
  proved require every four in dots {
    every dot in four { dot.spot.time + lane_words <= words.size }
  }

  claim are_joins(words, dots, (old tails)[1 - parity], result.joins)
  claim has_mixing_from(words, dots, 0, result.is_mixed)

  var counts = counts_of(0), is_full = no_lanes, is_mixed = no_lanes, joins = no_lanes
  var tail = no_lanes
  for group in reverse 0..dots.size {
    invariant tails[1 - parity] == (old tails)[1 - parity]

    var four = [no_lanes; 4]
    for i in reverse 0..4 {
      invariant are_joins(words, dots, tails[1 - parity], joins)
      invariant has_mixing_from(words, dots, 4 * group + i, is_mixed)

      dot = dots[group][i]
      four[i] = hits(words, dot.spot)
      joins = either(joins, both(four[i], tails[1 - parity][dot.nearest]))
      is_mixed = either(is_mixed, both(four[i], lanes_by(_ => dot.mixed)))
      tail = either(tail, four[i])
      tails[parity][4 * group + i] = tail
    }

    is_full = either(is_full, lanes.add_four(edit counts, four))
  }

  BlockSum { counts, is_full, is_mixed, joins }
}

// An empty block after the last one ends every stretch.
inline fn Grid.dots_of(self, block: Size) -> [[Dot; 4]] {
  proved require @has_true_blocks(), block <= @spots.size
  claim result == @dots_in(block)

  @dots[@block_starts[block]..@block_starts[min(block + 1, @spots.size)]]
}

// For each byte, the numbers of its set bits.
const set_bits: [[u32; 8]; 256] = list_set_bits()

fn list_set_bits() -> [[u32; 8]; 256] {
  var lists = [[u32(0); 8]; 256]
  for byte in 0..256 {
    var count = 0
    for bit in 0..8 {
      if (byte >> bit) & 1 == 1 {
        lists[byte][count] = u32(bit)
        count += 1
      }
    }
  }

  lists
}

inline fn first_block(joins: [Lanes], last: Size, lane: Lane) -> Size {
  proved require last < joins.size, not has_lane(joins[0], lane)
  claim result <= last and every block in result + 1..last + 1 { has_lane(joins[block], lane) }

  var first = last
  while has_lane(joins[first], lane) { first -= 1 }
  first
}

// Puts a stretch's positions at the start of `members`, and returns how many there are.
inline fn Grid.read_members(
  self,
  words: [u64],
  first: Size,
  last: Size,
  lane: Lane,
  edit cache: Cache,
  edit members: List<u32>,
) -> Size {
  proved require first <= last < @spots.size <= max_score_notes,
    @has_room(words.size),
    cache.is_for(words, @spots)
  proved require every block in first + 1..last + 1 { @has_hit(words, block, lane) }
  claim cache.is_for(words, @spots) and result <= members.size
  claim @are_hits(words, lane, members[..result], first * block_size, (last + 1) * block_size)

  var size: Size = 0
  members.grow_to((last + 1 - first) * block_size, 0)
  for block in first..last + 1 {
    invariant cache.is_for(words, @spots) and size <= (block - first) * block_size
    invariant @are_hits(words, lane, members[..size], first * block_size, block * block_size)
    invariant size == 0 or members[size - 1] >= (block - 1) * block_size

    slot = cache.fetch(words, @spots, block)
    for part in 0..block_size / 8 {
      invariant size <= (block - first) * block_size + 8 * part
      invariant @are_hits(
        words,
        lane,
        members[..size],
        first * block_size,
        block * block_size + 8 * part,
      )
      invariant size == 0 or members[size - 1] >= (block - 1) * block_size
      invariant every i in 0..8 * part {
        if is_hit(words, @spots[block][i], lane) {
          size > 0 and members[size - 1] >= block * block_size
        }
      }

      byte = lanes.byte_of(cache.hits[slot][part], lane)
      base = u32(block * block_size + 8 * part)
      prove every i in 8 * part..8 * part + 8 {
        has_bit(byte, i - 8 * part) == is_hit(words, @spots[block][i], lane)
      }

      spec before = members[..size]
      count = put_bits(byte, base, edit members[size..size + 8])
      prove members[..size + count] == before + members[size..size + count]
      proof more_hits(
        self,
        words,
        lane,
        first * block_size,
        before,
        byte,
        base,
        members[size..size + count],
      )
      size += count
    }
  }

  size
}

// Writes the positions of a byte's set bits, and returns how many there are. It always writes
// eight, so as not to branch on each bit.
inline fn put_bits(byte: u8, base: u32, edit positions: [u32]) -> Size {
  proved require positions.size == 8, base % 8 == 0
  claim result <= 8 and are_bits_of(byte, base, positions[..result])

  proof set_bits_are_right(byte)

  for k in 0..8 {
    invariant every j in 0..k { positions[j] == base | set_bits[byte][j] }

    positions[k] = base | set_bits[byte][k]
  }

  prove every k in 0..byte.count_ones() { positions[k] == base + set_bits[byte][k] }
  byte.count_ones()
}

// Returns the slot that has the block's hits.
inline fn Cache.fetch(edit self, words: [u64], spots: [[Spot; block_size]], block: Size) -> Size {
  proved require @is_for(words, spots), block < spots.size
  proved require every spot in spots[block] { spot.time + lane_words <= words.size }
  claim @is_for(words, spots) and result < cached_blocks and @blocks[result] == block

  slot = block % cached_blocks
  if @blocks[slot] != block {
    transpose_block(words, spots[block], edit @hits[slot])
    @blocks[slot] = block
  }

  slot
}

simd fn transpose_block(words: [u64], spots: [Spot; block_size], edit transposed: Transposed) {
  proved require every spot in spots { spot.time + lane_words <= words.size }
  claim every part, rows in transposed { is_transposed(words, spots, part, rows) }

  for part in 0..block_size / 8 {
    var rows = [no_lanes; 8]
    for i in 0..8 { rows[i] = hits(words, spots[8 * part + i]) }

    lanes.transpose(edit rows)
    transposed[part] = rows
  }
}
