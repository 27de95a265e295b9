// Why a stretch has only uncovered notes, and why they all have partners unless it's mixed.

part of grid

// ## What a grid holds

spec fn Frame.holds(self, notes: [Key]) -> Bool {
  0 < @length <= most_times_per_note * max_score_notes and every key in notes {
    0 <= key / 256 - @start < @length and 0 <= key % 256 - @lowest <= @pitch_range
  }
}

spec fn Frame.has_true_bits(self, notes: [Key], words: [u64]) -> Bool {
  opaque

  words.size == 2 * @length + lane_words
    and is_silent_from(words, @length)
    and every time, word in words {
      every bit in 0..64 {
        if (word >> bit) & 1 == 1 {
          @pitch_range >= 64 or is_note(notes, 256 * (@start + time) + @lowest + bit)
        }
      }
    }
}

spec fn Spot.bit(self) -> Int { (64 - @rotation) % 64 }

spec fn Frame.is_spot_of(self, spot: Spot, coverage: Coverage, position: Int) -> Bool {
  0 <= position < coverage.notes.size
    and not coverage.is_covered[position]
    and spot.time == coverage.notes[position] / 256 - @start
    and spot.bit() == (coverage.notes[position] % 256 - @lowest) % 64
}

spec fn Frame.has_true_spots(
  self,
  coverage: Coverage,
  first: Int,
  spots: [Spot; block_size],
) -> Bool {
  every i, spot in spots {
    spot.time == @length or (spot.time < @length and @is_spot_of(spot, coverage, first + i))
  }
}

// In this lane of a word, a hit may be another interval than the one from -32 to 31.
spec fn Frame.mixes(self, spot: Spot, bit: Int) -> Bool {
  @pitch_range >= 64 or (spot.bit() + bit >= 64) != (bit >= 32)
}

spec fn Frame.is_true_dot(self, spots: [Spot; block_size], dot: Dot) -> Bool {
  dot.spot.time == @length or (spots.has(dot.spot) and dot.mixed == @mixed_lanes(dot.spot))
}

spec fn Frame.has_true_dots(self, spots: [Spot; block_size], dots: [[Dot; 4]]) -> Bool {
  4 * dots.size <= block_size
    and (every four in dots {
      every dot in four { @is_true_dot(spots, dot) }
    })
    and every spot in spots {
      spot.time == @length or any four in dots {
        any dot in four { dot.spot == spot }
      }
    }
}

spec fn Grid.dots_in(self, block: Int) -> [[Dot; 4]] {
  is_block = 0 <= block < @block_starts.size - 1
    and @block_starts[block] <= @block_starts[block + 1] <= @dots.size
  if is_block { @dots[@block_starts[block]..@block_starts[block + 1]] } else { [] }
}

spec fn Grid.has_true_blocks(self) -> Bool {
  opaque

  @block_starts.size == @spots.size + 1
    and @block_starts[@spots.size] == @dots.size
    and @dots.size <= 8 * @spots.size
    and every block, spots in @spots {
      @block_starts[block] <= @block_starts[block + 1] <= @dots.size
        and @frame.has_true_dots(spots, @dots_in(block))
    }
}

// A band with this many words can be read at any spot.
spec fn Grid.has_room(self, word_count: Int) -> Bool {
  @frame.length + lane_words <= word_count and every spots in @spots {
    every spot in spots { spot.time <= @frame.length }
  }
}

spec fn Grid.is_part_of(self, coverage: Coverage) -> Bool {
  @frame.holds(coverage.notes)
    and @frame.has_true_bits(coverage.notes, @words)
    and @has_true_blocks()
    and every block, spots in @spots { @frame.has_true_spots(coverage, block * block_size, spots) }
}

pub spec fn Grid.is_of(self, coverage: Coverage) -> Bool {
  @is_part_of(coverage) and @spots.size == coverage.notes.size.ceil_div(block_size)
}

// ## Following the stretches

spec fn is_hit(words: [u64], spot: Spot, lane: Lane) -> Bool {
  spot.time + lane_words <= words.size
    and (words[spot.time + lane / 64] >> ((spot.bit() + lane % 64) % 64)) & 1 == 1
}

proof fn rotation_moves_bits(word: u64, rotation: u32, bit: Int) {
  require rotation < 64, 0 <= bit < 64

  claim (word.rotate_left(rotation) >> bit) & 1 == (word >> (((64 - rotation) % 64 + bit) % 64)) & 1
}

spec fn Grid.has_hit(self, words: [u64], block: Int, lane: Lane) -> Bool {
  0 <= block < @spots.size and any spot in @spots[block] { is_hit(words, spot, lane) }
}

spec fn Grid.has_mixed_hit(self, words: [u64], block: Int, lane: Lane) -> Bool {
  0 <= block < @spots.size
    and any spot in @spots[block] { is_hit(words, spot, lane) and @frame.mixes(spot, lane % 64) }
}

spec fn are_joins(
  words: [u64],
  dots: [[Dot; 4]],
  tails: [Lanes; block_size + 1],
  joins: Lanes,
) -> Bool {
  every lane: Lane {
    if has_lane(joins, lane) {
      has_hit_dot(words, dots, lane) and any tail in tails { has_lane(tail, lane) }
    }
  }
}

spec fn has_hit_dot(words: [u64], dots: [[Dot; 4]], lane: Lane) -> Bool {
  any four in dots {
    any dot in four { is_hit(words, dot.spot, lane) }
  }
}

spec fn has_mixing_from(words: [u64], dots: [[Dot; 4]], from: Int, mixed: Lanes) -> Bool {
  every group, four in dots {
    every i, dot in four {
      if 4 * group + i >= from { has_mixing(words, dot, mixed) }
    }
  }
}

spec fn has_mixing(words: [u64], dot: Dot, mixed: Lanes) -> Bool {
  every lane: Lane {
    if is_hit(words, dot.spot, lane) and (dot.mixed >> (lane % 64)) & 1 == 1 {
      has_lane(mixed, lane)
    }
  }
}

spec fn Grid.has_true_joins(self, words: [u64], joins: [Lanes]) -> Bool {
  every block, joined in joins {
    every lane: Lane {
      if has_lane(joined, lane) { block > 0 and @has_hit(words, block, lane) }
    }
  }
}

// A lane that isn't marked as mixed has started a new stretch since its last mixed hit.
spec fn Grid.has_true_mixing(self, words: [u64], joins: [Lanes], mixed: Lanes) -> Bool {
  every block in 0..joins.size {
    every lane: Lane {
      if @has_mixed_hit(words, block, lane) and not has_lane(mixed, lane) {
        any later in block + 1..joins.size { not has_lane(joins[later], lane) }
      }
    }
  }
}

spec fn Grid.is_ending(self, words: [u64], joins: [Lanes], ending: Ending) -> Bool {
  opaque

  ending.block < @spots.size < joins.size
    and @has_true_joins(words, joins[..ending.block + 1])
    and @has_true_mixing(words, joins[..ending.block + 1], ending.mixed)
}

proof fn one_more_block(
  grid: Grid,
  words: [u64],
  before: [Lanes],
  joins: [Lanes],
  block: Int,
  was_mixed: Lanes,
  mixed: Lanes,
) {
  require grid.has_true_blocks(),
    0 <= block <= grid.spots.size < before.size,
    is_silent_from(words, grid.frame.length)
  require joins.size == before.size, joins[..block] == before[..block]
  require grid.has_true_joins(words, before[..block]),
    grid.has_true_mixing(words, before[..block], was_mixed)
  require has_mixing_from(words, grid.dots_in(block), 0, mixed)
  require every lane: Lane {
    if has_lane(joins[block], lane) {
      block > 0
        and has_hit_dot(words, grid.dots_in(block), lane)
        and (has_lane(mixed, lane) or not has_lane(was_mixed, lane))
    }
  }

  claim grid.has_true_joins(words, joins[..block + 1])
  claim grid.has_true_mixing(words, joins[..block + 1], mixed)
  claim every ending: Ending {
    if ending.block < block and grid.is_ending(words, before, ending) {
      grid.is_ending(words, joins, ending)
    }
  }

  prove every lane: Lane {
    if grid.has_mixed_hit(words, block, lane) { has_lane(mixed, lane) }
  }
}

spec fn is_silent_from(words: [u64], time: Size) -> Bool {
  every at in time..words.size { words[at] == 0 }
}

// ## Reading a stretch

spec fn has_bit(byte: u8, bit: Int) -> Bool { 0 <= bit < 8 and (byte >> bit) & 1 == 1 }

spec fn is_transposed(
  words: [u64],
  spots: [Spot; block_size],
  part: Int,
  rows: [Lanes; 8],
) -> Bool {
  0 <= part < 4 and every lane: Lane {
    every i in 0..8 {
      has_bit(lanes.byte_of(rows, lane), i) == is_hit(words, spots[8 * part + i], lane)
    }
  }
}

spec fn Cache.is_for(self, words: [u64], spots: [[Spot; block_size]]) -> Bool {
  opaque

  every slot, block in @blocks {
    if 0 <= block < spots.size {
      every part, rows in @hits[slot] { is_transposed(words, spots[block], part, rows) }
    }
  }
}

proof fn set_bits_are_right(byte: u8) {
  claim every k in 0..8 {
    if k < byte.count_ones() { has_bit(byte, set_bits[byte][k]) }
  }

  claim every k in 1..8 {
    if k < byte.count_ones() { set_bits[byte][k - 1] < set_bits[byte][k] }
  }
}

spec fn are_bits_of(byte: u8, base: Int, positions: [u32]) -> Bool {
  keys.ascends(positions)
    and (byte == 0 or positions.size > 0)
    and every position in positions { has_bit(byte, position - base) }
}

spec fn Grid.is_hit_at(self, words: [u64], lane: Lane, position: Int) -> Bool {
  0 <= position < block_size * @spots.size
    and is_hit(words, @spots[position / block_size][position % block_size], lane)
}

spec fn Grid.are_hits(
  self,
  words: [u64],
  lane: Lane,
  positions: [u32],
  from: Int,
  to: Int,
) -> Bool {
  opaque

  keys.ascends(positions)
    and keys.is_close(positions, 2 * block_size)
    and every position in positions { from <= position < to and @is_hit_at(words, lane, position) }
}

proof fn more_hits(
  grid: Grid,
  words: [u64],
  lane: Lane,
  from: Int,
  before: [u32],
  byte: u8,
  base: Int,
  more: [u32],
) {
  require grid.are_hits(words, lane, before, from, base),
    are_bits_of(byte, base, more),
    from <= base
  require every position in base..base + 8 {
    if has_bit(byte, position - base) { grid.is_hit_at(words, lane, position) }
  }

  require before.size == 0 or base + 8 <= before[before.size - 1] + 2 * block_size

  claim grid.are_hits(words, lane, before + more, from, base + 8)
}

spec fn shift_of(time: Int, lane: Lane) -> Int { 256 * (time + lane / 64) + (lane + 32) % 64 - 32 }

proof fn stretch_is_true(
  grid: Grid,
  coverage: Coverage,
  time: Size,
  joins: [Lanes],
  ending: Ending,
  lane: Lane,
  first: Size,
  members: [u32],
) {
  require grid.is_of(coverage),
    time < grid.frame.length,
    grid.is_ending(grid.words[time..], joins, ending)
  require every block in first + 1..ending.block + 1 { has_lane(joins[block], lane) }
  require grid.are_hits(
    grid.words[time..],
    lane,
    members,
    first * block_size,
    (ending.block + 1) * block_size,
  )

  claim members.is_empty() or coverage.is_new_phrase(members)
  claim if members.size > 0 and shift_of(time, lane) > 0 and not has_lane(ending.mixed, lane) {
    coverage.is_run(shift_of(time, lane), members)
  } by {
    prove every position in members { coverage.has_partner(position, shift_of(time, lane)) } by {
      prove not grid.has_mixed_hit(grid.words[time..], position / block_size, lane)
    }
  }

  prove every position in members {
    grid.frame.is_spot_of(
      grid.spots[position / block_size][position % block_size],
      coverage,
      position,
    )
  }

  keys.ascending_positions_are_few(members)
  prove members.is_empty() or members.size - 1 <= members[members.size - 1]
}

// ## Going through the stretches

pub spec fn Found.is_in(self, coverage: Coverage, positions: [u32]) -> Bool {
  keys.is_forward(@shift)
    and @size <= positions.size
    and coverage.is_in_pattern(@shift, positions[..@size])
    and (not @is_run or keys.is_close(positions[..@size], keys.max_stored_gap))
}

spec fn Mixed.is_of(self, coverage: Coverage) -> Bool {
  (@members.is_empty() or coverage.is_new_phrase(@members)) and every shift in @shifts { shift > 0 }
}

pub spec fn Stretches.are_of(self, grid: Grid, coverage: Coverage) -> Bool {
  opaque

  @time < grid.frame.length <= grid.words.size
    and @joins.size > grid.spots.size
    and @endings.size > grid.spots.size
    and @endings_begun <= @ending_count <= @endings.size
    and (@lanes.is_empty() or @endings_begun > 0)
    and (every ending in @endings[..@ending_count] {
      grid.is_ending(grid.words[@time..], @joins, ending)
    })
    and @cache.is_for(grid.words[@time..], grid.spots)
    and @mixed.is_of(coverage)
}
