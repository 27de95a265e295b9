// Finds the runs of the uncovered notes' maximal translatable patterns. A run is a part of a
// pattern in which no note is more than the widest gap after the one before.

must not panic

import ./coverage { Coverage }
import ./judge { widest_gap }
import ./keys { Offset, ascends, is_close, is_forward, max_score_notes }
import ./patterns { Patterns }
import ./grid { Found, Grid, Stretches }

// How the pairs of notes are grouped by their shift.
pub type Grouping = in_lanes(Grid) | by_sorting

pub fn Grouping.of(coverage: Coverage) -> Grouping {
  claim result.is_of(coverage)

  if grid.suits(coverage) { :in_lanes(Grid.of(coverage)) } else { :by_sorting }
}

// One of several parts into which the shifts are divided, so that each can have a thread.
pub data Share { index: Size, count: Size, is_sample: Bool = false }
  where index < count <= max_score_notes

// The samples of all the shares have about this many bands between them.
const sample_bands = 24

// Returns the share's bands, in the order to try them. A good leader saves work, so both ends come
// first: most music repeats itself soon, but a very regular score does best at the longest shifts.
fn Share.bands(self, band_count: Size) -> List<Int> {
  proved require band_count < 1 << 32
  claim every band in result { 0 <= band < band_count }

  turns = band_count.ceil_div(@count)
  turns_taken = if @is_sample { min(turns, max(sample_bands / @count, 2)) } else { turns }
  bands = List.filled_by(turns_taken, turn => {
    group = if turn % 2 == 0 { turns - 1 - turn / 2 } else { turn / 2 }

    // Shifts by whole bars have the most runs, so a share's place in the group keeps changing.
    group * @count + (@index + group) % @count
  })

  bands.filter(band => band < band_count)
}

// Divides the shifts when they're sorted. The prime spreads out the multiples of a bar.
fn Share.has_shift(self, shift: Int) -> Bool { @count == 1 or shift % 1021 % @count == @index }

// Goes through the runs of one share that have fewer than `too_long` notes.
pub type Runs {
  source: Source,
  too_long: Int,
  pub readonly shift: Offset = 0,

  // Some of the shift's pattern is in positions[..size], and the run is positions[start..end].
  positions: List<u32> = [],
  start: Size = 0,
  end: Size = 0,
  size: Size = 0,
}

type Source = in_lanes(Bands) | by_sorting(Sorted)

data Bands { waiting: List<Int>, stretches: Stretches }
data Sorted { share: Share, uncovered: List<u32>, patterns: Patterns, indexes: List<u32> = [] }

pub fn Grouping.runs(self, coverage: Coverage, share: Share, too_long: Int) -> Runs {
  proved require @is_of(coverage)
  claim result.are_from(self, coverage)

  if self is :in_lanes(grid) {
    waiting = share.bands(grid.band_count()).reversed()
    return Runs {
      source: :in_lanes(Bands { waiting, stretches: Stretches.new(grid, coverage) }),
      too_long,
    }
  }

  uncovered = if share.is_sample { List<u32>() } else { coverage.uncovered_positions() }
  sorted = Patterns.of(keys_at(coverage, uncovered))
  Runs { source: :by_sorting(Sorted { share, uncovered, patterns: sorted }), too_long }
}

pub inline fn Runs.run(self) -> [u32] {
  proved require @has_run()

  @positions[@start..@end]
}

// Moves on to the next run that has at least `min_size` notes, or returns false if there's none.
pub fn Runs.next(edit self, grouping: Grouping, coverage: Coverage, min_size: Int) -> Bool {
  proved require @are_from(grouping, coverage), min_size > 0
  claim @are_from(grouping, coverage)
  claim if result { @has_run() and coverage.is_run(@shift, @run()) }

  if min_size >= @too_long { return false }
  loop {
    invariant @are_from(grouping, coverage)

    if @size - @end >= min_size {
      @start = @end
      @end = end_of_run(@positions[..@size], @start)
    } else {
      @size = 0
      found =
        @source.next(grouping, coverage, min_size, @too_long, edit @positions) else return false
      (@shift, @size) = (found.shift, found.size)
      (@start, @end) = (0, if found.is_run { found.size } else { 0 })
    }

    if min_size <= @end - @start < @too_long { return true }
  }
}

inline fn Source.next(
  edit self,
  grouping: Grouping,
  coverage: Coverage,
  min_size: Int,
  too_long: Int,
  edit positions: List<u32>,
) -> Found? {
  proved require @is_from(grouping, coverage), 0 < min_size < too_long
  claim @is_from(grouping, coverage)
  claim if result is some(found) { found.is_in(coverage, positions) }

  match edit self {
    :by_sorting(sorted) => sorted.next(coverage, min_size, edit positions)
    :in_lanes(bands) => {
      :in_lanes(grid) = grouping else never
      bands.next(grid, coverage, min_size, too_long, edit positions)
    }
  }
}

inline fn Bands.next(
  edit self,
  grid: Grid,
  coverage: Coverage,
  min_size: Int,
  too_long: Int,
  edit positions: List<u32>,
) -> Found? {
  proved require @are_of(grid, coverage), 0 < min_size < too_long
  claim @are_of(grid, coverage)
  claim if result is some(found) { found.is_in(coverage, positions) }

  loop {
    invariant @are_of(grid, coverage)

    if @stretches.next(grid, coverage, edit positions) is some(found) { return found }
    @stretches.start_band(grid, coverage, try @waiting.pop(), min_size, too_long)
  }
}

fn Sorted.next(edit self, coverage: Coverage, min_size: Int, edit positions: List<u32>) -> Found? {
  proved require @is_of(coverage)
  claim @is_of(coverage)
  claim if result is some(found) { found.is_in(coverage, positions) }

  loop {
    shift = try @patterns.next(edit @indexes, each => @share.has_shift(each))
    if @indexes.size < min_size { continue }
    positions_at(coverage, @uncovered, @indexes, edit positions)
    prove every position in positions { coverage.has_partner(position, shift) }
    return Found { shift, size: positions.size, is_run: false }
  }
}

fn keys_at(coverage: Coverage, positions: [u32]) -> List<keys.Key> {
  proved require positions.is_empty() or coverage.is_new_phrase(positions)
  claim keys.are_keys(result) and result.size == positions.size
  claim every i, key in result { key == coverage.notes[positions[i]] }

  positions.map(position => coverage.notes[position])
}

inline fn positions_at(
  coverage: Coverage,
  uncovered: [u32],
  indexes: [u32],
  edit pattern: List<u32>,
) {
  proved require coverage.is_new_phrase(uncovered), keys.is_phrase(indexes, uncovered.size)
  claim coverage.is_new_phrase(pattern) and pattern.size == indexes.size
  claim every i, position in pattern { position == uncovered[indexes[i]] }

  pattern.clear()
  for index in indexes { pattern.push(uncovered[index]) }
}

// Returns the index after the next wide gap, or after the last position.
pub inline fn end_of_run(positions: [u32], start: Size) -> Size {
  proved require ascends(positions), start < positions.size
  claim start < result <= positions.size and is_close(positions[start..result], widest_gap)

  var end = start + 1
  while end < positions.size and positions[end] - positions[end - 1] <= widest_gap { end += 1 }
  end
}

// ## Terms for the search's claims

pub spec fn Grouping.is_of(self, coverage: Coverage) -> Bool {
  if self is :in_lanes(grid) { grid.is_of(coverage) } else { true }
}

pub spec fn Runs.has_run(self) -> Bool { @start < @end <= @positions.size }

pub spec fn Runs.are_from(self, grouping: Grouping, coverage: Coverage) -> Bool {
  opaque

  @source.is_from(grouping, coverage)
    and @size <= @positions.size
    and (@size == 0 or (is_forward(@shift) and coverage.is_in_pattern(@shift, @positions[..@size])))
}

spec fn Source.is_from(self, grouping: Grouping, coverage: Coverage) -> Bool {
  match self {
    :in_lanes(bands) => grouping is :in_lanes(grid) and bands.are_of(grid, coverage)
    :by_sorting(sorted) => sorted.is_of(coverage)
  }
}

spec fn Bands.are_of(self, grid: Grid, coverage: Coverage) -> Bool {
  grid.is_of(coverage)
    and @stretches.are_of(grid, coverage)
    and every band in @waiting { 0 <= band < grid.band_count() }
}

spec fn Sorted.is_of(self, coverage: Coverage) -> Bool {
  (@uncovered.is_empty() or coverage.is_new_phrase(@uncovered))
    and @patterns.notes.size == @uncovered.size
    and every i, key in @patterns.notes { coverage.notes.get(@uncovered[i]) == key }
}
