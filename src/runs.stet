// Finds the runs of the uncovered notes' maximal translatable patterns. A run is a part of a
// pattern in which no note is more than the widest gap after the one before.

must not panic

import ./coverage { Coverage }
import ./judge { widest_gap }
import ./keys { Offset, ascends, is_close, is_forward, max_notes }
import ./patterns
import ./roll { Roll }

// How the pairs of notes are grouped by their shift.
pub type Grouping = in_lanes(Roll) | by_sorting

pub fn Grouping.of(coverage: Coverage) -> Grouping {
  claim result.is_of(coverage)

  if roll.suits(coverage) { :in_lanes(Roll.of(coverage)) } else { :by_sorting }
}

// One of several parts into which the shifts are divided, so that each can have a thread.
pub data Share { index: Size, count: Size, is_sample: Bool = false }
  where index < count <= max_notes

pub type MinSize = Size where it > 0

// The samples of all the shares have about this many bands between them.
const sample_bands = 24

// Returns the share's bands, in the order to try them. A good leader saves work, so both ends come
// first: most music repeats itself soon, but a very regular score does best at the longest shifts.
fn Share.bands(self, band_count: Size) -> List<Int> {
  proved require band_count < 1 << 32
  claim every band in result { 0 <= band < band_count }

  turns = band_count.ceil_div(@count)
  turns_taken = if @is_sample { min(turns, max(sample_bands / @count, 2)) } else { turns }
  bands = List.filled_by(turns_taken, turn => {
    group = if turn % 2 == 0 { turns - 1 - turn / 2 } else { turn / 2 }

    // Shifts by whole bars have the most runs, so a share's place in the group keeps changing.
    group * @count + (@index + group) % @count
  })

  bands.filter(band => band < band_count)
}

// Divides the shifts when they're sorted. The prime spreads out the multiples of a bar.
fn Share.has_shift(self, shift: Int) -> Bool { @count == 1 or shift % 1021 % @count == @index }

// Calls `visit` with the shift and the positions of each run in the share that has at least
// `min_size` notes, and fewer than `too_long`. `visit` returns the least size that it wants from
// then on.
pub fn Grouping.each_run(
  self,
  coverage: Coverage,
  share: Share,
  min_size: MinSize,
  too_long: Int,
  visit: fn(Int, [u32]) -> MinSize,
) {
  proved require @is_of(coverage)

  :in_lanes(sheet) = self else {
    if share.is_sample { return }
    return each_run_by_sorting(coverage, share, min_size, too_long, visit)
  }

  var wanted = min_size, scratch = roll.Scratch.new(), pattern = List<u32>()
  for band in share.bands(sheet.band_count()) {
    sheet.each_stretch(
      coverage,
      band,
      copy wanted,
      too_long,
      edit scratch,
      (shift, members, is_run) => {
        if is_run {
          if wanted <= members.size < too_long { wanted = visit(shift, members) }
          return
        }

        pattern.clear()
        pattern.extend(members)
        size = keep_in_pattern(coverage, shift, edit pattern)
        cut(pattern[..size], wanted, run => {
          if run.size < too_long { wanted = visit(shift, run) }
        })
      },
    )
  }
}

fn each_run_by_sorting(
  coverage: Coverage,
  share: Share,
  min_size: MinSize,
  too_long: Int,
  visit: fn(Int, [u32]) -> MinSize,
) {
  uncovered = coverage.uncovered_positions()
  var wanted = min_size, pattern = List<u32>()
  notes = keys_at(coverage, uncovered)
  patterns.each_pattern(
    notes,
    min_size,
    shift => share.has_shift(shift),
    (shift, indexes) => {
      positions_at(coverage, uncovered, indexes, edit pattern)
      prove every position in pattern { coverage.has_partner(position, shift) }
      cut(pattern, wanted, run => {
        if run.size < too_long { wanted = visit(shift, run) }
      })
    },
  )
}

fn keys_at(coverage: Coverage, positions: [u32]) -> List<keys.Key> {
  proved require positions.is_empty() or coverage.is_new_phrase(positions)
  claim keys.are_keys(result) and result.size == positions.size
  claim every i, key in result { key == coverage.notes[positions[i]] }

  positions.map(position => coverage.notes[position])
}

inline fn positions_at(
  coverage: Coverage,
  uncovered: [u32],
  indexes: [u32],
  edit pattern: List<u32>,
) {
  proved require coverage.is_new_phrase(uncovered), keys.is_phrase(indexes, uncovered.size)
  claim coverage.is_new_phrase(pattern) and pattern.size == indexes.size
  claim every i, position in pattern { position == uncovered[indexes[i]] }

  pattern.clear()
  for index in indexes { pattern.push(uncovered[index]) }
}

// Moves to the front the positions that are in the shift's pattern, and returns how many there are.
simd fn keep_in_pattern(coverage: Coverage, shift: Offset, edit positions: [u32]) -> Size {
  proved require positions.is_empty() or coverage.is_new_phrase(positions)
  claim result <= positions.size and coverage.is_in_pattern(shift, positions[..result])

  var size = 0
  for i in 0..positions.size {
    invariant 0 <= size <= i and coverage.is_in_pattern(shift, positions[..size])
    invariant every j in i..positions.size { positions[j] == (old positions)[j] }
    invariant size == 0 or positions[size - 1] <= (old positions)[i - 1]

    position = positions[i]
    positions[size] = position
    size += coverage.one_if_in_pattern(position, shift)
  }

  size
}

// Cuts ascending positions at each wide gap, and visits the runs of at least `min_size` notes.
fn cut(positions: [u32], min_size: Int, visit: fn([u32])) {
  proved require ascends(positions)

  var start: Size = 0
  while start < positions.size and positions.size - start >= min_size {
    end = end_of_run(positions, start)
    if end - start >= min_size { visit(positions[start..end]) }
    start = end
  }
}

// Returns the index after the next wide gap, or after the last position.
pub inline fn end_of_run(positions: [u32], start: Size) -> Size {
  proved require ascends(positions), start < positions.size
  claim start < result <= positions.size and is_close(positions[start..result], widest_gap)

  var end = start + 1
  while end < positions.size and positions[end] - positions[end - 1] <= widest_gap { end += 1 }
  end
}

pub spec fn Grouping.is_of(self, coverage: Coverage) -> Bool {
  if self is :in_lanes(sheet) { sheet.is_of(coverage) } else { true }
}
