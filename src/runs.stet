// Finds the runs of the uncovered notes' maximal translatable patterns. A run is a part of a
// pattern in which no note is more than the widest gap after the one before.

import ./coverage { Coverage }
import ./judge { widest_gap }
import ./patterns
import ./roll { Roll }

// How the pairs of notes are grouped by their shift.
pub type Grouping = in_lanes(Roll) | by_sorting

pub fn Grouping.of(coverage: Coverage) -> Grouping {
  if roll.suits(coverage) { :in_lanes(Roll.of(coverage)) } else { :by_sorting }
}

// Calls `visit` with the shift and the positions of each run that has at least `min_size` notes,
// and fewer than `too_long`. `visit` returns the least size that it wants from then on.
pub fn Grouping.each_run(
  self,
  coverage: Coverage,
  min_size: Int,
  too_long: Int,
  visit: fn(Int, [u32]) -> Int,
) {
  var wanted = min_size, pattern = List<u32>()
  match self {
    :in_lanes(sheet) => {
      var scratch = roll.Scratch.new()
      for turn in 0..sheet.band_count() {
        // A good leader saves work, so both ends come first. Most music repeats itself soon, but a
        // very regular score has its best phrases at the longest shifts.
        band = if turn % 2 == 0 { sheet.band_count() - 1 - turn / 2 } else { turn / 2 }
        sheet.each_stretch(band, copy wanted, too_long, edit scratch, (shift, members, is_run) => {
          if is_run {
            if wanted <= members.size < too_long { wanted = visit(shift, members) }
            return
          }

          pattern.clear()
          pattern.extend(members)
          size = coverage.keep_in_pattern(shift, edit pattern)
          cut(pattern[..size], wanted, run => {
            if run.size < too_long { wanted = visit(shift, run) }
          })
        })
      }
    }
    :by_sorting => {
      uncovered = coverage.uncovered_positions()
      patterns.each_pattern(uncovered.map(at => coverage.notes[at]), min_size, (shift, indexes) => {
        pattern.clear()
        for index in indexes { pattern.push(uncovered[index]) }
        cut(pattern, wanted, run => {
          if run.size < too_long { wanted = visit(shift, run) }
        })
      })
    }
  }
}

// Cuts ascending positions at each wide gap, and visits the runs of at least `min_size` notes.
pub fn cut(positions: [u32], min_size: Int, visit: fn([u32])) {
  if positions.size < min_size { return }

  var start = 0
  for end in 1..=positions.size {
    if end < positions.size and positions[end] - positions[end - 1] <= widest_gap { continue }
    if end - start >= min_size { visit(positions[start..end]) }
    start = end
  }
}
