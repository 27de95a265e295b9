// Finds the runs of the uncovered notes' maximal translatable patterns. A run is a part of a
// pattern in which no note is more than the widest gap after the one before.

import ./coverage { Coverage }
import ./judge { widest_gap }
import ./patterns
import ./roll { Roll }

// How the pairs of notes are grouped by their shift.
pub type Grouping = in_lanes(Roll) | by_sorting

pub fn Grouping.of(coverage: Coverage) -> Grouping {
  if roll.suits(coverage) { :in_lanes(Roll.of(coverage)) } else { :by_sorting }
}

// Calls `visit` with the shift and the positions of each run that has at least `min_size` notes.
// `visit` returns the size that it wants from then on, though it may still get a few shorter runs.
pub fn Grouping.each_run(self, coverage: Coverage, min_size: Int, visit: fn(Int, [u32]) -> Int) {
  match self {
    :in_lanes(sheet) => each_run_in_lanes(sheet, coverage, min_size, visit)
    :by_sorting => each_run_by_sorting(coverage, min_size, visit)
  }
}

fn each_run_in_lanes(sheet: Roll, coverage: Coverage, min_size: Int, visit: fn(Int, [u32]) -> Int) {
  var wanted = min_size, scratch = roll.Scratch.new(), pattern = List<u32>()
  for turn in 0..sheet.band_count() {
    // A good leader saves work, so both ends come first. Most music repeats itself soon, but a very
    // regular score has its best phrases at the longest shifts.
    band = if turn % 2 == 0 { sheet.band_count() - 1 - turn / 2 } else { turn / 2 }
    sheet.each_stretch(band, wanted, edit scratch, (shift, members) => {
      pattern.clear()
      pattern.extend(members)
      size = coverage.keep_in_pattern(shift, edit pattern)
      cut(pattern[..size], wanted, run => { wanted = visit(shift, run) })
    })
  }
}

fn each_run_by_sorting(coverage: Coverage, min_size: Int, visit: fn(Int, [u32]) -> Int) {
  uncovered = coverage.uncovered_positions()
  var wanted = min_size, pattern = List<u32>()
  patterns.each_pattern(uncovered.map(at => coverage.notes[at]), min_size, (shift, indexes) => {
    pattern.clear()
    for index in indexes { pattern.push(uncovered[index]) }
    cut(pattern, wanted, run => { wanted = visit(shift, run) })
  })
}

// Cuts ascending positions at each wide gap, and visits the runs of at least `min_size` notes.
pub fn cut(positions: [u32], min_size: Int, visit: fn([u32])) {
  if positions.size < min_size { return }

  var start = 0
  for end in 1..=positions.size {
    if end < positions.size and positions[end] - positions[end - 1] <= widest_gap { continue }
    if end - start >= min_size { visit(positions[start..end]) }
    start = end
  }
}
