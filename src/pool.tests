import random
import ./keys
import ./recurrences { Sieve }
import ./samples { noise }

test "each position knows how far on the next change is, up to the largest distance" {
  changes = Changes.of(70_000, [69_000, 2, 4])
  expect changes.distances[..6] == [2, 1, 0, 1, 0, 65_535]
  expect changes.distances[68_999] == 1 and changes.distances[69_001] == 65_535
}

test "a run is due if it may win, or if a note was covered on either side of its shift" {
  changes = Changes.of(100, [50])
  quiet = Run { first: 10, partner: 60, span: 9, grade: 299, gaps_start: 0 }
  batch = [
    quiet,
    Run { ..quiet, grade: 300 },
    Run { ..quiet, first: 40 },
    Run { ..quiet, first: 41 },
    Run { ..quiet, partner: 50 },
    Run { ..quiet, partner: 51 },
  ]

  var due = [u8(0); batch_size]
  count = find_due(batch, changes, 300, edit due)
  expect due[..count] == [1, 3, 4]
}

type RunSet = Set<(Int, List<u32>)>

fn Pool.kept_runs(self, coverage: Coverage) -> RunSet {
  Set.of(@runs.map(run => {
    var positions: List<u32> = [run.first]
    for gap in @gaps[run.gaps_start..] {
      if gap == 0 { break }
      positions.push(positions[positions.size - 1] + gap)
    }

    (coverage.notes[run.partner] - coverage.notes[run.first], positions)
  }))
}

fn all_runs(coverage: Coverage) -> RunSet {
  var found: RunSet = Set()
  whole = Share { index: 0, count: 1 }
  var walk = Grouping.by_sorting.runs(coverage, whole, Int.max_value())
  while walk.next(:by_sorting, coverage, min_motif_size) {
    found.add((walk.shift, copy walk.run()))
  }

  found
}

test "a pool keeps every longer run and no false one, as notes are covered and short runs let in" {
  notes = keys.of_score(noise(each(1, 2), 150, each(60, 200), 12))
  var scene = Scene { coverage: Coverage.new(notes), sieve: Sieve.new(notes) }
  var pool = Pool.new(notes.size, Share { index: 0, count: 1 }, Budget.new(1 << 20))
  var rng = random.new(1)
  pool.start(scene, Grouping.of(scene.coverage), copy pool.leader(), keeps_runs: false)
  for min_size in [9, 9, 7, 7, 6, 6, 6, 4, 3, 3] {
    uncovered = scene.coverage.uncovered_positions()
    covered = Set.of(List.filled_by(4, _ => uncovered[rng.below(uncovered.size)])).keys()
    for position in covered { scene.coverage.cover(position) }
    pool.revise(scene, Changes.of(notes.size, covered), min_size, Grouping.of(scene.coverage))

    (kept, real) = (pool.kept_runs(scene.coverage), all_runs(scene.coverage))
    expect real.has_all(kept)
    expect real.all(run => run.1.size <= min_size or kept.has(run))
  }
}
