import random
import ./keys
import ./samples { Crowded, crowded_score, noise }
import ./score { Score }

type RunList = List<(Int, List<u32>)>

fn runs_of(grouping: Grouping, coverage: Coverage, min_size: Int, too_long: Int) -> RunList {
  var found: RunList = []
  for index in 0..3 {
    var walk = grouping.runs(coverage, Share { index, count: 3 }, too_long)
    while walk.next(grouping, coverage, min_size) { found.push((walk.shift, copy walk.run())) }
  }

  found.sorted()
}

// Sorting is the plain way, and has its own tests in patterns.tests.
fn expect_plain_runs(score: Score, percent_covered: Int, min_size: Int) {
  notes = keys.of_score(score)
  var coverage = Coverage.new(notes), rng = random.new(notes.sum())
  for position in 0..notes.size {
    if rng.below(100) < percent_covered { coverage.cover(u32(position)) }
  }

  expect_runs_by_sorting(coverage, min_size)
}

fn expect_runs_by_sorting(coverage: Coverage, min_size: Int) {
  expected = runs_of(:by_sorting, coverage, min_size, Int.max_value())
  for too_long in [min_size + 1, min_size + 4, min_size + 32, Int.max_value()] {
    expect runs_of(Grouping.of(coverage), coverage, min_size, too_long)
      == expected.filter(((_, run)) => run.size < too_long)
  }
}

test "a run breaks at a gap of 33 positions, and not at 32" {
  positions: List<u32> = [0, 32, 64, 97, 98, 131, 132, 133]
  expect [0, 3, 5].map(start => end_of_run(positions, start)) == [3, 5, 8]
}

test "lanes give the runs that sorting gives" (crowd: List<Crowded>) {
  expect_plain_runs(crowded_score(crowd), each(0, 30), each(1, 3))
}

test "lanes give the sorted runs over many blocks, some covered, where pitches share a lane" {
  (times, pitches) = each((200, 6), (100, 30), (12, 128), (40, 64), (40, 65))
  expect_plain_runs(noise(1, 260, times, pitches), each(0, 50, 93), each(2, 5))
}

test "lanes give the sorted runs that are as long as a lane can count, or longer" {
  expect_plain_runs(noise(1, 130, each(130, 200), 1), 0, each(16, 31, 32, 33, 70))
}

test "lanes give the sorted runs across several blocks in a row that are all covered" {
  notes = keys.of_score(noise(1, 260, 200, 3))
  var coverage = Coverage.new(notes)
  for position in 64..each(96, 128, 160, 192) { coverage.cover(u32(position)) }
  expect_runs_by_sorting(coverage, 4)
}

test "lanes give the sorted runs of generated scores" (
  seed: Int,
  times: u8,
  pitches: u8,
  percent_covered: u8,
) {
  score = noise(seed, 100, 100 + Int(times), 1 + pitches % 128)
  expect_plain_runs(score, percent_covered % 100, 2)
}

test "a score with long silences is sorted" {
  notes = keys.of_score(noise(1, 20, 100_000, 12))
  expect Grouping.of(Coverage.new(notes)) is :by_sorting
  crowded = keys.of_score(noise(1, 20, 100, 12))
  expect Grouping.of(Coverage.new(crowded)) is :in_lanes(_)
}
