// Keeps one share of the runs of the uncovered notes' patterns from one round to the next.
//
// Covering notes can only shorten a run or break it up, so the pairs needn't be grouped again. A
// round tries just the runs that have lost a note, and those whose grade says that they might win.

import hint
import ./coverage { Coverage }
import ./judge { Judge, Leader, Scene, min_motif_size, min_size_to_match }
import ./keys { Offset }
import ./runs { Grouping, Share }
import ./worth { Grade }

// A number of positions, where the largest also stands for any more than that.
type Distance = u16

fn distance_of(positions: Int) -> Distance { u16(min(positions, 0xffff)) }

// How far each position is from the next one that the latest motif covered.
pub type Changes { distances: List<Distance> }

pub fn Changes.of(note_count: Size, covered: [u32]) -> Changes {
  var distances = List.filled(note_count, u16.max_value())
  for position in covered { distances[position] = 0 }
  var next = 2 * note_count
  for position in reverse 0..note_count {
    if distances[position] == 0 { next = position }
    distances[position] = distance_of(next - position)
  }

  Changes { distances }
}

data Run {
  first: u32,
  partner: u32,    // The position to which the shift takes the first note.
  span: Distance,  // From the first note to the last, or between their partners if that's further.
  grade: Grade,    // None of the run's phrases can exceed this.
  gaps_start: u32,
}

const bytes_per_run = 16

// Runs are sorted out this many at a time, between looks at the leader.
const batch_size = 128

// Few runs are this long by chance.
const scouted_size = 16

pub type Pool {
  share: Share,
  runs: List<Run> = [],
  gaps: List<u8> = [],  // For each run, the steps between its positions, and then a 0.

  // Every run with at least this many notes is kept. It's none if they didn't fit in `most_bytes`,
  // and then they're found again in the next round.
  kept_from_size: Int? = none,
  most_bytes: Int,
  judge: Judge,
}

pub fn Pool.new(note_count: Size, share: Share, most_bytes: Int) -> Pool {
  var pool = Pool { share, most_bytes, judge: Judge.new(note_count) }

  // Lists that grew by themselves would leave old copies behind. Room that isn't used costs
  // nothing.
  pairs = note_count * note_count / 2
  pool.runs.reserve(min(most_bytes / bytes_per_run, pairs / min_motif_size))
  pool.gaps.reserve(min(most_bytes, pairs))
  pool
}

pub fn Pool.leader(self) -> read Leader { @judge.leader }

// Looks for a good phrase among a few long runs, so that the first round can skip the short ones.
pub fn Pool.scout(edit self, scene: Scene, grouping: Grouping) {
  sample = Share { ..@share, is_sample: true }
  grouping.each_run(scene.coverage, sample, scouted_size, Int.max_value(), (shift, run) => {
    _ = @judge.try_run(scene, run, shift)
    scouted_size
  })
}

// Holds the first round, in which it asks for longer runs as the leader gets better. A few short
// ones stay in the pool, and do no harm.
pub fn Pool.start(edit self, scene: Scene, grouping: Grouping, scouted: Leader) {
  @judge.set_leader(scouted)
  min_size = min_size_to_match(scouted.worth)
  @kept_from_size = min_size
  grouping.each_run(scene.coverage, copy @share, min_size, Int.max_value(), (shift, run) => {
    @add(scene, run, shift)
    min_size_to_match(@judge.leader.worth)
  })

  if @kept_from_size is not none { @kept_from_size = min_size_to_match(@judge.leader.worth) }
}

pub fn Pool.has_runs_from(self, min_size: Int) -> Bool {
  @kept_from_size is some(size) and size <= min_size
}

// Holds a later round, among the phrases of at least `min_size` notes. It needs a grouping unless
// it has all of their runs.
pub fn Pool.revise(edit self, scene: Scene, changes: Changes, min_size: Int, grouping: Grouping?) {
  @judge.start_round(min_size)
  too_long = max(@kept_from_size else Int.max_value(), min_size)
  @revise_kept(scene, changes, too_long)
  @kept_from_size = min_size
  if min_size == too_long { return }

  some(source) = grouping else panic("there's a grouping if runs are missing")
  source.each_run(scene.coverage, copy @share, min_size, too_long, (shift, run) => {
    @add(scene, run, shift)
    min_size
  })
}

// Drops each piece of a broken run that has fewer than `min_size` notes.
simd fn Pool.revise_kept(edit self, scene: Scene, changes: Changes, min_size: Int) {
  coverage = scene.coverage
  var kept = 0, broken_off = List<Run>(), positions = List.filled(coverage.notes.size, u32(0))
  var due = [Run { first: 0, partner: 0, span: 0, grade: 0, gaps_start: 0 }; batch_size]
  for start in 0..@runs.size by batch_size {
    end = min(start + batch_size, @runs.size)
    due_count =
      take_due(edit @runs[kept..end], start - kept, changes, @judge.leading_grade, edit due)
    kept += end - start - due_count
    for run in due[..due_count] { @gaps.prefetch(run.gaps_start) }
    for run in due[..due_count] {
      shift = coverage.notes[run.partner] - coverage.notes[run.first]
      (size, old_size) =
        read_remains(coverage, run.first, @gaps[run.gaps_start..], shift, edit positions)
      if size == old_size and run.grade < @judge.leading_grade {
        if kept == end { broken_off.push(run) } else { @runs[kept] = run }
        kept = min(kept + 1, end)
        continue
      }

      // The pieces take the old run's place in `gaps`.
      var gaps_start = Int(run.gaps_start)
      runs.cut(positions[..size], min_size, piece => {
        grade = @judge.try_run(scene, piece, shift)
        revised = @write(coverage, piece, shift, grade, gaps_start)
        gaps_start += piece.size
        if kept == end { broken_off.push(revised) } else { @runs[kept] = revised }
        kept = min(kept + 1, end)
      })
    }
  }

  @runs.truncate(kept)
  @runs.extend(broken_off)
}

// Of the runs from `start` on, moves those that have to be tried again to `due`, and returns how
// many there are. The rest move to the front. Which is which is hard to predict, so it doesn't
// branch.
fn take_due(
  edit runs: [Run],
  start: Size,
  changes: Changes,
  leading: Grade,
  edit due: [Run],
) -> Size {
  hint.no_inline()

  distances = changes.distances[..]
  var count = 0
  for i in start..runs.size {
    run = copy runs[i]
    runs[i - start - count] = run
    due[count] = run
    is_touched = min(distances[run.first], distances[run.partner]) <= run.span
    count += Int(is_touched | (run.grade >= leading))
  }

  count
}

// Puts the notes of a run that are still in its pattern at the front of `positions`. Returns how
// many there are, and how many it had.
simd fn read_remains(
  coverage: Coverage,
  first: u32,
  gaps: [u8],
  shift: Offset,
  edit positions: [u32],
) -> (Size, Size) {
  hint.no_inline()

  var size = 0, position = first
  for i, gap in gaps {
    positions[size] = position
    size += coverage.one_if_in_pattern(position, shift)
    if gap == 0 { return (size, i + 1) }
    position += gap
  }

  panic("a run's gaps end with 0")
}

fn Pool.add(edit self, scene: Scene, run: [u32], shift: Int) {
  grade = @judge.try_run(scene, run, shift)
  if @kept_from_size is none { return }

  if bytes_per_run * (@runs.size + 1) + @gaps.size + run.size > @most_bytes {
    @runs.clear()
    @gaps.clear()
    @kept_from_size = none
    return
  }

  gaps_start = @gaps.size
  @gaps.grow_by(run.size, 0)
  @runs.push(@write(scene.coverage, run, shift, grade, gaps_start))
}

// Writes a run's gaps, and returns its record.
fn Pool.write(
  edit self,
  coverage: Coverage,
  run: [u32],
  shift: Int,
  grade: Grade,
  gaps_start: Size,
) -> Run {
  edit gaps = @gaps[gaps_start..gaps_start + run.size]
  for i in 1..run.size { gaps[i - 1] = u8(run[i] - run[i - 1]) }
  gaps[run.size - 1] = 0

  (first, last) = (run[0], run[run.size - 1])
  partner = partner_of(coverage, first, shift)
  span = distance_of(max(last - first, partner_of(coverage, last, shift) - partner))
  Run { first, partner, span, grade, gaps_start: u32(gaps_start) }
}

fn partner_of(coverage: Coverage, position: u32, shift: Int) -> u32 {
  coverage.position_of(coverage.notes[position] + shift) else panic("it's in the shift's pattern")
}
