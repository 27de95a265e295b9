// Keeps one share of the runs of the uncovered notes' patterns from one round to the next.
//
// Covering notes can only shorten a run or break it up, so the pairs needn't be grouped again. A
// round tries just the runs that have lost a note, and those whose grade says that they might win.

import ./coverage { Coverage }
import ./judge { Judge, Leader, Scene, min_motif_size, min_size_to_match }
import ./keys { Offset }
import ./runs { Grouping, Share }
import ./worth { Grade }

// A number of positions, where the largest also stands for any more than that.
type Distance = u16

fn distance_of(positions: Int) -> Distance { u16(min(positions, 0xffff)) }

// How far each position is from the next one that the latest motif covered.
pub type Changes { distances: List<Distance> }

pub fn Changes.of(note_count: Size, covered: [u32]) -> Changes {
  var distances = List.filled(note_count, u16.max_value())
  for position in covered { distances[position] = 0 }
  var next = 2 * note_count
  for position in reverse 0..note_count {
    if distances[position] == 0 { next = position }
    distances[position] = distance_of(next - position)
  }

  Changes { distances }
}

data Run {
  first: u32,
  partner: u32,    // The position to which the shift takes the first note.
  span: Distance,  // From the first note to the last, or between their partners if that's further.
  grade: Grade,    // None of the run's phrases can exceed this.
  gaps_start: u32,
}

const bytes_per_run = 16

// Runs are sorted out this many at a time, between looks at the leader.
const batch_size = 128

// Few runs are this long by chance.
const scouted_size = 16

pub type Pool {
  share: Share,
  runs: List<Run> = [],
  gaps: List<u8> = [],  // For each run, the steps between its positions, and then a 0.

  // Every longer run is kept. One of just this size would be too short if it lost a note, so it's
  // only kept if it may win as it is.
  min_size: Int = min_motif_size,
  is_keeping: Bool = true,  // If not, as when they don't fit, the next round finds the runs again.
  most_bytes: Int,
  judge: Judge,
  _padding: [u8; 128] = [0; 128],  // So that two threads' pools don't share a line of the cache.
}

pub fn Pool.new(note_count: Size, share: Share, most_bytes: Int) -> Pool {
  var pool = Pool { share, most_bytes, judge: Judge.new(note_count) }

  // Lists that grew by themselves would leave old copies behind. Room that isn't used costs
  // nothing.
  pairs = note_count * note_count / 2
  pool.runs.reserve(min(most_bytes / bytes_per_run, pairs / min_motif_size))
  pool.gaps.reserve(min(most_bytes, pairs))
  pool
}

pub fn Pool.leader(self) -> read Leader { @judge.leader }

// Looks for a good phrase among a few long runs, so that the first round can skip the short ones.
pub fn Pool.scout(edit self, scene: Scene, grouping: Grouping) {
  sample = Share { ..@share, is_sample: true }
  grouping.each_run(scene.coverage, sample, scouted_size, Int.max_value(), (shift, run) => {
    _ = @judge.try_run(scene, run, shift)
    scouted_size
  })
}

// Holds the first round, in which it asks for longer runs as the leader gets better. A few short
// ones stay in the pool, and may be added again later, which does no harm.
pub fn Pool.start(edit self, scene: Scene, grouping: Grouping, scouted: Leader, keeps_runs: Bool) {
  @is_keeping = keeps_runs
  @judge.set_leader(scouted)
  @min_size = min_size_to_match(scouted.worth)
  grouping.each_run(scene.coverage, copy @share, @min_size, Int.max_value(), (shift, run) => {
    @add(scene, run, shift)
    @min_size = min_size_to_match(@judge.leader.worth)
    @min_size
  })
}

pub fn Pool.has_runs_from(self, min_size: Int) -> Bool { @is_keeping and @min_size <= min_size }

// Holds a later round, among the phrases of at least `min_size` notes. It needs a grouping unless
// it has all of their runs.
pub fn Pool.revise(edit self, scene: Scene, changes: Changes, min_size: Int, grouping: Grouping?) {
  // If runs are missing, the grouping gives all those that aren't sure to be kept.
  is_complete = @has_runs_from(min_size)
  too_long = if @is_keeping { @min_size + 1 } else { Int.max_value() }
  @min_size = min_size
  @is_keeping = true
  @judge.start_round(min_size)
  @revise_kept(scene, changes, if is_complete { min_size } else { too_long })
  if is_complete { return }

  some(source) = grouping else panic("there's a grouping if runs are missing")
  source.each_run(scene.coverage, copy @share, min_size, too_long, (shift, run) => {
    @add(scene, run, shift)
    min_size
  })
}

// Drops each piece of a broken run that has fewer than `min_size` notes. It works from the end, so
// that removing a run or adding one only moves those that have had their turn.
simd fn Pool.revise_kept(edit self, scene: Scene, changes: Changes, min_size: Int) {
  coverage = scene.coverage
  var due = [u8(0); batch_size], positions = List.filled(coverage.notes.size, u32(0))
  for batch in reverse 0..@runs.size.ceil_div(batch_size) {
    start = batch * batch_size
    count =
      find_due(@runs[start..].first_items(batch_size), changes, @judge.leading_grade, edit due)

    // The processor doesn't guess that the batches go backward. A line of its cache has four runs.
    for line in 0..batch_size by 4 { @runs.prefetch(start - batch_size + line) }
    for at in due[..count] { @gaps.prefetch(@runs[start + at].gaps_start) }
    for at in reverse due[..count] {
      run = copy @runs[start + at]
      shift = coverage.notes[run.partner] - coverage.notes[run.first]
      (size, old_size) =
        read_remains(coverage, run.first, @gaps[run.gaps_start..], shift, edit positions)
      if size == old_size and run.grade < @judge.leading_grade { continue }

      // The pieces take the old run's place in `gaps`.
      _ = @runs.swap_remove(start + at)
      var gaps_start = Int(run.gaps_start)
      runs.cut(positions[..size], min_size, piece => {
        grade = @judge.try_run(scene, piece, shift)
        if not @should_keep(piece.size, grade) { return }
        @write(coverage, piece, shift, grade, gaps_start)
        gaps_start += piece.size
      })
    }
  }
}

// Puts the indexes of the runs that have to be tried again in `due`, and returns how many there
// are. Which those are is hard to predict, so the loop doesn't branch on it.
fn find_due(batch: [Run], changes: Changes, leading: Grade, edit due: [u8; batch_size]) -> Size {
  require batch.size <= batch_size

  distances = changes.distances[..]
  var count = 0
  for i, run in batch {
    due[count] = u8(i)
    is_touched = min(distances[run.first], distances[run.partner]) <= run.span
    count += Int(is_touched | (run.grade >= leading))
  }

  count
}

// Puts the notes of a run that are still in its pattern at the front of `positions`. Returns how
// many there are, and how many it had.
simd fn read_remains(
  coverage: Coverage,
  first: u32,
  gaps: [u8],
  shift: Offset,
  edit positions: [u32],
) -> (Size, Size) {
  var size = 0, position = first
  for i, gap in gaps {
    positions[size] = position
    size += coverage.one_if_in_pattern(position, shift)
    if gap == 0 { return (size, i + 1) }
    position += gap
  }

  panic("a run's gaps end with 0")
}

fn Pool.should_keep(self, size: Int, grade: Grade) -> Bool {
  size > @min_size or grade >= judge.worth_to_win(@min_size).grade()
}

fn Pool.add(edit self, scene: Scene, run: [u32], shift: Int) {
  grade = @judge.try_run(scene, run, shift)
  if not @is_keeping or not @should_keep(run.size, grade) { return }

  if bytes_per_run * (@runs.size + 1) + @gaps.size + run.size > @most_bytes {
    @runs.clear()
    @gaps.clear()
    @is_keeping = false
    return
  }

  gaps_start = @gaps.size
  @gaps.grow_by(run.size, 0)
  @write(scene.coverage, run, shift, grade, gaps_start)
}

// Adds a run, whose gaps go at `gaps_start`.
fn Pool.write(
  edit self,
  coverage: Coverage,
  run: [u32],
  shift: Int,
  grade: Grade,
  gaps_start: Size,
) {
  edit gaps = @gaps[gaps_start..gaps_start + run.size]
  for i in 1..run.size { gaps[i - 1] = u8(run[i] - run[i - 1]) }
  gaps[run.size - 1] = 0

  (first, last) = (run[0], run[run.size - 1])
  partner = partner_of(coverage, first, shift)
  span = distance_of(max(last - first, partner_of(coverage, last, shift) - partner))
  @runs.push(Run { first, partner, span, grade, gaps_start: u32(gaps_start) })
}

fn partner_of(coverage: Coverage, position: u32, shift: Int) -> u32 {
  coverage.position_of(coverage.notes[position] + shift) else panic("it's in the shift's pattern")
}
