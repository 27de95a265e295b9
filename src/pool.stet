// Keeps one share of the runs of the uncovered notes' patterns from one round to the next.
//
// Covering notes can only shorten a run or break it up, so the pairs needn't be grouped again. A
// round tries just the runs that have lost a note, and those whose grade says that they might win.

must not panic

part proofs/pool

import ./budget { Budget, ceiling_bytes }
import ./coverage { Coverage }
import ./judge { Judge, Leader, Scene, is_min_size, min_motif_size, min_size_to_match }
import ./keys { Offset, max_score_notes }
import ./runs { Grouping, Share }
import ./worth { Grade }

// A number of positions, where the largest also stands for any more than that.
type Distance = u16

fn distance_of(positions: Size) -> Distance { u16(min(positions, 0xffff)) }

// How far each position is from the next one that the latest motif covered.
pub type Changes { distances: List<Distance>, covered_count: Size }

pub fn Changes.of(note_count: Size, covered: [u32]) -> Changes {
  proved require every position in covered { position < note_count }
  claim result.note_count() == note_count

  var distances = List.filled(note_count, u16.max_value())
  for position in covered { distances[position] = 0 }
  var next = 2 * note_count
  for position in reverse 0..note_count {
    if distances[position] == 0 { next = position }
    distances[position] = distance_of(next - position)
  }

  Changes { distances, covered_count: covered.size }
}

data Run {
  first: u32,
  partner: u32,    // The position to which the shift takes the first note.
  span: Distance,  // From the first note to the last, or between their partners if that's further.
  grade: Grade,    // None of the run's phrases can exceed this.
  gaps_start: u32,
}

const bytes_per_run = 16

// Runs are sorted out this many at a time, between looks at the leader.
const batch_size = 128

// Few runs are this long by chance.
const scouted_size = 16

pub type Pool {
  share: Share,
  runs: List<Run> = [],
  gaps: List<u8> = [],  // For each run, the steps between its positions, and then a 0.
  positions: ProofOnly<List<u32>> = proof_only([]),  // The position that each gap comes after.

  // Every longer run is kept. One of just this size would be too short if it lost a note, so it's
  // only kept if it may win as it is.
  min_size: Int = min_motif_size,
  is_keeping: Bool = true,  // If not, as when they don't fit, the next round finds the runs again.
  budget: Budget,
  judge: Judge,
  _padding: [u8; 128] = [0; 128],  // So that two threads' pools don't share a line of the cache.
}
  claim is_min_size(@min_size) and @gaps.size <= @budget.allowed_bytes() < ceiling_bytes

pub fn Pool.new(note_count: Size, share: Share, budget: Budget) -> Pool {
  proved require note_count <= max_score_notes
  claim result.is_for(note_count) and result.leader().is_nobody()

  var pool = Pool { share, budget, judge: Judge.new(note_count) }

  // Lists that grew by themselves would leave old copies behind. Room that isn't used costs
  // nothing.
  pairs = note_count * note_count / 2
  pool.runs.reserve(min(budget.most_bytes() / bytes_per_run, pairs / min_motif_size))
  pool.gaps.reserve(min(budget.most_bytes(), pairs))
  pool
}

pub fn Pool.adapt_budget(edit self, changes: Changes, coverage: Coverage) {
  @budget.adapt(changes.covered_count, coverage.uncovered_count)
}

pub fn Pool.leader(self) -> read Leader { @judge.leader }

// Looks for a good phrase among a few long runs, so that the first round can skip the short ones.
pub fn Pool.scout(edit self, scene: Scene, grouping: Grouping) {
  proved require @is_ready(scene), grouping.is_of(scene.coverage)
  claim @is_ready(scene)

  sample = Share { ..@share, is_sample: true }
  var found = grouping.runs(scene.coverage, sample, Int.max_value())
  while found.next(grouping, scene.coverage, scouted_size) {
    _ = @judge.try_run(scene, found.run(), found.shift)
  }
}

// Holds the first round, in which it asks for longer runs as the leader gets better. A few short
// ones stay in the pool, and may be added again later, which does no harm.
pub fn Pool.start(edit self, scene: Scene, grouping: Grouping, scouted: Leader, keeps_runs: Bool) {
  proved require @is_ready(scene), grouping.is_of(scene.coverage), scouted.is_sound(scene.coverage)
  claim @is_ready(scene)

  @is_keeping = keeps_runs
  @judge.set_leader(scouted)
  @min_size = min_size_to_match(scouted.worth)
  var found = grouping.runs(scene.coverage, @share, Int.max_value())
  while found.next(grouping, scene.coverage, @min_size) {
    @add(scene, found.run(), found.shift)
    @min_size = min_size_to_match(@judge.leader.worth)
  }
}

pub fn Pool.has_runs_from(self, min_size: Int) -> Bool { @is_keeping and @min_size <= min_size }

// Holds a later round, among the phrases of at least `min_size` notes. It needs a grouping unless
// it has all of their runs.
pub fn Pool.revise(edit self, scene: Scene, changes: Changes, min_size: Int, grouping: Grouping?) {
  proved require scene.is_sound(), @is_for(scene.coverage.notes.size), is_min_size(min_size)
  proved require changes.note_count() == scene.coverage.notes.size
  proved require @has_runs_from(min_size)
    or (grouping is some(source) and source.is_of(scene.coverage))
  claim @is_ready(scene)

  // If runs are missing, the grouping gives all those that aren't sure to be kept.
  is_complete = @has_runs_from(min_size)
  too_long = if @is_keeping { @min_size + 1 } else { Int.max_value() }
  @min_size = min_size
  @is_keeping = true
  @judge.start_round(min_size)
  @revise_kept(scene, changes, if is_complete { min_size } else { too_long })
  if is_complete { return }

  some(source) = grouping else never
  var found = source.runs(scene.coverage, @share, too_long)
  while found.next(source, scene.coverage, min_size) { @add(scene, found.run(), found.shift) }
}

// Drops each piece of a broken run that has fewer than `min_size` notes. It works from the end, so
// that removing a run or adding one only moves those that have had their turn.
simd fn Pool.revise_kept(edit self, scene: Scene, changes: Changes, min_size: Int) {
  proved require @is_ready(scene), changes.note_count() == scene.coverage.notes.size
  claim @is_ready(scene)

  var due = [u8(0); batch_size], remains = List.filled(scene.coverage.notes.size, u32(0))
  for batch in reverse 0..@runs.size.ceil_div(batch_size) {
    start = batch * batch_size
    count =
      find_due(@runs[start..].first_items(batch_size), changes, @judge.leading_grade, edit due)

    // The processor doesn't guess that the batches go backward. A line of its cache has four runs.
    for line in 0..batch_size by 4 { @runs.prefetch(start - batch_size + line) }
    for at in due[..count] { @gaps.prefetch(@runs[start + at].gaps_start) }
    for i in reverse 0..count {
      invariant @is_ready(scene)
        and start <= @runs.size
        and (i == 0 or start + due[i - 1] < @runs.size)

      @revise_run(scene, start + due[i], min_size, edit remains)
    }
  }
}

inline fn Pool.revise_run(
  edit self,
  scene: Scene,
  index: Size,
  min_size: Int,
  edit remains: [u32],
) {
  proved require @is_ready(scene), index < @runs.size, remains.size == scene.coverage.notes.size
  claim @is_ready(scene) and @runs.size >= old @runs.size - 1

  coverage = scene.coverage
  run = copy @runs[index]
  shift = coverage.notes[run.partner] - coverage.notes[run.first]
  (size, old_size) = @read_remains(coverage, run, shift, edit remains)
  if size == old_size and run.grade < @judge.leading_grade { return }

  // The pieces take the old run's place in `gaps`.
  _ = @runs.swap_remove(index)
  var gaps_start = Size(run.gaps_start), start: Size = 0
  while start < size and size - start >= min_size {
    invariant @is_ready(scene) and @runs.size >= old @runs.size - 1
    invariant gaps_start <= run.gaps_start + start
      and @is_free(gaps_start, run.gaps_start + old_size)

    piece = remains[start..runs.end_of_run(remains[..size], start)]
    start += piece.size
    if piece.size < min_size { continue }
    grade = @judge.try_run(scene, piece, shift)
    if not @should_keep(piece.size, grade) { continue }
    @write(coverage, piece, shift, grade, gaps_start)
    gaps_start += piece.size
  }
}

// Puts the indexes of the runs that have to be tried again in `due`, and returns how many there
// are. Which those are is hard to predict, so the loop doesn't branch on it.
fn find_due(batch: [Run], changes: Changes, leading: Grade, edit due: [u8; batch_size]) -> Size {
  require batch.size <= batch_size
  proved require every run in batch { run.first < run.partner < changes.note_count() }
  claim result <= batch.size and are_indexes(due[..result], batch.size)

  distances = changes.distances[..]
  var count = 0
  for i, run in batch {
    due[count] = u8(i)
    is_touched = min(distances[run.first], distances[run.partner]) <= run.span
    count += Int(is_touched | (run.grade >= leading))
  }

  count
}

// Puts the notes of a run that are still in its pattern at the front of `remains`. Returns how
// many there are, and how many it had.
simd fn Pool.read_remains(
  self,
  coverage: Coverage,
  run: Run,
  shift: Offset,
  edit remains: [u32],
) -> (Size, Size) {
  proved require @has_true_runs(remains.size), @runs.has(run), remains.size == coverage.notes.size
  claim result.0 <= remains.size and coverage.is_in_pattern(shift, remains[..result.0])
  claim result.0 <= result.1 and run.gaps_start + result.1 <= @gaps.size
  claim every at in Int(run.gaps_start)..run.gaps_start + result.1 - 1 { @gaps[at] != 0 }

  var size = 0, position = run.first
  for i, gap in @gaps[run.gaps_start..] {
    invariant run.gaps_start + i < @gaps.size and position == @positions[run.gaps_start + i]
    invariant 0 <= size <= i <= position and coverage.is_in_pattern(shift, remains[..size])
    invariant size == 0 or remains[size - 1] < position

    remains[size] = position
    size += coverage.one_if_in_pattern(position, shift)
    if gap == 0 { return (size, i + 1) }
    position += gap
  }

  never
}

fn Pool.should_keep(self, size: Int, grade: Grade) -> Bool {
  size > @min_size or grade >= judge.worth_to_win(@min_size).grade()
}

fn Pool.add(edit self, scene: Scene, run: [u32], shift: Int) {
  proved require @is_ready(scene), scene.coverage.is_run(shift, run)
  claim @is_ready(scene)

  grade = @judge.try_run(scene, run, shift)
  if not @is_keeping or not @should_keep(run.size, grade) { return }

  if bytes_per_run * (@runs.size + 1) + @gaps.size + run.size > @budget.allowed_bytes() {
    @runs.clear()
    @gaps.clear()
    @positions = proof_only([])
    @is_keeping = false
    return
  }

  gaps_start = @gaps.size
  @gaps.grow_by(run.size, 0)
  @positions = proof_only(@positions + run)
  @write(scene.coverage, run, shift, grade, gaps_start)
}

// Adds a run, whose gaps go at `gaps_start`.
fn Pool.write(
  edit self,
  coverage: Coverage,
  run: [u32],
  shift: Int,
  grade: Grade,
  gaps_start: Size,
) {
  proved require @has_true_runs(coverage.notes.size), coverage.is_run(shift, run)
  proved require @is_free(gaps_start, gaps_start + run.size)
  claim @has_true_runs(coverage.notes.size) and @runs.size == old @runs.size + 1
  claim every end in gaps_start + run.size..old @gaps.size + 1 {
    if (old self).is_free(gaps_start, end) { @is_free(gaps_start + run.size, end) }
  }

  write_gaps(run, edit @gaps[gaps_start..gaps_start + run.size])
  @positions = proof_only(@positions[..gaps_start] + run + @positions[gaps_start + run.size..])

  (first, last) = (run[0], run[run.size - 1])
  partner = partner_of(coverage, first, shift)
  span = distance_of(max(last - first, partner_of(coverage, last, shift) - partner))
  @runs.push(Run { first, partner, span, grade, gaps_start: u32(gaps_start) })
}

inline fn write_gaps(run: [u32], edit gaps: [u8]) {
  proved require 0 < run.size,
    gaps.size == run.size,
    keys.ascends(run),
    keys.is_close(run, keys.max_stored_gap)
  claim gaps[run.size - 1] == 0 and every i in 0..run.size - 1 { gaps[i] == run[i + 1] - run[i] }

  for i in 1..run.size { gaps[i - 1] = u8(run[i] - run[i - 1]) }
  gaps[run.size - 1] = 0
}

fn partner_of(coverage: Coverage, position: u32, shift: Int) -> u32 {
  proved require coverage.has_partner(position, shift), keys.is_forward(shift)
  claim position < result < coverage.notes.size
    and coverage.notes[result] == coverage.notes[position] + shift

  coverage.position_of(coverage.notes[position] + shift) else never
}

// ## Terms for the search's claims

pub spec fn Changes.note_count(self) -> Int { @distances.size }

// This stays true as notes are covered, which can make the leader out of date.
pub spec fn Pool.is_for(self, note_count: Int) -> Bool {
  @judge.note_count() == note_count and @has_true_runs(note_count)
}

pub spec fn Pool.is_ready(self, scene: Scene) -> Bool {
  opaque

  @judge.is_ready(scene) and @has_true_runs(scene.coverage.notes.size)
}
