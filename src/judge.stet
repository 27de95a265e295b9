// Tries phrases, and keeps the best of a round. Each phrase takes a series of tests, from the
// cheapest up, and is dropped at the first which shows that it's worth less than the leader.
//
// Each test gives a grade that the phrase can't exceed in any later round either.

must not panic

import ./coverage { Coverage }
import ./entries { Tally }
import ./keys { ascends, is_forward, max_score_notes }
import ./recurrences { Sieve, Places, most_places }
import ./worth { Grade, Worth, break_even, grade_for_new_notes, grade_for_size }

// Two notes are just an interval, which would recur everywhere and explain nothing.
pub const min_motif_size = 3

// A pattern is cut into runs wherever its next note is more than this many positions on. Each run
// is a phrase, and is cut into more at half that gap, and so on down to 1.
pub const widest_gap = 32

type Gap = Int where 0 <= it <= widest_gap

// A judge forgets the shapes that it has counted when they take about this many words.
const most_remembered_words = 1 << 12

// What a round reads, and doesn't change.
pub data Scene { coverage: Coverage, sieve: Sieve }

// The best phrase of a round so far, and the shift whose pattern it came from.
pub data Leader { phrase: List<u32>, shift: Int, worth: Worth }

// Returns the worth that a phrase needs in a round that leaves out those of fewer notes than this.
pub fn worth_to_win(min_size: Int) -> Worth {
  proved require is_min_size(min_size)
  claim result.is_possible()

  if min_size == min_motif_size { break_even } else { Worth { new_notes: min_size - 1, cost: 1 } }
}

// A round starts with an empty phrase. It loses a tie, unless that would only break even.
fn Leader.before_any(min_size: Int) -> Leader {
  proved require is_min_size(min_size)
  claim result.is_nobody()

  shift = if min_size == min_motif_size { Int.max_value() } else { 0 }
  Leader { phrase: [], shift, worth: worth_to_win(min_size) }
}

// A tie goes to the longer shift, then to the earlier phrase, and then to the longer one. So the
// order in which phrases are tried doesn't matter.
pub fn Leader.loses_to(self, phrase: [u32], shift: Int, rival: Worth) -> Bool {
  proved require phrase.size > 0, is_forward(shift), rival.is_possible(), @worth.is_possible()
  proved require @phrase.size > 0 or @is_nobody()

  if rival.beats(@worth) { return true }
  if @worth.beats(rival) { return false }
  if shift != @shift { return shift > @shift }
  (phrase[0], -phrase.size) < (@phrase[0], -@phrase.size)
}

// Returns the fewest notes with which a phrase could be worth this much.
pub fn min_size_to_match(rival: Worth) -> Int {
  proved require rival.is_possible()
  claim is_min_size(result)

  max(rival.new_notes / rival.cost + 1, min_motif_size)
}

// The worth is none if the grade was already below the leader's.
data Verdict { grade: Grade, worth: Worth? = none }

pub type Judge {
  pub readonly leader: Leader = Leader.before_any(min_motif_size),
  pub readonly leading_grade: Grade = break_even.grade(),
  places: Places = Places.new(),
  tally: Tally,

  // A real motif turns up once for each pair of its entries, but only has to be counted once.
  verdicts: Map<List<Int>, Verdict> = Map(),
  remembered_words: Int = 0,
  shape: List<Int> = [],  // The current phrase's offsets from its first note.
}
  claim every _, verdict in @verdicts { verdict.is_possible() }
  claim 0 <= @remembered_words <= most_remembered_words + max_score_notes + 12

pub fn Judge.new(note_count: Size) -> Judge {
  claim result.note_count() == note_count and result.leader.is_nobody()

  Judge { tally: Tally.new(note_count) }
}

// The caller may leave out phrases of fewer than `min_size` notes.
pub fn Judge.start_round(edit self, min_size: Int) {
  proved require is_min_size(min_size)
  claim @note_count() == old @note_count() and @leader.is_nobody()

  @set_leader(Leader.before_any(min_size))
  @forget_verdicts()
}

pub fn Judge.set_leader(edit self, take leader: Leader) {
  proved require leader.worth.is_possible()

  @leading_grade = leader.worth.grade()
  @leader = leader
}

fn Judge.forget_verdicts(edit self) {
  @verdicts.clear()
  @remembered_words = 0
}

// Tries a run and all the phrases inside it, and returns a grade that none of them can exceed.
pub fn Judge.try_run(edit self, scene: Scene, run: [u32], shift: Int) -> Grade {
  proved require @is_ready(scene), scene.coverage.is_new_phrase(run), is_forward(shift)
  claim @is_ready(scene)

  @try_with_pieces(scene, run, shift, widest_gap / 2)
}

// Tries the phrase, and then the pieces that it's cut into at `gap` or a narrower one.
fn Judge.try_with_pieces(edit self, scene: Scene, phrase: [u32], shift: Int, gap: Gap) -> Grade {
  decreases gap
  proved require @is_ready(scene), scene.coverage.is_new_phrase(phrase), is_forward(shift)
  claim @is_ready(scene)

  if @rules_out(phrase.size) is some(low) { return low }

  var grade = @try_phrase(scene, phrase, shift), cut = gap
  if @rules_out(phrase.size - 1) is some(low) { return max(grade, low) }

  if gap == 0 { return grade }  // The pieces would be single notes.

  var longest = longest_piece(phrase, cut)
  while longest == phrase.size {
    decreases cut

    cut /= 2
    longest = longest_piece(phrase, cut)
  }

  if @rules_out(longest) is some(low) { return max(grade, low) }

  var start = 0
  for end in 1..=phrase.size {
    invariant 0 <= start < end and @is_ready(scene)

    if end < phrase.size and phrase[end] - phrase[end - 1] <= cut { continue }
    grade = max(grade, @try_with_pieces(scene, phrase[start..end], shift, cut / 2))
    start = end
  }

  grade
}

// Returns a grade for all phrases up to this size, if they're too short to win.
fn Judge.rules_out(self, size: Int) -> Grade? {
  proved require size <= max_score_notes

  if size < min_motif_size { return 0 }
  if grade_for_size(size) < @leading_grade { grade_for_size(size) } else { none }
}

// Where the cuts fall is hard to predict, so the loop doesn't branch on them.
fn longest_piece(phrase: [u32], gap: Int) -> Int {
  proved require phrase.size > 0, ascends(phrase)
  claim 1 <= result <= phrase.size and (gap > 0 or result == 1)

  var longest = 1, size = 1
  for i in 1..phrase.size {
    size = 1 + size * Int(Int(phrase[i]) - phrase[i - 1] <= gap)
    longest = max(longest, size)
  }

  longest
}

fn Judge.try_phrase(edit self, scene: Scene, phrase: [u32], shift: Int) -> Grade {
  proved require @is_ready(scene),
    scene.coverage.is_new_phrase(phrase),
    phrase.size >= min_motif_size
  proved require is_forward(shift)
  claim @is_ready(scene)

  grade = scene.grade_for_occurrences(phrase.size, scene.sieve.most_occurrences(phrase))
  if grade < @leading_grade { grade } else { min(grade, @try_closely(scene, phrase, shift)) }
}

fn Scene.grade_for_occurrences(self, size: Int, occurrences: Int) -> Grade {
  proved require 0 < size <= max_score_notes, 0 <= occurrences <= most_places

  grade_for_new_notes(size, min(size * occurrences, @coverage.uncovered_count))
}

fn Judge.try_closely(edit self, scene: Scene, phrase: [u32], shift: Int) -> Grade {
  proved require @is_ready(scene), scene.coverage.is_new_phrase(phrase), is_forward(shift)
  claim @is_ready(scene)

  // A real motif often has a note or two before or after it by luck, which makes that end rare.
  if phrase.size > 6 {
    at_start = scene.sieve.most_occurrences(phrase.first_items(5))
    at_end = scene.sieve.most_occurrences(phrase.last_items(5))
    grade = scene.grade_for_occurrences(phrase.size, min(at_start, at_end))
    if grade < @leading_grade { return grade }
  }

  notes = scene.coverage.notes
  @shape.clear()
  for position in phrase[1..] { @shape.push(notes[position] - notes[phrase[0]]) }
  verdict = @verdicts.get(@shape) else @first_verdict(scene, phrase)
  if verdict.worth is some(found) and @leader.loses_to(phrase, shift, found) {
    @set_leader(Leader { phrase: copy phrase, shift, worth: found })
  }

  verdict.grade
}

fn Judge.first_verdict(edit self, scene: Scene, phrase: [u32]) -> Verdict {
  proved require @is_ready(scene), scene.coverage.is_new_phrase(phrase)
  claim @is_ready(scene) and result.is_possible()

  scene.sieve.find_places(phrase, edit @places)
  var verdict = Verdict { grade: scene.grade_for_occurrences(phrase.size, @places.count) }
  if verdict.grade < @leading_grade { return verdict }

  verdict.grade = @tally.survey(scene.coverage, phrase, edit @places)
  if verdict.grade >= @leading_grade { verdict.worth = @tally.choose_entries(scene.coverage) }
  if @remembered_words > most_remembered_words { @forget_verdicts() }
  @verdicts[@shape] = verdict
  @remembered_words += phrase.size + 12  // The rest is the entry in the map.
  verdict
}

// ## Terms for the search's claims

pub spec fn is_min_size(size: Int) -> Bool { min_motif_size <= size <= max_score_notes + 1 }

spec fn Verdict.is_possible(self) -> Bool {
  if @worth is some(found) { found.is_possible() } else { true }
}

pub spec fn Leader.is_nobody(self) -> Bool {
  @phrase.is_empty() and not is_forward(@shift) and @worth.is_possible()
}

pub spec fn Leader.is_sound(self, coverage: Coverage) -> Bool {
  @is_nobody() or (coverage.is_new_phrase(@phrase) and is_forward(@shift) and @worth.is_possible())
}

pub spec fn Judge.note_count(self) -> Int { @tally.note_count() }

pub spec fn Scene.is_sound(self) -> Bool { @sieve.notes == @coverage.notes }

pub spec fn Judge.is_ready(self, scene: Scene) -> Bool {
  scene.is_sound()
    and @note_count() == scene.coverage.notes.size
    and @leader.is_sound(scene.coverage)
}
