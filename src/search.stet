// Chooses motifs greedily. Each round:
//
// 1. finds the maximal translatable patterns of the notes that no motif covers yet
// 2. cuts each into phrases, since a pattern is usually a real motif and some notes that fit by
//    luck
// 3. looks for each phrase in the whole score, so that an entry may share notes with earlier ones
// 4. takes the phrase that covers the most new notes for each point that it would store
//
// A motif is worth less than its size, so the first step leaves out short runs until the best worth
// has fallen far enough for them to matter. A pool keeps the runs from one round to the next.
//
// The caller may choose the first motif. Its entries are taken as any other's are, before the first
// round.

must not panic

part proofs/search

import ./budget { Budget }
import ./cover { Cover, Motif }
import ./coverage { Coverage }
import ./entries { Tally }
import ./judge { Leader, Scene, is_min_size, min_motif_size, min_size_to_match }
import ./keys { Key, are_keys, max_score_notes, occurs }
import ./pool { Changes, Pool }
import ./recurrences { Sieve, Places }
import ./runs { Grouping, Share }
import ./score { Note, Score }

// The shifts are shared among a pool for each core. A short score isn't worth so many threads.
const least_notes_per_pool = 256

// These change only the time and memory that a search takes.
data Limits { pool_count: Int = 1, budget: Budget = Budget.new() }
  where 0 < pool_count <= max_score_notes

// Notes that the caller wants as the first motif, whatever it's worth. Any that the score lacks are
// ignored.
pub type Chosen = Score where not it.is_empty()

// The cover is the same for any number of cores.
pub fn compress(notes: Score, core_count: Int = 1, chosen: Chosen? = none) -> Cover {
  proved require notes.size <= max_score_notes
  claim cover.stands_for(result, notes)
  claim result.motifs.sum(cover.points_in) <= 3 * notes.size and result.leftovers.size <= notes.size
  claim result.motifs.sum(cover.notes_in_entries) <= 2 * notes.size
  claim honors(result.motifs, chosen, notes)

  pool_count = max(min(core_count, notes.size / least_notes_per_pool), 1)
  motifs = find_motifs(notes, chosen, Limits { pool_count }, _ => {})
  Cover.of(notes, motifs) else never
}

// Returns the motifs in the order they were chosen. Each has its first note at time 0, at the pitch
// of its first entry. `watch` sees the search after each round that has a winner, so that a test
// can measure it.
fn find_motifs(notes: Score, chosen: Chosen?, limits: Limits, watch: fn(Search)) -> List<Motif> {
  proved require notes.size <= max_score_notes
  claim every motif in result { cover.fits(motif, notes) }
  claim result.sum(cover.points_in) <= 3 * notes.size
  claim result.sum(cover.notes_in_entries) <= 2 * notes.size
  claim honors(result, chosen, notes)

  keyed = keys.of_score(notes)
  compact = keys.compacted(keyed)  // The search only returns positions, so it needs no real times.
  var scene = Scene { coverage: Coverage.new(compact), sieve: Sieve.new(compact) }
  var motifs = List<Motif>()
  if chosen is some(wanted) and keys.phrase_of(wanted, keyed) is some(first) {
    _ = take_motif(edit motifs, edit scene, keyed, first, notes)
    proof is_what_was_chosen(motifs[0], keyed, first, wanted)
  }

  var search = Search.new(scene, limits)
  search.first_round()
  while not search.leader().phrase.is_empty() {
    // Each motif fits, and stores at most three points for each note that it's the first to cover.
    invariant every motif in motifs { cover.fits(motif, notes) }
    invariant motifs.sum(cover.points_in)
      <= 3 * (notes.size - search.scene.coverage.uncovered_count)
    invariant motifs.sum(cover.notes_in_entries)
      <= 2 * (notes.size - search.scene.coverage.uncovered_count)

    // Motifs are only added at the end, so a chosen one stays first.
    invariant honors(motifs, chosen, notes)
    decreases search.scene.coverage.uncovered_count

    watch(search)
    phrase = copy search.leader().phrase
    taken = take_motif(edit motifs, edit search.scene, keyed, phrase, notes)
    search.next_round(Changes.of(keyed.size, taken.new_notes))
  }

  motifs
}

type Search {
  scene: Scene,
  pools: List<Pool>,
  min_size: Int = min_motif_size,  // Shorter phrases are left out, since they can't win yet.
}
  claim @pools.size > 0 and is_min_size(@min_size) and @scene.is_sound()
  claim every pool in @pools { pool.is_for(@scene.coverage.notes.size) }

spec fn Search.is_ready(self) -> Bool {
  every pool in @pools { pool.is_ready(@scene) }
}

fn Search.new(take scene: Scene, limits: Limits) -> Search {
  proved require scene.is_sound()
  claim result.is_ready() and identical(result.scene, old scene)

  count = limits.pool_count
  pools = List.filled_by(count, index => {
    Pool.new(scene.coverage.notes.size, Share { index, count }, limits.budget.divided_by(count))
  })

  Search { scene, pools }
}

fn Search.first_round(edit self) {
  proved require @is_ready()
  claim @is_ready()

  grouping = Grouping.of(@scene.coverage)
  @pools.parallel_each((_, edit pool) => pool.scout(@scene, grouping))
  scouted = copy @leader()

  // A motif that covers much of the score would break nearly every run, so none is worth keeping.
  // The next round then has to group the pairs again, and may as well take shorter runs too.
  keeps_runs = 8 * scouted.worth.new_notes < @scene.coverage.notes.size
  @pools.parallel_each((_, edit pool) => pool.start(@scene, grouping, scouted, keeps_runs))
  @min_size = min_size_to_match(@leader().worth)
  if not keeps_runs { @admit_shorter_phrases() }
}

fn Search.next_round(edit self, changes: Changes) {
  proved require changes.note_count() == @scene.coverage.notes.size
  claim @is_ready()

  for edit pool in @pools { pool.adapt_budget(changes, @scene.coverage) }
  @revise_pools(changes)
  while @leader().phrase.is_empty() and @min_size > min_motif_size {
    decreases @min_size

    @admit_shorter_phrases()
    @revise_pools(Changes.of(@scene.coverage.notes.size, []))
  }
}

// Smaller steps would group the pairs more often, and larger ones would keep many more runs.
fn Search.admit_shorter_phrases(edit self) {
  @min_size = max(@min_size - max(@min_size / 4, 1), min_motif_size)
}

fn Search.revise_pools(edit self, changes: Changes) {
  proved require changes.note_count() == @scene.coverage.notes.size
  claim @is_ready()

  is_complete = @pools.all(pool => pool.has_runs_from(@min_size))
  grouping: Grouping? = if is_complete { none } else { Grouping.of(@scene.coverage) }
  @pools.parallel_each((at, edit pool) => {
    invariant every i in 0..at { @pools[i].is_ready(@scene) }

    pool.revise(@scene, changes, @min_size, grouping)
  })
}

fn Search.leader(self) -> read Leader {
  proved require @is_ready()
  claim result.is_sound(@scene.coverage)

  var best = 0
  for index, pool in @pools {
    rival = pool.leader()
    if not rival.phrase.is_empty()
        and @pools[best].leader().loses_to(rival.phrase, rival.shift, rival.worth) {
      best = index
    }
  }

  @pools[best].leader()
}

// Makes the phrase the next motif, and returns the tally of its entries.
fn take_motif(
  edit motifs: List<Motif>,
  edit scene: Scene,
  keyed: [Key],
  phrase: [u32],
  _notes: Score,
) -> Tally {
  proved require scene.is_sound(), scene.coverage.is_new_phrase(phrase)
  proved require are_keys(keyed), every key in keyed { _notes.has(keys.to_note(key)) }
  proved require keys.has_patterns_of(keyed, scene.coverage.notes)
  claim motifs.last() is some(motif)
    and motifs == old motifs + [motif]
    and cover.fits(motif, _notes)
    and has_shape(motif, keyed, phrase)
    and cover.points_in(motif) <= 3 * result.new_notes.size
    and cover.notes_in_entries(motif) <= 2 * result.new_notes.size
  claim result.new_notes.size > 0 and every position in result.new_notes { position < keyed.size }
  claim scene.is_sound() and scene.coverage.notes == old scene.coverage.notes
  claim scene.coverage.uncovered_count == old scene.coverage.uncovered_count - result.new_notes.size

  tally = cover_with(edit scene, phrase)
  motif = motif_of(keyed, phrase, tally.starts)
  motifs.push(motif)
  tally
}

// Covers the notes of the phrase's entries, and returns their tally.
fn cover_with(edit scene: Scene, phrase: [u32]) -> Tally {
  proved require scene.is_sound(), scene.coverage.is_new_phrase(phrase)
  claim result.phrase == phrase
    and result.starts.size > 0
    and result.has_true_entries(old scene.coverage)
  claim scene.coverage.notes == old scene.coverage.notes
  claim scene.coverage.uncovered_count == old scene.coverage.uncovered_count - result.new_notes.size

  var places = Places.new(), tally = Tally.new(scene.coverage.notes.size)
  scene.sieve.find_places(phrase, edit places)
  _ = tally.survey(scene.coverage, phrase, edit places)
  _ = tally.choose_entries(scene.coverage)
  scene.coverage.cover_all(tally.new_notes)
  tally
}

fn motif_of(notes: [Key], phrase: [u32], start_positions: [u32]) -> Motif {
  proved require are_keys(notes), keys.is_phrase(phrase, notes.size), start_positions.size > 0
  proved require every start in start_positions { occurs(notes, phrase, start) }
  claim lands_on_keys(result, notes)
    and cover.points_in(result) == phrase.size + start_positions.size
  claim cover.notes_in_entries(result) == phrase.size * start_positions.size
  claim has_shape(result, notes, phrase)

  starts = start_positions.map(position => keys.to_note(notes[position]))
  head = Note { time: 0, pitch: starts[0].pitch }
  to_head = keys.of_note(head) - notes[phrase[0]]

  Motif {
    notes: phrase.map(position => keys.to_note(notes[position] + to_head)),
    shifts: starts.map(start => keys.shift_between(head, start)),
  }
}

// If any notes were chosen, and the score has them all, they're the first motif.
spec fn honors(motifs: [Motif], chosen: Chosen?, notes: Score) -> Bool {
  if chosen is some(wanted) and notes.has_all(wanted) {
    cover.begins_with(motifs, wanted)
  } else {
    true
  }
}

spec fn lands_on_keys(motif: Motif, notes: [Key]) -> Bool {
  every shift in motif.shifts {
    every note in motif.notes {
      keys.is_note(notes, 256 * (note.time + shift.time) + note.pitch + shift.pitch)
    }
  }
}
