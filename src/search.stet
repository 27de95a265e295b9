// Chooses motifs greedily. Each round:
//
// 1. finds the maximal translatable patterns of the notes that no motif covers yet
// 2. cuts each into phrases, since a pattern is usually a real motif and some notes that fit by
//    luck
// 3. looks for each phrase in the whole score, so that an entry may share notes with earlier ones
// 4. takes the phrase that covers the most new notes for each point that it would store
//
// A motif is worth less than its size, so the first step leaves out short runs until the best worth
// has fallen far enough for them to matter. A pool keeps the runs from one round to the next.

import ./cover { Cover, Motif }
import ./coverage { Coverage }
import ./entries { Tally }
import ./judge { Leader, Scene, min_motif_size, min_size_to_match }
import ./keys { Key }
import ./pool { Changes, Pool }
import ./recurrences { Finder, Places }
import ./runs { Grouping, Share }
import ./score { Note, Score }

// The shifts are shared among a pool for each core. A short score isn't worth so many threads.
const least_notes_per_pool = 256

// These change only the time and memory that a search takes.
data Limits {
  pool_count: Int = 1,
  pool_bytes: Int = 32 << 20,  // For the runs that are kept between rounds, in all.
}

// The cover is the same for any number of cores.
pub fn compress(notes: Score, core_count: Int = 1) -> Cover {
  claim cover.stands_for(result, notes)

  pool_count = max(min(core_count, notes.size / least_notes_per_pool), 1)
  motifs = find_motifs(notes, Limits { pool_count })
  Cover.of(notes, motifs) else panic("the search proposed a motif that doesn't fit")
}

// Returns the motifs in the order they were chosen. Each has its first note at time 0, at the pitch
// of its first entry.
fn find_motifs(notes: Score, limits: Limits) -> List<Motif> {
  keyed = keys.of_score(notes)
  compact = keys.compacted(keyed)  // The search only returns positions, so it needs no real times.
  var search = Search.new(compact, limits), motifs = List<Motif>()
  search.first_round()
  while not search.leader().phrase.is_empty() {
    phrase = copy search.leader().phrase
    taken = search.cover_with(phrase)
    motifs.push(motif_of(keyed, phrase, taken.starts))
    search.next_round(Changes.of(keyed.size, taken.new_notes))
  }

  motifs
}

type Search {
  scene: Scene,
  pools: List<Pool>,
  min_size: Int = min_motif_size,  // Shorter phrases are left out, since they can't win yet.
}

fn Search.new(notes: [Key], limits: Limits) -> Search {
  scene = Scene { coverage: Coverage.new(notes), finder: Finder.new(notes) }
  count = limits.pool_count
  pools = List.filled_by(count, index => {
    Pool.new(notes.size, Share { index, count }, limits.pool_bytes / count)
  })

  Search { scene, pools }
}

fn Search.first_round(edit self) {
  grouping = Grouping.of(@scene.coverage)
  @pools.parallel_each((_, edit pool) => pool.scout(@scene, grouping))
  scouted = copy @leader()

  // A motif that covers much of the score would break nearly every run, so none is worth keeping.
  // The next round then has to group the pairs again, and may as well take shorter runs too.
  keeps_runs = 8 * scouted.worth.new_notes < @scene.coverage.notes.size
  @pools.parallel_each((_, edit pool) => pool.start(@scene, grouping, scouted, keeps_runs))
  @min_size = min_size_to_match(@leader().worth)
  if not keeps_runs { @admit_shorter_phrases() }
}

fn Search.next_round(edit self, changes: Changes) {
  @revise_pools(changes)
  while @leader().phrase.is_empty() and @min_size > min_motif_size {
    @admit_shorter_phrases()
    @revise_pools(Changes.of(@scene.coverage.notes.size, []))
  }
}

// Smaller steps would group the pairs more often, and larger ones would keep many more runs.
fn Search.admit_shorter_phrases(edit self) {
  @min_size = max(@min_size - max(@min_size / 4, 1), min_motif_size)
}

fn Search.revise_pools(edit self, changes: Changes) {
  is_complete = @pools.all(pool => pool.has_runs_from(@min_size))
  grouping: Grouping? = if is_complete { none } else { Grouping.of(@scene.coverage) }
  @pools.parallel_each((_, edit pool) => pool.revise(@scene, changes, @min_size, grouping))
}

fn Search.leader(self) -> read Leader {
  var best = 0
  for index, pool in @pools {
    rival = pool.leader()
    if not rival.phrase.is_empty()
        and @pools[best].leader().loses_to(rival.phrase, rival.shift, rival.worth) {
      best = index
    }
  }

  @pools[best].leader()
}

// Covers the notes of the phrase's entries, and returns their tally.
fn Search.cover_with(edit self, phrase: [u32]) -> Tally {
  var places = Places.new(), tally = Tally.new(@scene.coverage.notes.size)
  @scene.finder.find_places(phrase, edit places)
  _ = tally.survey(@scene.coverage, phrase, edit places)
  _ = tally.choose_entries(@scene.coverage)
  for position in tally.new_notes { @scene.coverage.cover(position) }
  tally
}

fn motif_of(notes: [Key], phrase: [u32], start_positions: [u32]) -> Motif {
  starts = start_positions.map(position => keys.to_note(notes[position]))
  head = Note { time: 0, pitch: starts[0].pitch }
  to_head = keys.of_note(head) - notes[phrase[0]]
  Motif {
    notes: phrase.map(position => keys.to_note(notes[position] + to_head)),
    shifts: starts.map(start => keys.shift_between(head, start)),
  }
}
