// Chooses motifs greedily. Each round:
//
// 1. finds the maximal translatable patterns of the notes that no motif covers yet
// 2. cuts each into phrases, since a pattern is usually a real motif and some notes that fit by
//    luck
// 3. looks for each phrase in the whole score, so that an entry may share notes with earlier ones
// 4. takes the phrase that covers the most new notes for each point that it would store
//
// A motif is worth less than its size, so the first step leaves out short runs until the best worth
// has fallen far enough for them to matter. A pool keeps the runs from one round to the next.

import ./cover { Cover, Motif }
import ./coverage { Coverage }
import ./entries
import ./judge { Leader, Scene, min_motif_size }
import ./keys
import ./pool { Changes, Pool }
import ./recurrences { Finder, Places }
import ./score { Note, Score }

// The runs that are kept between rounds may take this much memory.
const usual_pool_bytes = 32 << 20

pub fn compress(notes: Score) -> Cover {
  claim cover.stands_for(result, notes)

  Cover.of(notes, find_motifs(notes)) else panic("the search proposed a motif that doesn't fit")
}

// Returns the motifs in the order they were chosen. Each has its first note at time 0, at the pitch
// of its first entry.
fn find_motifs(notes: Score, pool_bytes: Int = usual_pool_bytes) -> List<Motif> {
  keyed = keys.of_score(notes)
  var scene = Scene { coverage: Coverage.new(keyed), finder: Finder.new(keyed) }
  var runs = Pool.new(keyed.size, pool_bytes), motifs = List<Motif>()
  var places = Places.new(), tally = entries.Tally.new(keyed.size)
  runs.start(scene)
  var leader = runs.leader(), min_size = judge.min_size_to_match(leader.worth)
  while not leader.phrase.is_empty() {
    scene.finder.find_places(leader.phrase, edit places)
    tally.count(scene.coverage, leader.phrase, places)
    motifs.push(motif_of(keyed, leader.phrase, tally.starts))
    for position in tally.new_notes { scene.coverage.cover(position) }

    runs.revise(scene, Changes.of(keyed.size, tally.new_notes), min_size)
    while runs.leader().phrase.is_empty() and min_size > min_motif_size {
      min_size -= max(min_size / 4, 1)
      runs.revise(scene, Changes.of(keyed.size, []), min_size)
    }

    leader = runs.leader()
  }

  motifs
}

fn motif_of(notes: [keys.Key], phrase: [u32], start_positions: [u32]) -> Motif {
  starts = start_positions.map(position => keys.to_note(notes[position]))
  head = Note { time: 0, pitch: starts[0].pitch }
  to_head = keys.of_note(head) - notes[phrase[0]]
  Motif {
    notes: phrase.map(position => keys.to_note(notes[position] + to_head)),
    shifts: starts.map(start => keys.shift_between(head, start)),
  }
}
