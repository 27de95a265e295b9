// Chooses motifs greedily. Each round:
//
// 1. finds the maximal translatable patterns of the notes that no motif covers yet
// 2. cuts each into phrases, since a pattern is usually a real motif and some notes that fit by
//    luck
// 3. looks for each phrase in the whole score, so that an entry may share notes with earlier ones
// 4. takes the phrase that covers the most new notes for each point that it would store

import ./cover { Cover, Motif }
import ./coverage { Coverage }
import ./entries
import ./judge { Judge, min_motif_size }
import ./keys
import ./patterns
import ./recurrences { Finder }
import ./score { Note, Score }

pub fn compress(notes: Score) -> Cover {
  claim cover.stands_for(result, notes)

  Cover.of(notes, find_motifs(notes)) else panic("the search proposed a motif that doesn't fit")
}

// Returns the motifs in the order they were chosen. Each has its first note at time 0, at the pitch
// of its first entry.
fn find_motifs(notes: Score) -> List<Motif> {
  keyed = keys.of_score(notes)
  finder = Finder.new(keyed)
  var coverage = Coverage.new(keyed), motifs = List<Motif>()
  while best_phrase(coverage, finder) is some(phrase) {
    motifs.push(take_motif(edit coverage, finder, phrase))
  }

  motifs
}

fn best_phrase(coverage: Coverage, finder: Finder) -> List<u32>? {
  uncovered = coverage.uncovered_positions()
  var referee = Judge.new(coverage.notes.size), pattern = List<u32>()
  patterns.each_pattern(uncovered.map(at => coverage.notes[at]), min_motif_size, (_, indexes) => {
    pattern.clear()
    for index in indexes { pattern.push(uncovered[index]) }
    referee.try_pattern(coverage, finder, pattern)
  })

  if referee.leader.phrase.is_empty() { none } else { referee.leader.phrase }
}

fn take_motif(edit coverage: Coverage, finder: Finder, phrase: [u32]) -> Motif {
  var tally = entries.Tally.new(coverage.notes.size)
  tally.count(coverage, finder, phrase)
  for position in tally.new_notes { coverage.cover(position) }

  notes = coverage.notes
  starts = tally.starts.map(position => keys.to_note(notes[position]))
  head = Note { time: 0, pitch: starts[0].pitch }
  to_head = keys.of_note(head) - notes[phrase[0]]
  Motif {
    notes: phrase.map(position => keys.to_note(notes[position] + to_head)),
    shifts: starts.map(start => keys.shift_between(head, start)),
  }
}
