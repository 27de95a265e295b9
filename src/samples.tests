// Scores for the tests of several modules.

import random
import ./score { Note, Score }

// Notes that are drawn from so small a space that patterns are common. The pitches include both
// ends of their range.
pub data Crowded { time: u8 where it < 12, pitch: u8 where it < 6 }

pub fn crowded_score(notes: [Crowded]) -> Score {
  pitches = [0, 1, 2, 125, 126, 127]
  Set.of(notes.map(note => Note { time: note.time, pitch: pitches[note.pitch] }))
}

// Returns this many random notes, within the given numbers of times and pitches.
pub fn noise(seed: Int, count: Int, times: Int, pitches: Int) -> Score {
  var rng = random.new(seed), notes = Set<Note>()
  while notes.size < count {
    notes.add(Note { time: rng.below(times), pitch: rng.below(pitches) })
  }

  notes
}

// Motifs of several sizes, so that the best worth falls by stages, and shorter runs are let in.
// Their entries may overlap, lose a note, or be as much as the whole keyboard apart.
pub fn planted_score(seed: Int, time_scale: Int) -> Score {
  var rng = random.new(seed), notes = Set<Note>()
  (times, pitches) = (30 + rng.below(200), [5, 50, 116][rng.below(3)])
  for (size, entries) in [(14 + rng.below(8), 3), (7, 2 + rng.below(5)), (4, 4)] {
    motif = noise(rng.below(1000), size, 1 + rng.below(20), 24).keys()
    for _ in 0..entries {
      (time, pitch) = (rng.below(times), rng.below(pitches))
      for note in motif {
        if rng.below(40) == 0 { continue }
        notes.add(Note { time: (time + note.time) * time_scale, pitch: pitch + note.pitch / 2 })
      }
    }
  }

  notes
}
