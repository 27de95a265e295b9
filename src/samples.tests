// Scores for the tests of several modules.

import random
import ./score { Note, Score }

// Notes that are drawn from so small a space that patterns are common. The pitches include both
// ends of their range.
pub data Crowded { time: u8 where it < 12, pitch: u8 where it < 6 }

pub fn crowded_score(notes: [Crowded]) -> Score {
  pitches = [0, 1, 2, 125, 126, 127]
  Set.of(notes.map(note => Note { time: note.time, pitch: pitches[note.pitch] }))
}

// Returns this many random notes, within the given numbers of times and pitches.
pub fn noise(seed: Int, count: Int, times: Int, pitches: Int) -> Score {
  var rng = random.new(seed), notes = Set<Note>()
  while notes.size < count {
    notes.add(Note { time: rng.below(times), pitch: rng.below(pitches) })
  }

  notes
}
