// The search works on keys, which hold a note in one number: time * 256 + pitch.
//
// Keys sort as notes do. Pitches fill only half of each 256, so the difference between two keys
// stands for just one shift, and adding it to a third gives that note's key after the same shift,
// or else a number that's no note's key.

import ./score { Note, Score, Shift, in_order }

const stride = 256

pub type Key = Int where 0 <= it < 1 << 40

// The difference between two keys, which stands for a shift.
pub type Offset = Int where -(1 << 41) < it < 1 << 41

// Returns the keys of a score in ascending order. A note's index in this list is its position.
pub fn of_score(notes: Score) -> List<Key> { in_order(notes).map(of_note) }

// Returns the same notes from time 0, at the fastest tempo that keeps their times whole. They have
// the same positions and the same patterns, and their shifts are in the same order.
pub fn compacted(notes: [Key]) -> List<Key> {
  start = to_note(notes.first() else return []).time
  var tick = 0
  for key in notes {
    tick = tick.gcd(to_note(key).time - start)
    if tick == 1 { break }
  }

  notes.map(key => {
    note = to_note(key)
    of_note(Note { ..note, time: (note.time - start) / max(tick, 1) })
  })
}

pub fn of_note(note: Note) -> Key { note.time * stride + note.pitch }

pub fn of_shift(time: Int, pitch: Int) -> Offset { time * stride + pitch }

pub fn to_note(key: Key) -> Note { Note { time: key / stride, pitch: key % stride } }

// Returns the shift that takes one note to another.
pub fn shift_between(from: Note, to: Note) -> Shift {
  claim from.moved(result) == to

  Shift { time: to.time - from.time, pitch: to.pitch - from.pitch }
}

// Adding keys moves notes, and never wraps a pitch around into another time.
pub proof fn keys_add_as_notes_move(a: Note, b: Note, from: Note, to: Note) {
  claim (of_note(from) + of_note(b) - of_note(a) == of_note(to))
    == (from.moved(shift_between(a, b)) == to)
  claim to_note(of_note(a)) == a
}
