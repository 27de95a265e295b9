// The search works on keys, which hold a note in one number: time * 256 + pitch.
//
// Keys sort as notes do. Pitches fill only half of each 256, so the difference between two keys
// stands for just one shift, and adding it to a third gives that note's key after the same shift,
// or else a number that's no note's key.

must not panic

part proofs/keys

import ./score { Note, Score, Shift, Time, in_order }

const stride = 256

// Whatever is packed has to unpack, so this also sets how much memory a forged file can take.
pub const max_score_notes = 2_000_000

// A pool keeps each gap between a run's positions in one byte. Runs are cut at much narrower gaps,
// but this is all that the proofs need.
pub const max_stored_gap = 255

pub type Key = Int where 0 <= it < 1 << 40

// The difference between two keys, which stands for a shift.
pub type Offset = Int where -(1 << 41) < it < 1 << 41

// Returns the keys of a score in ascending order. A note's index in this list is its position.
pub fn of_score(notes: Score) -> List<Key> {
  proved require notes.size <= max_score_notes
  claim are_keys(result) and result.size == notes.size
  claim every key in result { notes.has(to_note(key)) }
  claim every note in notes { is_note(result, of_note(note)) }

  in_order(notes).map(of_note)
}

// Returns the positions of those notes that are in `wanted`, if there are any.
pub fn phrase_of(wanted: Score, notes: [Key]) -> List<u32>? {
  proved require are_keys(notes)
  claim if result is some(phrase) {
    is_phrase(phrase, notes.size) and every at: u32 {
      phrase.has(at) == (at < notes.size and wanted.has(to_note(notes[at])))
    }
  } else {
    wanted.is_empty() or any note in wanted { not is_note(notes, of_note(note)) }
  }

  claim every note in wanted {
    if is_note(notes, of_note(note)) {
      result is some(phrase) and any at in phrase { at < notes.size and notes[at] == of_note(note) }
    }
  }

  var positions = List<u32>()
  for position, key in notes {
    if wanted.has(to_note(key)) { positions.push(u32(position)) }
  }

  if positions.is_empty() { none } else { positions }
}

// Returns the same notes from time 0, at the fastest tempo that keeps their times whole. They have
// the same positions and the same patterns, and their shifts are in the same order.
pub fn compacted(notes: [Key]) -> List<Key> {
  proved require are_keys(notes)
  claim are_keys(result) and has_patterns_of(notes, result)

  start = to_note(notes.first() else return []).time
  tick = max(common_step(notes, start), 1)
  compact = notes.map(key => sped_up(key, start, tick))
  proof tempo_keeps_patterns(compact, notes, start, tick)
  compact
}

fn common_step(notes: [Key], start: Time) -> Int {
  proved require are_keys(notes), every key in notes { key / 256 >= start }
  claim result >= 0 and every key in notes { divides(result, key / 256 - start) }

  var tick = 0
  for key in notes {
    tick = tick.gcd(to_note(key).time - start)
    if tick == 1 { break }
  }

  tick
}

fn sped_up(key: Key, start: Time, tick: Int) -> Key {
  proved require key % 256 < 128, key / 256 >= start, tick > 0, divides(tick, key / 256 - start)
  claim is_sped_up(result, key, start, tick)

  note = to_note(key)
  of_note(Note { ..note, time: (note.time - start) / tick })
}

pub fn of_note(note: Note) -> Key { note.time * stride + note.pitch }

pub fn of_shift(time: Int, pitch: Int) -> Offset {
  proved require 0 <= time < 1 << 32, -128 <= pitch < 128

  time * stride + pitch
}

pub fn to_note(key: Key) -> Note {
  require key % stride < 128

  Note { time: key / stride, pitch: key % stride }
}

// Returns the shift that takes one note to another.
pub fn shift_between(from: Note, to: Note) -> Shift {
  claim from.moved(result) == to

  Shift { time: to.time - from.time, pitch: to.pitch - from.pitch }
}

// Adding keys moves notes, and never wraps a pitch around into another time.
pub proof fn keys_add_as_notes_move(a: Note, b: Note, from: Note, to: Note) {
  claim (of_note(from) + of_note(b) - of_note(a) == of_note(to))
    == (from.moved(shift_between(a, b)) == to)
  claim to_note(of_note(a)) == a
}

// ## Terms for the search's claims

// These are the keys of some score that isn't too long, in ascending order.
pub spec fn are_keys(notes: [Key]) -> Bool {
  notes.size <= max_score_notes
    and (every key in notes { key % 256 < 128 })
    and every j in 0..notes.size {
      every i in 0..j { notes[i] < notes[j] }
    }
}

pub spec fn is_note(notes: [Key], key: Int) -> Bool {
  any note in notes { note == key }
}

pub spec fn is_forward(shift: Int) -> Bool { 0 < shift < 1 << 41 }

pub spec fn ascends(positions: [u32]) -> Bool {
  every j in 0..positions.size {
    every i in 0..j { positions[i] < positions[j] }
  }
}

// A phrase is some ascending positions of a score with this many notes.
pub spec fn is_phrase(phrase: [u32], note_count: Int) -> Bool {
  0 < phrase.size <= note_count
    and ascends(phrase)
    and every position in phrase { position < note_count }
}

// Moving the phrase's first note to `start` lands all of its notes on others.
pub spec fn occurs(notes: [Key], phrase: [u32], start: u32) -> Bool {
  phrase.size > 0 and phrase[0] < notes.size and start < notes.size and every position in phrase {
    position < notes.size and is_note(notes, notes[start] + notes[position] - notes[phrase[0]])
  }
}

// The two have as many notes, and wherever a phrase occurs in `compact`, it does in `notes` too.
pub spec fn has_patterns_of(notes: [Key], compact: [Key]) -> Bool {
  compact.size == notes.size and every phrase: List<u32> {
    every start: u32 {
      if occurs(compact, phrase, start) { occurs(notes, phrase, start) }
    }
  }
}

// No position is more than `gap` after the one before.
pub spec fn is_close(positions: [u32], gap: Int) -> Bool {
  every i in 1..positions.size { positions[i] - positions[i - 1] <= gap }
}

pub proof fn ascending_positions_are_few(positions: [u32]) {
  require ascends(positions)

  claim every i, position in positions { i <= position }
}
