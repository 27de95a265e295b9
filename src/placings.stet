// A theme, the forms that it can take, and how one placing of it compares with a score.

import ./score { Note, Pitch, Score, Time }

const min_notes = 3
const max_notes = 100

// Its notes are in order of time, and no two start together.
pub type Theme { pub readonly notes: List<Note> }

pub table Flaw | message: Text {
  wrong_size   | "a theme needs {min_notes} to {max_notes} notes"
  chord        | "a theme plays one note at a time"
}

pub fn Theme.of(notes: [Note]) -> Theme {
  if not (min_notes <= notes.size <= max_notes) { fail Flaw.wrong_size }
  by_time = notes.sorted_by(note => note.time)
  for i in 1..by_time.size {
    if by_time[i - 1].time == by_time[i].time { fail Flaw.chord }
  }

  Theme { notes: by_time }
}

// Measured from note 1, a form multiplies each pitch by `direction`, and each time by `halves` / 2.
pub table Form        | title: Str   | direction: Int | halves: Int {
  plain               | "plain"      | 1              | 2
  inverted            | "inverted"   | -1             | 2
  augmented           | "augmented"  | 1              | 4
  inverted_augmented  | "inv. aug."  | -1             | 4
  diminished          | "diminished" | 1              | 1
  inverted_diminished | "inv. dim."  | -1             | 1
}

// Returns the forms that keep all of the theme's times whole.
pub fn Theme.forms(self) -> List<Form> {
  start = @notes[0].time
  Form.all.filter(form => @notes.all(note => (note.time - start) * form.halves % 2 == 0))
}

// A form with its note 1 at this time and pitch, which may be outside a note's ranges.
pub data Placing { form: Form, time: Int, pitch: Int }

// Returns the time and the pitch that a placing gives one of the theme's notes.
fn Theme.place(self, placing: Placing, note: Note) -> (Int, Int) {
  first = @notes[0]
  time = placing.time + (note.time - first.time) * placing.form.halves / 2
  pitch = placing.pitch + (note.pitch - first.pitch) * placing.form.direction
  (time, pitch)
}

// Returns the placing that puts one of the theme's notes on `target`.
pub fn Theme.pinned(self, form: Form, note: Note, target: Note) -> Placing {
  (time, pitch) = @place(Placing { form, time: 0, pitch: 0 }, note)
  Placing { form, time: target.time - time, pitch: target.pitch - pitch }
}

// Counts the notes in this part of the theme that the placing keeps.
pub fn Theme.count_kept(self, score: Score, placing: Placing, part: [Note]) -> Int {
  part.count(note => {
    (time, pitch) = @place(placing, note)
    note_at(score, time, pitch) is not none
  })
}

// What the score has for one note of a placing. A change is from the placing's pitch to the
// score's.
pub type Match = kept(Note) | changed(Note, semitones: Int) | missing

pub fn Match.note(self) -> Note? {
  match self {
    :kept(note) | :changed(note, _) => note
    :missing => none
  }
}

// Returns a match for each of the theme's notes, in order.
pub fn Theme.compare(self, score: Score, placing: Placing) -> List<Match> {
  @notes.map(note => {
    (time, pitch) = @place(placing, note)
    match_at(score, time, pitch)
  })
}

fn match_at(score: Score, time: Int, pitch: Int) -> Match {
  if note_at(score, time, pitch) is some(note) { return :kept(note) }
  for semitones in [-1, 1, -2, 2] {
    if note_at(score, time, pitch + semitones) is some(note) { return :changed(note, semitones) }
  }

  :missing
}

fn note_at(score: Score, time: Int, pitch: Int) -> Note? {
  note = Note { time: try Time.of(time), pitch: try Pitch.of(pitch) }
  if score.has(note) { note } else { none }
}
