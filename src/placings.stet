// A theme, the forms that it can take, and how one placing of it compares with a score.

import ./score { Note, Pitch, Score, Time }

const min_theme_notes = 3
const max_theme_notes = 100

// The tune that the user asks `find` to look for, or `pack` to make motif A.
pub type Theme { pub readonly notes: List<Note> }
  claim 3 <= @notes.size <= 100
  claim every j in 0..@notes.size {
    every i in 0..j { @notes[i].time < @notes[j].time }
  }

pub table Flaw | message: Text {
  wrong_size   | "a theme needs {min_theme_notes} to {max_theme_notes} notes"
  chord        | "a theme plays one note at a time"
}

pub fn Theme.of(notes: [Note]) -> Theme {
  claim (fails :wrong_size) == not (3 <= notes.size <= 100)
  claim succeeds == (3 <= notes.size <= 100 and not has_chord(notes))
  claim if succeeds { is_permutation(result.notes, notes) }

  if not (min_theme_notes <= notes.size <= max_theme_notes) { fail Flaw.wrong_size }
  by_time = notes.sorted_by(note => note.time)
  for i in 1..by_time.size {
    if by_time[i - 1].time == by_time[i].time { fail Flaw.chord }
  }

  Theme { notes: by_time }
}

// How many notes of an entry may be changed or missing, unless the user says otherwise.
pub fn Theme.default_differences(self) -> Size { @notes.size / 3 }

// Measured from note 1, a form multiplies each pitch by `direction`, and each time by `halves` / 2.
pub table Form        | title: Str   | direction: Int | halves: Int {
  plain               | "plain"      | 1              | 2
  inverted            | "inverted"   | -1             | 2
  augmented           | "augmented"  | 1              | 4
  inverted_augmented  | "inv. aug."  | -1             | 4
  diminished          | "diminished" | 1              | 1
  inverted_diminished | "inv. dim."  | -1             | 1
}

// Returns the forms that keep all of the theme's times whole.
pub fn Theme.forms(self) -> List<Form> {
  claim every form: Form { result.has(form) == can_take(self, form) }

  start = @notes[0].time
  Form.all.filter(form => @notes.all(note => (note.time - start) * form.halves % 2 == 0))
}

// A form with its note 1 at this time and pitch, which may be outside a note's ranges.
pub data Placing { form: Form, time: Int, pitch: Int }

// Returns the time and the pitch that a placing gives one of the theme's notes.
fn Theme.place(self, placing: Placing, note: Note) -> (Int, Int) {
  claim result.0 == time_in(self, placing, note) and result.1 == pitch_in(self, placing, note)

  first = @notes[0]
  time = placing.time + (note.time - first.time) * placing.form.halves / 2
  pitch = placing.pitch + (note.pitch - first.pitch) * placing.form.direction
  (time, pitch)
}

// Returns the placing that puts one of the theme's notes on `target`.
pub fn Theme.pinned(self, form: Form, note: Note, target: Note) -> Placing {
  claim result.form == form
  claim time_in(self, result, note) == target.time and pitch_in(self, result, note) == target.pitch

  (time, pitch) = @place(Placing { form, time: 0, pitch: 0 }, note)
  Placing { form, time: target.time - time, pitch: target.pitch - pitch }
}

// Counts the notes in this part of the theme that the placing keeps.
pub fn Theme.count_kept(self, score: Score, placing: Placing, part: [Note]) -> Int {
  claim result == kept_of(score, self, placing, part)

  part.count(note => {
    (time, pitch) = @place(placing, note)
    note_at(score, time, pitch) is not none
  })
}

// What the score has for one note of a placing. A change is from the placing's pitch to the
// score's.
pub type Match = kept(Note) | changed(Note, semitones: Int) | missing

pub fn Match.note(self) -> Note? {
  match self {
    :kept(note) | :changed(note, _) => note
    :missing => none
  }
}

// Returns a match for each of the theme's notes, in order.
pub fn Theme.compare(self, score: Score, placing: Placing) -> List<Match> {
  claim result.size == @notes.size
  claim result.count(found => found is :kept(_)) == kept_of(score, self, placing, @notes)
  claim every i, note in @notes {
    is_right(result[i], score, time_in(self, placing, note), pitch_in(self, placing, note))
  }

  @notes.map(note => {
    (time, pitch) = @place(placing, note)
    match_at(score, time, pitch)
  })
}

fn match_at(score: Score, time: Int, pitch: Int) -> Match {
  claim is_right(result, score, time, pitch)
  claim (result is :kept(_)) == sounds(score, time, pitch)

  if note_at(score, time, pitch) is some(note) { return :kept(note) }
  for semitones in [-1, 1, -2, 2] {
    if note_at(score, time, pitch + semitones) is some(note) { return :changed(note, semitones) }
  }

  :missing
}

fn note_at(score: Score, time: Int, pitch: Int) -> Note? {
  note = Note { time: try Time.of(time), pitch: try Pitch.of(pitch) }
  if score.has(note) { note } else { none }
}

// ## What a placing means
// These are for the claims, and share nothing with the code above.

spec fn has_chord(notes: [Note]) -> Bool {
  any j in 0..notes.size {
    any i in 0..j { notes[i].time == notes[j].time }
  }
}

pub spec fn can_take(theme: Theme, form: Form) -> Bool {
  form is not :diminished | :inverted_diminished
    or every note in theme.notes { (note.time - theme.notes[0].time) % 2 == 0 }
}

pub spec fn time_in(theme: Theme, placing: Placing, note: Note) -> Int {
  delay = note.time - theme.notes[0].time
  match placing.form {
    :plain | :inverted => placing.time + delay
    :augmented | :inverted_augmented => placing.time + 2 * delay
    :diminished | :inverted_diminished => placing.time + delay / 2
  }
}

pub spec fn pitch_in(theme: Theme, placing: Placing, note: Note) -> Int {
  interval = note.pitch - theme.notes[0].pitch
  match placing.form {
    :plain | :augmented | :diminished => placing.pitch + interval
    :inverted | :inverted_augmented | :inverted_diminished => placing.pitch - interval
  }
}

pub spec fn sounds(score: Score, time: Int, pitch: Int) -> Bool {
  0 <= time <= 0xffff_ffff and 0 <= pitch <= 127 and score.has(Note { time, pitch })
}

pub spec fn keeps(score: Score, theme: Theme, placing: Placing, note: Note) -> Bool {
  sounds(score, time_in(theme, placing, note), pitch_in(theme, placing, note))
}

pub spec fn kept_of(score: Score, theme: Theme, placing: Placing, part: [Note]) -> Int {
  part.count(note => keeps(score, theme, placing, note))
}

// The match tells the truth about what the score has at this time, and at or near this pitch.
pub spec fn is_right(found: Match, score: Score, time: Int, pitch: Int) -> Bool {
  match found {
    :kept(note) => score.has(note) and note.time == time and note.pitch == pitch
    :changed(note, semitones) => score.has(note)
      and note.time == time
      and note.pitch == pitch + semitones
      and 1 <= semitones.abs() <= 2
      and every other in -2..=2 {
        if sounds(score, time, pitch + other) {
          (semitones.abs(), semitones) <= (other.abs(), other)
        }
      }
    :missing => every other in -2..=2 { not sounds(score, time, pitch + other) }
  }
}
