// Notes, shifts, and the text form of a score.
//
// A score is a set of notes. As text, it has a line for each: the time at which the note starts, in
// sixteenths, and then its pitch, as a MIDI number or a name such as F#4. Blank lines are skipped,
// and so are lines that begin with #.

pub const max_time = 0xffff_ffff
pub const max_pitch = 127

pub const beat = 4  // A time counts sixteenths, and bars are in 4/4.
pub const bar = 16

pub type Time = Int where 0 <= it <= max_time
pub type Pitch = Int where 0 <= it <= max_pitch  // In semitones. Middle C, or C4, is 60.
pub type Delay = Int where -max_time <= it <= max_time
pub type Interval = Int where -max_pitch <= it <= max_pitch

pub data Note { time: Time, pitch: Pitch }
pub data Shift { time: Delay, pitch: Interval }

pub type Score = Set<Note>

// Returns none if the note would leave the range of times or of pitches.
pub fn Note.moved(self, shift: Shift) -> Note? {
  Note { time: try Time.of(@time + shift.time), pitch: try Pitch.of(@pitch + shift.pitch) }
}

// Returns the notes by time, and those that start together from the lowest up.
pub fn in_order(score: Score) -> List<Note> {
  score.keys().sorted_by(note => (note.time, note.pitch))
}

// ## Pitch names

const pitch_classes: List<Text> = ["C", "C#", "D", "Eb", "E", "F", "F#", "G", "Ab", "A", "Bb", "B"]

pub fn class_name(pitch: Pitch) -> Text { pitch_classes[pitch % 12] }

pub fn pitch_name(pitch: Pitch) -> Text { "{class_name(pitch)}{pitch / 12 - 1}" }

table semitones_above_c(letter: u8) -> Int? {
  'C'  => 0
  'D'  => 2
  'E'  => 4
  'F'  => 5
  'G'  => 7
  'A'  => 9
  'B'  => 11
  else => none
}

fn parse_pitch(word: [u8]) -> Pitch? {
  if word.parse_digits(10) is some(number) { return Pitch.of(number) }

  natural = try semitones_above_c(try word.first())
  accidental = if word.get(1) == '#' { 1 } else if word.get(1) == 'b' { -1 } else { 0 }
  octave = try word[1 + accidental.abs()..].to_int()
  if not (-2 <= octave <= 9) { return none }
  Pitch.of(12 * (octave + 1) + natural + accidental)
}

// ## Scores as text

pub table Mistake | message: Str {
  not_two_words   | "expected a time and a pitch, as in `16 F#4`"
  bad_time        | "a time is a whole number from 0 to 4294967295"
  bad_pitch       | "a pitch is a name from C-1 to G9, or a number from 0 to 127"
}

pub data BadLine { number: Int, mistake: Mistake }

BadLine is Shown {
  fn text(self) -> Text { "line {@number}: {@mistake.message}" }
}

fn parse_note(line: [u8]) -> Note {
  [time_word, pitch_word] = line.words().list() else fail Mistake.not_two_words
  number = time_word.parse_digits(10) else fail Mistake.bad_time
  time = Time.of(number) else fail Mistake.bad_time
  pitch = parse_pitch(pitch_word) else fail Mistake.bad_pitch
  Note { time, pitch }
}

pub fn parse(text: [u8]) -> Score {
  var score = Set<Note>(), number = 0
  for untrimmed in text.split('\n') {
    number += 1
    line = untrimmed.trim()
    if line.is_empty() or line.starts_with("#") { continue }
    note = parse_note(line) catch mistake { fail BadLine { number, mistake } }
    score.add(note)
  }

  score
}

pub fn to_text(score: Score) -> Text {
  var text = ""
  for note in in_order(score) { text.add("{note.time} {pitch_name(note.pitch)}\n") }
  text
}
