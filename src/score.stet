// Notes, shifts, and the text form of a score.
//
// A score is a set of notes. As text, it has a line for each: the time at which the note starts, in
// sixteenths, and then its pitch, as a MIDI number or a name such as F#4. Blank lines are skipped,
// and so are lines that begin with #, and one byte-order mark at the very start.

must not panic

part proofs/score

pub const max_time = 0xffff_ffff
pub const max_pitch = 127

pub const beat = 4  // A time counts sixteenths, and bars are in 4/4.
pub const bar = 16

pub type Time = Int where 0 <= it <= max_time
pub type Pitch = Int where 0 <= it <= max_pitch  // In semitones. Middle C, or C4, is 60.
pub type Delay = Int where -max_time <= it <= max_time
pub type Interval = Int where -max_pitch <= it <= max_pitch

pub data Note { time: Time, pitch: Pitch }
pub data Shift { time: Delay, pitch: Interval }

pub type Score = Set<Note>

// Returns none if the note would leave the range of times or of pitches.
pub fn Note.moved(self, shift: Shift) -> Note? {
  Note { time: try Time.of(@time + shift.time), pitch: try Pitch.of(@pitch + shift.pitch) }
}

// Returns the notes by time, and those that start together from the lowest up.
pub fn in_order(score: Score) -> List<Note> {
  claim every note: Note { result.has(note) == score.has(note) }
  claim result.size == score.size and is_in_order(result)

  score.keys().sorted_by(note => (note.time, note.pitch))
}

// ## Pitch names

const pitch_classes: List<Text> = ["C", "C#", "D", "Eb", "E", "F", "F#", "G", "Ab", "A", "Bb", "B"]

pub fn class_name(pitch: Pitch) -> Text {
  claim result == class_spelling(pitch % 12)

  pitch_classes[pitch % 12]
}

pub fn pitch_name(pitch: Pitch) -> Text {
  claim result == spelling(pitch)

  "{class_name(pitch)}{pitch / 12 - 1}"
}

table semitones_above_c(letter: u8) -> Int? {
  'C'  => 0
  'D'  => 2
  'E'  => 4
  'F'  => 5
  'G'  => 7
  'A'  => 9
  'B'  => 11
  else => none
}

fn parse_pitch(word: [u8]) -> Pitch? {
  claim result == pitch_in(word)

  if word.parse_digits(10) is some(number) { return Pitch.of(number) }

  natural = try semitones_above_c(try word.first())
  accidental = if word.get(1) == '#' { 1 } else if word.get(1) == 'b' { -1 } else { 0 }
  octave = try parse_octave(word[1 + accidental.abs()..])
  if octave > 9 { return none }
  Pitch.of(12 * (octave + 1) + natural + accidental)
}

fn parse_octave(word: [u8]) -> Int? {
  digits = word.strip_prefix("-") else return word.parse_digits(10)
  if digits.parse_digits(10) == 1 { -1 } else { none }
}

// ## Scores as text

pub table Mistake | message: Str {
  not_two_words   | "expected a time and a pitch, as in `16 F#4`"
  bad_time        | "a time is a whole number from 0 to 4294967295"
  bad_pitch       | "a pitch is a name from C-1 to G9, or a number from 0 to 127"
  bare_return     | "a line has to end with LF or CR LF, and not CR alone"
}

pub data BadLine { number: Int, mistake: Mistake }

BadLine is Shown {
  fn text(self) -> Text { "line {@number}: {@mistake.message}" }
}

fn parse_note(line: [u8]) -> Note {
  claim if succeeds { note_in(line) == result } else { note_in(line) is none }

  [time_word, pitch_word] = line.words().list() else fail Mistake.not_two_words
  number = time_word.parse_digits(10) else fail Mistake.bad_time
  time = Time.of(number) else fail Mistake.bad_time
  pitch = parse_pitch(pitch_word) else fail Mistake.bad_pitch
  Note { time, pitch }
}

const byte_order_mark = "\u{feff}"

pub fn parse(text: [u8]) -> Score {
  claim succeeds == is_score(text)
  claim if succeeds {
    every note: Note { result.has(note) == lists(text, note) }
  }

  unmarked = text.strip_prefix(byte_order_mark) else text
  var score = Set<Note>(), number = 0
  spec lines = lines_of(text)
  for untrimmed in unmarked.split('\n') {
    invariant 0 <= number <= lines.size and _rest.remaining() == lines[number..]
    invariant every i in 0..number { is_one_line(lines[i]) }
    invariant every i in 0..number { is_skipped(lines[i]) or note_on(lines[i]) is not none }
    invariant every note: Note {
      score.has(note) == any i in 0..number { note_on(lines[i]) == note }
    }

    number += 1
    line = untrimmed.trim()
    if line.has('\r') { fail BadLine { number, mistake: :bare_return } }
    if line.is_empty() or line.starts_with("#") { continue }
    note = parse_note(line) catch mistake { fail BadLine { number, mistake } }
    score.add(note)
  }

  score
}

pub fn to_text(score: Score) -> Text {
  claim result == listing(in_order(score))
  claim is_score(result) and every note: Note { lists(result, note) == score.has(note) }

  var text = ""
  notes = in_order(score)
  proof listing_lists(notes)
  for note in notes { text.add("{note.time} {pitch_name(note.pitch)}\n") }

  text
}

// What's printed for a score is read back as the same notes.
pub fn reads_back(score: Score) -> Bool {
  claim succeeds and result

  parse(to_text(score)) == score
}

// ## What a text means
// These are for the claims, and share nothing with the code above.

pub spec fn is_in_order(notes: [Note]) -> Bool {
  every j in 0..notes.size {
    every i in 0..j {
      (notes[i].time, notes[i].pitch) < (notes[j].time, notes[j].pitch)
    }
  }
}

// One byte-order mark at the very start isn't part of the first line.
spec fn lines_of(text: [u8]) -> List<[u8]> {
  if text.starts_with([0xef, 0xbb, 0xbf]) { text[3..].parts('\n') } else { text.parts('\n') }
}

pub spec fn is_score(text: [u8]) -> Bool {
  every line in lines_of(text) {
    is_one_line(line) and (is_skipped(line) or note_on(line) is not none)
  }
}

// An editor may show what follows a CR as a line of its own.
spec fn is_one_line(line: [u8]) -> Bool { not line.trim().has('\r') }

pub spec fn lists(text: [u8], note: Note) -> Bool {
  any line in lines_of(text) { note_on(line) == note }
}

spec fn is_skipped(line: [u8]) -> Bool { line.trim().size == 0 or line.trim()[0] == '#' }

spec fn note_on(line: [u8]) -> Note? {
  if is_skipped(line) { none } else { note_in(line.trim()) }
}

spec fn note_in(line: [u8]) -> Note? {
  words = line.word_list()
  if words.size != 2 { return none }
  time = try words[0].parse_digits(10)
  pitch = try pitch_in(words[1])
  if 0 <= time <= 0xffff_ffff { Note { time, pitch } } else { none }
}

spec fn pitch_in(word: [u8]) -> Pitch? {
  pitch = try (word.parse_digits(10) else named_pitch(word))
  if 0 <= pitch <= 127 { pitch } else { none }
}

spec fn named_pitch(word: [u8]) -> Int? {
  if word.size < 2 { return none }
  in_octave_4 = match word[0] {
    'C' => 60
    'D' => 62
    'E' => 64
    'F' => 65
    'G' => 67
    'A' => 69
    'B' => 71
    else => return none
  }

  match word[1] {
    '#' => in_octave_4 + 1 + 12 * ((try octave_in(word[2..])) - 4)
    'b' => in_octave_4 - 1 + 12 * ((try octave_in(word[2..])) - 4)
    else => in_octave_4 + 12 * ((try octave_in(word[1..])) - 4)
  }
}

// An octave has no sign, except the minus of octave -1.
spec fn octave_in(word: [u8]) -> Int? {
  octave = try parsed_int(word)
  if word[0].is_digit() or octave == -1 { octave } else { none }
}

pub spec fn listing(notes: [Note]) -> [u8] { notes.flat_map(note => line_of(note) + ['\n']) }

spec fn line_of(note: Note) -> [u8] { signed_decimal(note.time) + [' '] + spelling(note.pitch) }

spec fn spelling(pitch: Pitch) -> [u8] {
  class_spelling(pitch % 12) + signed_decimal(pitch / 12 - 1)
}

spec fn class_spelling(class: Int) -> [u8] {
  match class {
    0 => "C"
    1 => "C#"
    2 => "D"
    3 => "Eb"
    4 => "E"
    5 => "F"
    6 => "F#"
    7 => "G"
    8 => "Ab"
    9 => "A"
    10 => "Bb"
    else => "B"
  }
}
