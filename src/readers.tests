// Reads a printed analysis back, as a student would from README.md. It shares no code with the
// printing, and panics at a line that it can't follow.

import ./score { Note }

// What's said of one motif. Its chords are the first entry's pitches, for each time that has any.
pub data Told {
  name: Text,
  note_count: Int,
  entry_count: Int,
  chords: List<List<Int>>,
  entries: List<ToldEntry>,
}

pub data ToldEntry { first: Note, interval: Int }

pub fn number(word: Str) -> Int {
  word.replace(",", "").to_int() else panic("{word} is a number")
}

fn pitch_of(name: Str) -> Int {
  natural = "C D EF G A B".find(name[0]) else panic("{name} starts with a letter")
  accidental = Int(name[1] == '#') - Int(name[1] == 'b')
  60 + 12 * (number(name[1 + accidental.abs()..]) - 4) + natural + accidental
}

// Reads "3:2+1 on G4 (+7)".
fn read_entry(text: Str) -> ToldEntry {
  words = text.words().list()
  (bar, some(rest)) = words[0].cut(':') else panic("{text} has a beat")
  (beat, extra) = rest.cut('+')
  time = 16 * (number(bar) - 1) + 4 * (number(beat) - 1) + number(extra else "0")
  interval = if words.get(3) is some(word) { number(word[1..word.size - 1]) } else { 0 }
  ToldEntry { first: Note { time, pitch: pitch_of(words[2]) }, interval }
}

pub fn read_motifs(text: Str) -> List<Told> {
  var motifs = List<Told>()
  for paragraph in text.split_text("\n\n") {
    if not paragraph.starts_with("Motif ") { continue }
    (heading, some(rest)) = paragraph.cut_text("\n  notes ") else panic("it has notes")
    (melody, some(entries)) = rest.cut_text("\n  enters ") else panic("it has entries")
    words = heading.words().list()
    motifs.push(Told {
      name: words[1].trim_suffix(":"),
      note_count: number(words[2]),
      entry_count: number(words[4]),
      chords: melody.words().map(chord => chord.split('/').map(name => pitch_of(name))),
      entries: entries.split(',').map(entry => read_entry(entry)),
    })
  }

  motifs
}

const label_width = 11

// Returns each mark of a piano roll with its note, as often as it's drawn.
pub fn read_roll(text: Str) -> List<(Note, u8)> {
  var marks = List<(Note, u8)>(), start = 0
  for line in text.lines() {
    words = line.words().list()
    if words.is_empty() { continue }
    if words[0] == "bar" {
      start = 16 * (number(words[1]) - 1)
      continue
    }

    for column, mark in line.bytes[label_width..] {
      if mark != ' ' {
        marks.push((Note { time: start + column, pitch: pitch_of(words[0]) }, mark))
      }
    }
  }

  marks
}
