// A cover as a student would read it: named motifs, and the notes of each entry.

import ./archive { Unpacked }
import ./cover { Cover, Motif }
import ./score { Note, Shift, bar, beat }

pub data Entry { shift: Shift, notes: List<Note> } where not notes.is_empty()

pub data Theme { name: Text, entries: List<Entry> } where not entries.is_empty()

pub data Analysis { themes: List<Theme>, leftovers: List<Note> }

pub fn Analysis.of(found: Cover) -> Analysis {
  proved require every motif in found.motifs { cover.stays_in_range(motif) }
  claim never panics
  claim result.themes.size == found.motifs.size and result.leftovers == found.leftovers
  claim every i, theme in result.themes { describes(theme, found.motifs[i]) }

  var themes = List<Theme>()
  for index, motif in found.motifs { themes.push(Theme.of(motif, name_of(index))) }
  Analysis { themes, leftovers: found.leftovers }
}

fn Theme.of(motif: Motif, take name: Text) -> Theme {
  proved require cover.stays_in_range(motif)
  claim describes(result, motif)

  shifts = motif.shifts.sorted_by(shift => (shift.time, shift.pitch))
  Theme { name, entries: shifts.map(shift => Entry.of(motif, shift)) }
}

fn Entry.of(motif: Motif, shift: Shift) -> Entry {
  proved require cover.stays_in_range(motif), motif.shifts.has(shift)
  claim result.shift == shift and is_entry_of(result, motif)

  notes = motif.entry(shift) catch _ { never }
  Entry { shift, notes: notes.sorted_by(note => (note.time, note.pitch)) }
}

// Motifs are named A to Z, then A2 to Z2, and so on.
fn name_of(index: Size) -> Text {
  letter = Char(u8('A' + index % 26))
  if index < 26 { "{letter}" } else { "{letter}{index / 26 + 1}" }
}

// Returns the bar and the beat, both from 1, and any sixteenths after the beat, as in 3:2+1.
pub fn place_name(time: score.Time) -> Text {
  on_beat = "{time / bar + 1}:{time % bar / beat + 1}"
  if time % beat == 0 { on_beat } else { "{on_beat}+{time % beat}" }
}

// ## What an analysis says

// The analysis of any file that unpacks has all of that file's notes, and no others.
pub proof fn is_true_of_the_score(unpacked: Unpacked, note: Note) {
  claim shows(Analysis.of(unpacked.cover), note) == unpacked.notes.has(note)
}

pub spec fn shows(found: Analysis, note: Note) -> Bool {
  found.leftovers.has(note) or any theme in found.themes { has_note(theme, note) }
}

pub spec fn has_note(theme: Theme, note: Note) -> Bool {
  any entry in theme.entries { entry.notes.has(note) }
}

spec fn describes(theme: Theme, motif: Motif) -> Bool {
  theme.entries.size == motif.shifts.size
    and (every entry in theme.entries { is_entry_of(entry, motif) })
    and (every note: Note { has_note(theme, note) == cover.plays(motif, note) })
}

// The entry is the whole motif, after one of its shifts.
spec fn is_entry_of(entry: Entry, motif: Motif) -> Bool {
  motif.shifts.has(entry.shift) and every to: Note {
    entry.notes.has(to) == any note in motif.notes { cover.lands_on(note, entry.shift, to) }
  }
}
