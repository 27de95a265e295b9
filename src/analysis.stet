// A cover as a student would read it: named motifs, and the notes of each entry.

import ./cover { Cover }
import ./score { Note, Shift, bar, beat }

pub data Entry { shift: Shift, notes: List<Note> } where not notes.is_empty()

pub data Theme { name: Text, entries: List<Entry> } where not entries.is_empty()

pub data Analysis { themes: List<Theme>, leftovers: List<Note> }

// The cover has to stay in range, as one that was unpacked does.
pub fn Analysis.of(found: Cover) -> Analysis {
  var themes = List<Theme>()
  for index, motif in found.motifs {
    var entries = List<Entry>()
    for shift in motif.shifts.sorted_by(shift => (shift.time, shift.pitch)) {
      notes = motif.entry(shift) catch _ { panic("the cover stays in range") }
      entries.push(Entry { shift, notes: notes.sorted_by(note => (note.time, note.pitch)) })
    }

    themes.push(Theme { name: name_of(index), entries })
  }

  Analysis { themes, leftovers: found.leftovers }
}

// Motifs are named A to Z, then A2 to Z2, and so on.
fn name_of(index: Size) -> Text {
  letter = Char(u8('A' + index % 26))
  if index < 26 { "{letter}" } else { "{letter}{index / 26 + 1}" }
}

// Returns the bar and the beat, both from 1, and any sixteenths after the beat, as in 3:2+1.
pub fn place_name(time: score.Time) -> Text {
  on_beat = "{time / bar + 1}:{time % bar / beat + 1}"
  if time % beat == 0 { on_beat } else { "{on_beat}+{time % beat}" }
}
