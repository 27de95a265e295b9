// A cover as a student would read it: named motifs, and the notes of each entry.

import ./archive { Unpacked }
import ./cover { Cover, Motif }
import ./score { Note, Shift, bar, beat }

// A motif's notes after one of its shifts, in order.
pub data MotifEntry { shift: Shift, notes: List<Note> } where not notes.is_empty()

pub data NamedMotif { name: Text, entries: List<MotifEntry> } where not entries.is_empty()

pub data Analysis { motifs: List<NamedMotif>, leftovers: List<Note> }

pub fn Analysis.of(found: Cover) -> Analysis {
  proved require every motif in found.motifs { cover.stays_in_range(motif) }
  claim never panics
  claim result.motifs.size == found.motifs.size and result.leftovers == found.leftovers
  claim every i, named in result.motifs { describes(named, found.motifs[i]) }

  var motifs = List<NamedMotif>()
  for index, motif in found.motifs { motifs.push(NamedMotif.of(motif, name_of(index))) }
  Analysis { motifs, leftovers: found.leftovers }
}

fn NamedMotif.of(motif: Motif, take name: Text) -> NamedMotif {
  proved require cover.stays_in_range(motif)
  claim describes(result, motif)

  shifts = motif.shifts.sorted_by(shift => (shift.time, shift.pitch))
  NamedMotif { name, entries: shifts.map(shift => MotifEntry.of(motif, shift)) }
}

fn MotifEntry.of(motif: Motif, shift: Shift) -> MotifEntry {
  proved require cover.stays_in_range(motif), motif.shifts.has(shift)
  claim result.shift == shift and is_entry_of(result, motif)

  notes = motif.entry(shift) catch _ { never }
  MotifEntry { shift, notes: notes.sorted_by(note => (note.time, note.pitch)) }
}

// Motifs are named A to Z, then A2 to Z2, and so on.
fn name_of(index: Size) -> Text {
  letter = Char(u8('A' + index % 26))
  if index < 26 { "{letter}" } else { "{letter}{index / 26 + 1}" }
}

// Returns the bar and the beat, both from 1, and any sixteenths after the beat, as in 3:2+1.
pub fn place_name(time: score.Time) -> Text {
  on_beat = "{time / bar + 1}:{time % bar / beat + 1}"
  if time % beat == 0 { on_beat } else { "{on_beat}+{time % beat}" }
}

// ## What an analysis says

// The analysis of any file that unpacks has all of that file's notes, and no others.
pub proof fn is_true_of_the_score(unpacked: Unpacked, note: Note) {
  claim shows(Analysis.of(unpacked.cover), note) == unpacked.notes.has(note)
}

pub spec fn shows(found: Analysis, note: Note) -> Bool {
  found.leftovers.has(note) or any named in found.motifs { has_note(named, note) }
}

pub spec fn has_note(named: NamedMotif, note: Note) -> Bool {
  any entry in named.entries { entry.notes.has(note) }
}

spec fn describes(named: NamedMotif, motif: Motif) -> Bool {
  named.entries.size == motif.shifts.size
    and (every entry in named.entries { is_entry_of(entry, motif) })
    and (every note: Note { has_note(named, note) == cover.plays(motif, note) })
}

// The entry is the whole motif, after one of its shifts.
spec fn is_entry_of(entry: MotifEntry, motif: Motif) -> Bool {
  motif.shifts.has(entry.shift) and every to: Note {
    entry.notes.has(to) == any note in motif.notes { cover.lands_on(note, entry.shift, to) }
  }
}
