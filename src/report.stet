// The analysis in words.

import ./analysis { Analysis, NamedMotif, place_name }
import ./archive { Unpacked }
import ./cover { Cover }
import ./envelope
import ./packed
import ./score { in_order, pitch_name }

const page_width = 88

pub fn summary(unpacked: Unpacked) -> Text {
  plain = Cover { motifs: [], leftovers: in_order(unpacked.notes) }
  plain_size = envelope.seal(packed.encode(plain)).size.with_commas()
  notes = unpacked.notes.size.with_noun("note", "notes")
  motifs = unpacked.cover.motifs.size.with_noun("motif", "motifs")
  leftovers = unpacked.cover.leftovers.size.with_commas()
  "{notes} in {unpacked.file_size.with_commas()} bytes ({plain_size} without motifs): "
    + "{motifs}, and {leftovers} left over\n"
}

// Lists each motif's notes, and where it enters.
pub fn motifs(found: Analysis) -> Text {
  var text = ""
  for motif in found.motifs { text.add("\n{describe(motif)}") }
  text
}

fn describe(motif: NamedMotif) -> Text {
  first = motif.entries[0]
  entries =
    motif.entries.map(entry => entrance(entry.notes[0], entry.shift.pitch - first.shift.pitch))

  "Motif {motif.name}: {first.notes.size.with_noun("note", "notes")}, "
    + "{entries.size.with_noun("entry", "entries")}\n"
    + wrapped("  notes  ", melody(first.notes), "")
    + wrapped("  enters ", entries, ",")
}

// Says where an entry begins, and how far it's transposed, as in `3:2 on G4 (+7)`.
pub fn entrance(first: score.Note, semitones: Int) -> Text {
  "{place_name(first.time)} on {shifted_pitch(first.pitch, semitones)}"
}

pub fn shifted_pitch(pitch: score.Pitch, semitones: Int) -> Text {
  name = pitch_name(pitch)
  if semitones == 0 { return name }
  if semitones > 0 { "{name} (+{semitones})" } else { "{name} ({semitones})" }
}

// Names the pitches, with those that start together joined by a slash.
fn melody(notes: [score.Note]) -> List<Text> {
  notes
    .chunks_by(note => note.time)
    .map(chord => chord.map(note => pitch_name(note.pitch)).join("/"))
}

// Puts the items after the label, on as many lines as they need.
fn wrapped(label: Str, items: [Text], separator: Str) -> Text {
  var text = "", line = copy label
  for i, item in items {
    word = if i + 1 < items.size { "{item}{separator}" } else { item }
    if i > 0 and line.size + 1 + word.size > page_width {
      text.add("{line}\n")
      line = " ".repeat(label.size)
    }

    line.add(" {word}")
  }

  "{text}{line}\n"
}
