// The analysis in pictures: a timeline of the entries, and a piano roll of every note.

import ./analysis { Analysis }
import ./score { Note, bar, pitch_name }

// Each span is the notes of one entry, in order.
pub data TimelineRow { label: Text, spans: List<List<Note>> }

const label_width = 11
const timeline_columns = 76
const columns_per_bar_number = 8

pub fn timeline_rows(found: Analysis) -> List<TimelineRow> {
  var rows = found.motifs.map(motif => TimelineRow {
    label: "motif {motif.name}",
    spans: motif.entries.map(entry => entry.notes),
  })

  rows.push(TimelineRow { label: "left over", spans: found.leftovers.map(note => [note]) })
  rows
}

// Draws each span as `[===`, from its first note to its last, or as a dot if it's a single note.
pub fn timeline(rows: [TimelineRow]) -> Text {
  times = rows.flat_map(row => row.spans.flat_map(span => span.map(note => note.time)))
  start = (times.min() else return "") / bar * bar
  length = (times.max() else panic("there's a first time")) + 1 - start

  // Doubling from 2 keeps the numbered columns on bar lines.
  var column_time = 2
  while length > column_time * timeline_columns { column_time *= 2 }
  columns = length.ceil_div(column_time)

  var text = ruler(start, columns, column_time, columns_per_bar_number)
  for row in rows {
    var cells = List.filled(columns, u8(' '))
    for span in row.spans {
      first = (span[0].time - start) / column_time
      last = (span[span.size - 1].time - start) / column_time
      for column in first + 1..=last {
        if cells[column] != '[' { cells[column] = '=' }
      }

      cells[first] = if span.size == 1 { '.' } else { '[' }
    }

    text.add(line(row.label, cells))
  }

  text
}

const roll_columns = 4 * bar

// Draws four bars at a time, with a column for each sixteenth and a row for each pitch. A note is
// the letter of its motif, `+` if it's in several, `#` if its motif comes after Z, and `.` if it's
// left over. Bars and pitches with no notes are skipped.
pub fn piano_roll(found: Analysis) -> Text {
  marks = marks_of(found)
  notes = marks.keys().sorted_by(note => (note.time / roll_columns, -note.pitch))
  var text = ""
  for system in notes.chunks_by(note => note.time / roll_columns) {
    text.add("\n{ruler(system[0].time / roll_columns * roll_columns, roll_columns, 1, bar)}")
    for row in system.chunks_by(note => note.pitch) {
      var cells = List.filled(roll_columns, u8(' '))
      for note in row { cells[note.time % roll_columns] = marks[note] }
      text.add(line(pitch_name(row[0].pitch), cells))
    }
  }

  text
}

fn marks_of(found: Analysis) -> Map<Note, u8> {
  claim every note: Note { result.has(note) == analysis.shows(found, note) }

  var marks = Map<Note, u8>()
  for note in found.leftovers { marks[note] = '.' }
  for i, motif in found.motifs {
    invariant every note: Note {
      marks.has(note)
        == (found.leftovers.has(note)
          or any done in found.motifs[..i] { analysis.has_note(done, note) })
    }

    letter = if motif.name.size == 1 { motif.name[0] } else { u8('#') }
    notes = Set.of(motif.entries.flat_map(entry => entry.notes))
    prove every note: Note { notes.has(note) == analysis.has_note(motif, note) }
    spec before = marks
    for note in notes {
      invariant every other: Note {
        marks.has(other) == (before.has(other) or (notes.has(other) and not _rest.has(other)))
      }

      marks[note] = if marks.has(note) { '+' } else { letter }
    }
  }

  marks
}

// Numbers the bar at every so many columns, or at fewer if the numbers wouldn't fit.
fn ruler(start: Int, columns: Int, column_time: Int, spacing: Int) -> Text {
  var numbers = ""
  for column in 0..columns by spacing {
    if column > 0 and numbers.size >= column { continue }
    numbers = "{numbers.pad_end(column)}{(start + column * column_time) / bar + 1}"
  }

  line("bar", numbers)
}

fn line(label: Str, cells: [u8]) -> Text {
  "{"{label.pad_end(label_width)}{cells.utf8_lossy()}".trim_end()}\n"
}
