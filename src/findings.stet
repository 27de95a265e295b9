// What `find` prints: a theme's entries in words, and a timeline of their forms.

import ./charts { TimelineRow }
import ./finder { ThemeEntry }
import ./placings { Form, Theme }
import ./report { entrance, shifted_pitch }

pub fn describe(theme: Theme, entries: [ThemeEntry]) -> Text {
  var text = "Theme: {theme.notes.size} notes, {entries.size.with_noun("entry", "entries")}\n"
  for entry in entries { text.add(describe_entry(theme, entry)) }
  if not entries.is_empty() { text.add("\n{charts.timeline(timeline_rows(entries))}") }
  text
}

fn describe_entry(theme: Theme, entry: ThemeEntry) -> Text {
  transposition = entry.placing.pitch - theme.notes[0].pitch
  var text = "  {entrance(entry.notes()[0], transposition)}, {entry.placing.form.title}\n"
  for i, found in entry.matches {
    difference = match found {
      :kept(_) => continue
      :changed(note, semitones) => shifted_pitch(note.pitch, semitones)
      :missing => "missing"
    }

    text.add("    note {i + 1} is {difference}\n")
  }

  text
}

fn timeline_rows(entries: [ThemeEntry]) -> List<TimelineRow> {
  var rows = Form.all.map(form => TimelineRow { label: form.title, spans: [] })
  for entry in entries { rows[Int(entry.placing.form)].spans.push(entry.notes()) }
  rows.retain(row => not row.spans.is_empty())
  rows
}
