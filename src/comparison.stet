// Sets the generator's own plan beside the motifs that the search found without seeing it.

import ./analysis { Analysis }
import ./charts { TimelineRow }
import ./composer { Fugue, Material }
import ./score { Note, Score }

// A motif that has less than this share of some material isn't named beside it.
const least_percent = 10

pub fn describe(fugue: Fugue, found: Analysis) -> Text {
  rows = Material.all.map(material => TimelineRow {
    label: material.title,
    spans: spans_of(fugue, material),
  })

  var text = "The generator's own plan:\n{charts.timeline(rows)}\nWhere its notes went:\n"
  for row in rows {
    notes = Set.of(row.spans.flat_map(span => span))
    text.add("  {row.label.pad_end(10)} {shares(notes, found)}\n")
  }

  text
}

fn spans_of(fugue: Fugue, material: Material) -> List<List<Note>> {
  fugue.plan.filter(statement => statement.material == material).map(statement => statement.notes)
}

// Says how much of these notes each motif plays. It rounds down, so 100% means every note.
fn shares(notes: Score, found: Analysis) -> Text {
  var parts = found.motifs.map(motif => {
    ("in {motif.name}", percent_in(notes, motif.entries.flat_map(entry => entry.notes)))
  })

  parts.push(("left over", percent_in(notes, found.leftovers)))
  parts.retain(((_, percent)) => percent >= least_percent)
  if parts.is_empty() { return "spread over many motifs" }
  parts.sort_by(((_, percent)) => -percent)
  parts.map(((place, percent)) => "{percent}% {place}").join(", ")
}

fn percent_in(notes: Score, part: [Note]) -> Int {
  100 * Set.of(part).count(note => notes.has(note)) / notes.size
}
