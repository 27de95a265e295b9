// Finds where a theme enters in a score, in any form and with a few differences.

import ./placings { Form, Match, Placing, Theme }
import ./score { Note, Score }

// It has a match for each of the theme's notes.
pub data Entry { placing: Placing, matches: List<Match> }

// Returns the score's notes that it uses, kept or changed, in order.
pub fn Entry.notes(self) -> List<Note> { @matches.filter_map(found => found.note()) }

// Returns the entries with at most `allowed` differences, in order of their first notes.
pub fn entries(score: Score, theme: Theme, allowed: Size) -> List<Entry> {
  require 2 * allowed < theme.notes.size

  var found = List<Entry>(), taken = Set<Note>()
  for fit in fitting(score, theme, allowed) {
    entry = Entry { placing: fit.placing, matches: theme.compare(score, fit.placing) }
    used = entry.notes()
    if 2 * used.count(note => not taken.has(note)) > used.size {
      taken.extend(used)
      found.push(entry)
    }
  }

  found.sort_by(entry => {
    first = entry.notes()[0]
    (first.time, first.pitch)
  })

  found
}

// A placing, and how many notes it keeps of some part of the theme.
data Candidate { placing: Placing, kept: Int }

// Returns the placings with at most `allowed` differences, in the order that they're taken.
fn fitting(score: Score, theme: Theme, allowed: Size) -> List<Candidate> {
  require 2 * allowed < theme.notes.size

  var fits = theme.forms().flat_map(form => mostly_kept(score, theme, form, theme.notes))
  fits.retain(fit => theme.notes.size - fit.kept <= allowed)
  fits.sort_by(fit => (-fit.kept, Int(fit.placing.form), fit.placing.time, fit.placing.pitch))
  fits
}

// Returns each placing that keeps more than half of this part of the theme, once. Such a placing
// keeps more than half of the front or of the back, and no part has more than two for each note of
// the score, so few are ever tried.
fn mostly_kept(score: Score, theme: Theme, form: Form, part: [Note]) -> List<Candidate> {
  require not part.is_empty()

  if part.size == 1 {
    return score.map(target => Candidate { placing: theme.pinned(form, part[0], target), kept: 1 })
  }

  (front, back) = (part[..part.size / 2], part[part.size / 2..])
  var found = List<Candidate>()
  for candidate in mostly_kept(score, theme, form, front) {
    kept = candidate.kept + theme.count_kept(score, candidate.placing, back)
    if 2 * kept > part.size { found.push(Candidate { ..candidate, kept }) }
  }

  for candidate in mostly_kept(score, theme, form, back) {
    in_front = theme.count_kept(score, candidate.placing, front)
    if 2 * in_front > front.size { continue }  // The first loop has tried it.
    kept = candidate.kept + in_front
    if 2 * kept > part.size { found.push(Candidate { ..candidate, kept }) }
  }

  found
}
