// Finds where a theme enters in a score, in any form and with a few differences.

part proofs/finder

import ./placings { Form, Match, Placing, Theme, can_take, is_right, kept_of, pitch_in, time_in }
import ./score { Note, Score }

// A place where a theme enters, with a match for each of its notes.
pub data ThemeEntry { placing: Placing, matches: List<Match> }

// Returns the score's notes that it uses, kept or changed, in order.
pub fn ThemeEntry.notes(self) -> List<Note> {
  claim result == notes_in(@matches)

  @matches.filter_map(found => found.note())
}

fn ThemeEntry.is_varied(self) -> Bool { @matches.any(found => found is not :kept(_)) }

// Returns the entries with at most `allowed` differences, in order of their first notes.
pub fn entries(score: Score, theme: Theme, allowed: Size) -> List<ThemeEntry> {
  require 2 * allowed < theme.notes.size
  claim every entry in result { is_really_there(entry, score, theme, allowed) }

  // Of any placing that fits, at least half of the notes that it uses are in these entries.
  claim every placing: Placing {
    if fits(placing, score, theme, allowed) {
      is_half_listed(notes_in(theme.compare(score, placing)), result)
    }
  }

  var found = List<ThemeEntry>(), taken = Set<Note>()
  candidates = fitting(score, theme, allowed)
  for i, fit in candidates {
    invariant every entry in found { is_really_there(entry, score, theme, allowed) }
    invariant every note: Note { taken.has(note) == is_listed(note, found) }
    invariant every j in 0..i {
      is_half_listed(notes_in(theme.compare(score, candidates[j].placing)), found)
    }

    entry = ThemeEntry { placing: fit.placing, matches: theme.compare(score, fit.placing) }
    used = entry.notes()
    prove used.count(note => not taken.has(note)) + used.count(note => is_listed(note, found))
      == used.size
    if 2 * used.count(note => not taken.has(note)) > used.size {
      spec earlier = found
      taken.extend(used)
      found.push(entry)
      proof listing_more(earlier, found)
      prove used.count(note => is_listed(note, found)) == used.size
    }
  }

  spec as_taken = found
  found.sort_by(entry => {
    first = entry.notes()[0]
    (first.time, first.pitch)
  })

  proof listing_more(as_taken, found)
  found
}

// Returns the notes at any one place where the score has the plain theme with no differences.
pub fn exact_occurrence(score: Score, theme: Theme) -> Score? {
  claim (result is not none) == occurs_exactly(score, theme)
  claim if result is some(notes) {
    not notes.is_empty() and score.has_all(notes) and is_plain_copy(notes, theme)
  }

  for start in score {
    placing = Placing { form: :plain, time: start.time, pitch: start.pitch }
    if theme.count_kept(score, placing, theme.notes) == theme.notes.size {
      entry = ThemeEntry { placing, matches: theme.compare(score, placing) }
      notes = Set.of(entry.notes())
      proof all_kept(notes, entry, score, theme)
      return notes
    }
  }

  none
}

// Counts the plain entries that `find` lists by default, but that a motif of the theme can't have,
// since they're varied.
pub fn count_left_out(score: Score, theme: Theme) -> Int {
  listed = entries(score, theme, theme.default_differences())
  listed.count(entry => entry.placing.form is :plain and entry.is_varied())
}

// A placing, and how many notes it keeps of some part of the theme.
data Candidate { placing: Placing, kept: Int }

// Returns the placings with at most `allowed` differences, in the order that they're taken.
fn fitting(score: Score, theme: Theme, allowed: Size) -> List<Candidate> {
  require 2 * allowed < theme.notes.size
  claim every placing: Placing {
    is_among(placing, result) == fits(placing, score, theme, allowed)
  }

  var found = List<Candidate>()
  forms = theme.forms()
  for i, form in forms {
    invariant every candidate in found { fits(candidate.placing, score, theme, allowed) }
    invariant every placing: Placing {
      if forms[..i].has(placing.form) and fits(placing, score, theme, allowed) {
        is_among(placing, found)
      }
    }

    candidates = mostly_kept(score, theme, form, theme.notes)
    found.append(candidates.filter(fit => theme.notes.size - fit.kept <= allowed))
  }

  found.sort_by(fit => (-fit.kept, Int(fit.placing.form), fit.placing.time, fit.placing.pitch))
  found
}

// Returns each placing that keeps more than half of this part of the theme, once. Such a placing
// keeps more than half of the front or of the back, and no part has more than two for each note of
// the score, so few are ever tried.
fn mostly_kept(score: Score, theme: Theme, form: Form, part: [Note]) -> List<Candidate> {
  require not part.is_empty()
  claim every candidate in result {
    candidate.placing.form == form
      and candidate.kept == kept_of(score, theme, candidate.placing, part)
  }

  claim every placing: Placing {
    if placing.form == form and 2 * kept_of(score, theme, placing, part) > part.size {
      is_among(placing, result)
    }
  }

  if part.size == 1 {
    return score.map(target => Candidate { placing: theme.pinned(form, part[0], target), kept: 1 })
  }

  (front, back) = (part[..part.size / 2], part[part.size / 2..])
  var found = List<Candidate>()
  prove every placing: Placing {
    kept_of(score, theme, placing, part)
      == kept_of(score, theme, placing, front) + kept_of(score, theme, placing, back)
  }

  from_front = mostly_kept(score, theme, form, front)
  for i, candidate in from_front {
    invariant every j in 0..i {
      if 2 * kept_of(score, theme, from_front[j].placing, part) > part.size {
        is_among(from_front[j].placing, found)
      }
    }

    kept = candidate.kept + theme.count_kept(score, candidate.placing, back)
    if 2 * kept > part.size { found.push(Candidate { ..candidate, kept }) }
  }

  from_back = mostly_kept(score, theme, form, back)
  for i, candidate in from_back {
    invariant every placing: Placing {
      if placing.form == form
          and 2 * kept_of(score, theme, placing, part) > part.size
          and 2 * kept_of(score, theme, placing, front) > front.size {
        is_among(placing, found)
      }
    }

    invariant every j in 0..i {
      if 2 * kept_of(score, theme, from_back[j].placing, part) > part.size {
        is_among(from_back[j].placing, found)
      }
    }

    in_front = theme.count_kept(score, candidate.placing, front)
    if 2 * in_front > front.size { continue }  // The first loop has tried it.
    kept = candidate.kept + in_front
    if 2 * kept > part.size { found.push(Candidate { ..candidate, kept }) }
  }

  found
}

// ## What the entries mean

spec fn fits(placing: Placing, score: Score, theme: Theme, allowed: Int) -> Bool {
  can_take(theme, placing.form)
    and theme.notes.size - kept_of(score, theme, placing, theme.notes) <= allowed
}

pub spec fn occurs_exactly(score: Score, theme: Theme) -> Bool {
  any placing: Placing { placing.form == :plain and fits(placing, score, theme, 0) }
}

// These are the theme's notes and no others, at some time and pitch.
pub spec fn is_plain_copy(notes: Score, theme: Theme) -> Bool {
  any placing: Placing { placing.form == :plain and are_placed(notes, theme, placing) }
}

spec fn are_placed(notes: Score, theme: Theme, placing: Placing) -> Bool {
  every to: Note {
    notes.has(to) == any note in theme.notes {
      to.time == time_in(theme, placing, note) and to.pitch == pitch_in(theme, placing, note)
    }
  }
}

// The score has the theme in the entry's form, with just the entry's differences, and few enough.
spec fn is_really_there(entry: ThemeEntry, score: Score, theme: Theme, allowed: Int) -> Bool {
  can_take(theme, entry.placing.form)
    and entry.matches.size == theme.notes.size
    and entry.matches.size - entry.matches.count(found => found is :kept(_)) <= allowed
    and every i, note in theme.notes {
      is_right(
        entry.matches[i],
        score,
        time_in(theme, entry.placing, note),
        pitch_in(theme, entry.placing, note),
      )
    }
}

spec fn notes_in(matches: [Match]) -> [Note] { matches.filter_map(note_in) }

spec fn note_in(found: Match) -> Note? {
  match found {
    :kept(note) => note
    :changed(note, _) => note
    :missing => none
  }
}

spec fn is_listed(note: Note, listed: [ThemeEntry]) -> Bool {
  any entry in listed { notes_in(entry.matches).has(note) }
}

spec fn is_half_listed(notes: [Note], listed: [ThemeEntry]) -> Bool {
  2 * notes.count(note => is_listed(note, listed)) >= notes.size
}

spec fn is_among(placing: Placing, candidates: [Candidate]) -> Bool {
  any candidate in candidates { candidate.placing == placing }
}
