// A slow, plain version of `find`, written from its ticket. Of the real one's code, it shares only
// the names of pitches and the drawing of a timeline, which are `show`'s.

import random
import ./charts
import ./score { Note, Score, pitch_name }

const form_names: List<Text> = [
  "plain", "inverted", "augmented", "inv. aug.", "diminished", "inv. dim.",
]

// A placing that fits. For each note of the theme, `found` has what the score plays, if anything.
pub data Fit {
  differences: Int,
  form: Int,
  time: Int,
  pitch: Int,
  wanted_pitches: List<Int>,
  found: List<Note?>,
}

// Returns each note's time and pitch from note 1, or none if the form is skipped.
fn shape_of(theme: [Note], form: Int) -> List<(Int, Int)>? {
  var shape = List<(Int, Int)>()
  for note in theme {
    var time = note.time - theme[0].time, pitch = note.pitch - theme[0].pitch
    if form is 1 | 3 | 5 { pitch = -pitch }
    if form is 2 | 3 { time *= 2 }
    if form is 4 | 5 {
      if time % 2 == 1 { return none }
      time /= 2
    }

    shape.push((time, pitch))
  }

  shape
}

// Tries each placing that has any note on one of the score's.
pub fn all_fits(notes: Score, theme: [Note], allowed: Int) -> List<Fit> {
  chords = notes.keys().group_by(note => Int(note.time))
  var fits = List<Fit>()
  for form in 0..6 {
    shape = shape_of(theme, form) else continue
    starts = notes.keys().flat_map(note => shape.map(((t, p)) => (note.time - t, note.pitch - p)))
    for (time, pitch) in Set.of(starts) {
      wanted_pitches = shape.map(((_, p)) => pitch + p)
      found = shape.map(((t, p)) => nearest(try chords.get(time + t), pitch + p))
      var differences = 0
      for i, note in found { differences += Int(note?.pitch != wanted_pitches[i]) }
      if differences <= allowed {
        fits.push(Fit { differences, form, time, pitch, wanted_pitches, found })
      }
    }
  }

  fits.sorted_by(fit => (fit.differences, fit.form, fit.time, fit.pitch))
}

fn nearest(chord: [Note], pitch: Int) -> Note? {
  near = chord.filter(note => (note.pitch - pitch).abs() <= 2)
  near.min_by(note => ((note.pitch - pitch).abs(), note.pitch))
}

pub fn Fit.used(self) -> List<Note> { @found.filter_map(note => note) }

pub fn all_entries(notes: Score, theme: [Note], allowed: Int) -> List<Fit> {
  var entries = List<Fit>()
  for fit in all_fits(notes, theme, allowed) {
    fresh = fit.used().count(note => not entries.any(entry => entry.found.has(note)))
    if fresh > fit.used().size - fresh { entries.push(fit) }
  }

  entries.sorted_by(entry => (entry.used()[0].time, entry.used()[0].pitch))
}

pub fn printout(notes: Score, theme: [Note], allowed: Int) -> Text {
  entries = all_entries(notes, theme, allowed)
  noun = if entries.size == 1 { "entry" } else { "entries" }
  var text = "Theme: {theme.size} notes, {entries.size.with_commas()} {noun}\n"
  for entry in entries {
    first = entry.used()[0]
    text.add("  {first.time / 16 + 1}:{first.time / 4 % 4 + 1}")
    if first.time % 4 > 0 { text.add("+{first.time % 4}") }
    text.add(" on {pitch_name(first.pitch)}")
    if entry.pitch != theme[0].pitch { text.add(" ({signed(entry.pitch - theme[0].pitch)})") }
    text.add(", {form_names[entry.form]}\n")
    for i, wanted in entry.wanted_pitches {
      if entry.found[i] is none { text.add("    note {i + 1} is missing\n") }
      if entry.found[i] is some(note) and note.pitch != wanted {
        text.add("    note {i + 1} is {pitch_name(note.pitch)} ({signed(note.pitch - wanted)})\n")
      }
    }
  }

  if entries.is_empty() { return text }
  var rows = form_names.map(label => charts.TimelineRow { label, spans: [] })
  for entry in entries { rows[entry.form].spans.push(entry.used()) }
  "{text}\n{charts.timeline(rows.filter(row => row.spans.size > 0))}"
}

fn signed(number: Int) -> Text { "{if number < 0 { "-" } else { "+" }}{number.abs()}" }

// ## Puzzles to try

pub data Puzzle { notes: Score, theme: List<Note>, allowed: Int }

// A theme's forms, with some notes bent or lost, overlap each other and some noise. They're in a
// corner of the ranges of times and pitches, and may reach outside it.
pub fn puzzle(seed: Int) -> Puzzle {
  var rng = random.new(seed), theme = List<Note>(), time = rng.below(4)
  (size, step, width) = (3 + rng.below(9), 1 + rng.below(2), 1 + rng.below(9))
  for _ in 0..size {
    theme.push(Note { time, pitch: 60 + rng.below(width) })
    time += step * (1 + rng.below(2))
  }

  var points = List.filled_by(1 + rng.below(25), _ => (rng.below(40), rng.below(8)))
  for _ in 0..rng.below(6) {
    shape = shape_of(theme, rng.below(6)) else continue
    (start, pitch) = (rng.below(34) - 4, rng.below(12) - 2)
    for (t, p) in shape {
      bend = if rng.below(5) == 0 { rng.below(7) - 3 } else { 0 }
      points.push((start + t, pitch + p + bend))
    }
  }

  (is_late, is_high) = (rng.below(2) == 0, rng.below(2) == 0)
  notes = points.filter_map(((t, p)) => Note {
    time: try score.Time.of(if is_late { score.max_time - 39 + t } else { t }),
    pitch: try score.Pitch.of(if is_high { 120 + p } else { p }),
  })

  Puzzle { notes: Set.of(notes), theme, allowed: rng.below((size + 1) / 2) }
}
