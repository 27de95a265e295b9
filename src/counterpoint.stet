// Invents short lines of melody that fit a series of chords, and each other.
//
// A line is written a beat at a time. Many random figures are drawn for the beat, and the one that
// breaks the fewest rules is kept. Intervals are judged apart from their octave, and a fourth
// counts as a fifth, so that any of the lines can be put above any other.

import random
import ./score { beat }

pub type Mode = major | minor

// A degree counts steps of the scale up from the tonic, which is 0.
pub data Tone { time: Int, degree: Int }
pub type Line = List<Tone>

const lowest_degree = -3
const highest_degree = 7
const drafts_per_beat = 40

// Each rhythm gives the sixteenths of a beat on which a note starts.
const calm_rhythms: List<List<Int>> = [[0], [0], [0, 2]]
const lively_rhythms: List<List<Int>> = [[0, 2], [0, 2], [0, 2, 3], [0, 1, 2], [0, 3], [0, 1, 2, 3]]

// Returns how far a degree is above the tonic. The minor scale is the harmonic one.
pub fn Mode.semitones(self, degree: Int) -> Int {
  scale = match self {
    :major => [0, 2, 4, 5, 7, 9, 11]
    :minor => [0, 2, 3, 5, 7, 8, 11]
  }

  12 * degree.floor_div(7) + scale[degree.floor_mod(7)]
}

// Returns `count` lines that go together. `roots` has the degree of each beat's chord, and the
// first line opens on the first of them.
pub fn invent(edit rng: random.Rng, mode: Mode, roots: [Int], count: Int) -> List<Line> {
  var lines = List<Line>()
  for _ in 0..count { lines.push(invent_line(edit rng, mode, roots, lines)) }
  lines
}

fn invent_line(edit rng: random.Rng, mode: Mode, roots: [Int], others: [Line]) -> Line {
  var line: Line = []
  for number in 0..roots.size {
    rhythm = choose_rhythm(edit rng, number, others)
    var drafts = List<Line>()
    for _ in 0..drafts_per_beat {
      is_opening = number == 0 and others.is_empty()
      first = if is_opening { roots[0] } else { draw_chord_tone(edit rng, roots[number]) }
      drafts.push(line + draw_figure(edit rng, number * beat, rhythm, first))
    }

    end = (number + 1) * beat
    best = drafts.find_min_by(draft => {
      melodic_faults(mode, draft, roots) + others.sum(other => clashes(mode, draft, other, end))
    }) else panic("there's always a draft")

    line = drafts[best]
  }

  line
}

// A line tends to move while the others hold, and to hold while they move.
fn choose_rhythm(edit rng: random.Rng, number: Int, others: [Line]) -> List<Int> {
  is_busy = others.any(other => other.count(tone => tone.time / beat == number) > 2)
  is_calm = is_busy or rng.below(4) == 0
  rng.choice(if is_calm { calm_rhythms } else { lively_rhythms }) else panic("neither is empty")
}

fn draw_chord_tone(edit rng: random.Rng, root: Int) -> Int {
  loop {
    degree = rng.between(lowest_degree, highest_degree)
    if is_in_chord(degree, root) { return degree }
  }
}

fn draw_figure(edit rng: random.Rng, start: Int, rhythm: [Int], first: Int) -> Line {
  moves = [-2, -1, -1, 1, 1, 2]
  var figure: Line = [], degree = first
  for offset in rhythm {
    if offset > 0 { degree += moves[rng.below(moves.size)] }
    figure.push(Tone { time: start + offset, degree })
  }

  figure
}

fn is_in_chord(degree: Int, root: Int) -> Bool { (degree - root).floor_mod(7) is 0 | 2 | 4 }

// Weighs what makes a line dull or hard to sing.
fn melodic_faults(mode: Mode, line: [Tone], roots: [Int]) -> Int {
  var faults = 0
  for i in 1..line.size {
    (from, to) = (line[i - 1], line[i])
    steps = (to.degree - from.degree).abs()
    semitones = (mode.semitones(to.degree) - mode.semitones(from.degree)).abs()
    if steps == 0 { faults += 4 }
    if steps > 2 { faults += steps - 2 }
    if semitones == 6 or (steps == 1 and semitones == 3) { faults += 6 }  // It's augmented.
    if steps > 1 and not is_in_chord(from.degree, roots[from.time / beat]) { faults += 3 }
    if i >= 2 and to.degree == line[i - 2].degree { faults += 1 }
    if not (lowest_degree <= to.degree <= highest_degree) { faults += 5 }
  }

  faults
}

// Weighs how badly two lines go together before `end`, at the times when both start a note.
pub fn clashes(mode: Mode, line: [Tone], other: [Tone], end: Int) -> Int {
  var faults = 0, last_interval: Int? = none
  for tone in line {
    if tone.time >= end { break }
    against = other.first_where(each => each.time == tone.time) else continue
    interval = (mode.semitones(tone.degree) - mode.semitones(against.degree)).floor_mod(12)
    if interval is 1 | 2 | 6 | 10 | 11 { faults += 5 }
    if interval is 0 | 5 | 7 and last_interval == interval { faults += 12 }  // They're parallel.
    if interval == 0 { faults += 2 }
    last_interval = interval
  }

  faults
}
