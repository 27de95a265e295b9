// A cover is a score written as motifs, each with its shifts, and the notes that are left over.
//
// The search only proposes motifs. This module decides whether they fit, and finds the leftovers,
// so a mistake in the search can't lose a note or add one.

import ./score { Note, Score, Shift }

// A motif sounds once for each of its shifts, and nowhere else. Each of those is an entry.
pub data Motif { notes: List<Note>, shifts: List<Shift> }
  where not notes.is_empty() and not shifts.is_empty()

pub data Cover { motifs: List<Motif>, leftovers: List<Note> }

// A shift takes a note of its motif outside the range of times or of pitches.
pub data OutOfRange {}

OutOfRange is Shown {
  fn text(self) -> Text {
    "a shift takes its motif out of the range of times or pitches"
  }
}

// Returns the cover of a score by these motifs, or none if any entry has a note that isn't in it.
pub fn Cover.of(score: Score, take motifs: List<Motif>) -> Cover? {
  claim (result is not none) == every motif in old motifs { fits(motif, score) }
  claim if result is some(cover) { cover.motifs == old motifs and stands_for(cover, score) }
  claim if result is some(cover) { cover.leftovers.size <= score.size }

  played = notes_played(motifs) catch _ { return none }
  if not score.has_all(played) { return none }
  leftovers = score.keys().filter(note => not played.has(note))
  Cover { motifs, leftovers: leftovers.sorted_by(note => (note.time, note.pitch)) }
}

// Returns the score that the cover stands for. A note that several entries share is in it once.
pub fn Cover.expand(self) -> Score fails OutOfRange {
  claim succeeds == every motif in @motifs { stays_in_range(motif) }
  claim if succeeds {
    every note: Note { result.has(note) == sounds(self, note) }
  }

  var score = notes_played(@motifs)
  score.extend(@leftovers)
  score
}

fn notes_played(motifs: [Motif]) -> Score fails OutOfRange {
  claim succeeds == every motif in motifs { stays_in_range(motif) }
  claim if succeeds {
    every note: Note {
      result.has(note) == any motif in motifs { plays(motif, note) }
    }
  }

  var played = Set<Note>()
  for motif in motifs { motif.play_into(edit played) }
  played
}

fn Motif.play_into(self, edit played: Score) fails OutOfRange {
  claim succeeds == stays_in_range(self)
  claim if succeeds {
    every note: Note {
      played.has(note) == ((old played).has(note) or plays(self, note))
    }
  }

  for shift in @shifts { played.extend(@entry(shift)) }
}

// Returns the motif's notes as they sound after one shift.
pub fn Motif.entry(self, shift: Shift) -> List<Note> fails OutOfRange {
  claim succeeds == every note in @notes { lands_in_range(note, shift) }
  claim if succeeds { result.size == @notes.size }
  claim if succeeds {
    every to: Note {
      result.has(to) == any note in @notes { lands_on(note, shift, to) }
    }
  }

  var entry = List<Note>()
  for note in @notes { entry.push(note.moved(shift) else fail OutOfRange {}) }
  entry
}

// ## What a cover means
// These are for the claims, and do their own arithmetic so that they share no mistake with the
// code.

// The cover has exactly the score's notes, and every shift lands its whole motif on some of them.
pub spec fn stands_for(cover: Cover, score: Score) -> Bool {
  (every motif in cover.motifs { fits(motif, score) })
    and (every note: Note { sounds(cover, note) == score.has(note) })
}

// Some shift takes the first motif to just these notes.
pub spec fn begins_with(motifs: [Motif], notes: Score) -> Bool {
  motifs.size > 0 and any shift: Shift { lands_on_just(motifs[0], shift, notes) }
}

pub spec fn lands_on_just(motif: Motif, shift: Shift, notes: Score) -> Bool {
  every to: Note {
    notes.has(to) == any note in motif.notes { lands_on(note, shift, to) }
  }
}

pub spec fn points_in(motif: Motif) -> Int { motif.notes.size + motif.shifts.size }

// A note that several entries share counts once for each.
pub spec fn notes_in_entries(motif: Motif) -> Int { motif.notes.size * motif.shifts.size }

pub spec fn fits(motif: Motif, score: Score) -> Bool {
  stays_in_range(motif)
    and (every note: Note {
      if plays(motif, note) { score.has(note) }
    })
}

pub spec fn sounds(cover: Cover, note: Note) -> Bool {
  cover.leftovers.has(note) or any motif in cover.motifs { plays(motif, note) }
}

pub spec fn plays(motif: Motif, to: Note) -> Bool {
  any shift in motif.shifts {
    any note in motif.notes { lands_on(note, shift, to) }
  }
}

pub spec fn stays_in_range(motif: Motif) -> Bool {
  every shift in motif.shifts {
    every note in motif.notes { lands_in_range(note, shift) }
  }
}

pub spec fn lands_on(note: Note, shift: Shift, to: Note) -> Bool {
  to.time == note.time + shift.time and to.pitch == note.pitch + shift.pitch
}

spec fn lands_in_range(note: Note, shift: Shift) -> Bool {
  0 <= note.time + shift.time <= 0xffff_ffff and 0 <= note.pitch + shift.pitch <= 127
}
