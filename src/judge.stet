// Tries phrases, and keeps the best of a round. Each phrase takes a series of tests, from the
// cheapest up, and is dropped at the first which shows that it's worth less than the leader.

import ./coverage { Coverage }
import ./entries { Tally }
import ./recurrences { Finder }
import ./worth { Grade, Worth, break_even, grade_for_new_notes, grade_for_size }

// Two notes are just an interval, which would recur everywhere and explain nothing.
pub const min_motif_size = 3

// A pattern is cut wherever its next note is more than this many positions on. Its phrases are then
// cut again at half that gap, and so on down to 1.
pub const widest_gap = 32

// A judge forgets the shapes that it has counted when they have this many notes in all.
const most_remembered_notes = 1 << 14

// The best phrase of a round so far. It's empty until one does better than break even.
pub data Leader { phrase: List<u32> = [], worth: Worth = break_even }

pub type Judge {
  pub readonly leader: Leader = Leader {},
  leading_grade: Grade = break_even.grade(),
  tally: Tally,

  // A real motif turns up once for each pair of its entries, but only has to be counted once.
  counted: Map<List<Int>, Worth> = Map(),
  remembered_notes: Int = 0,
  shape: List<Int> = [],  // The current phrase's offsets from its first note.
}

pub fn Judge.new(note_count: Size) -> Judge { Judge { tally: Tally.new(note_count) } }

pub fn Judge.try_pattern(edit self, coverage: Coverage, finder: Finder, pattern: [u32]) {
  @try_phrases(coverage, finder, pattern, widest_gap)
}

// Cuts the pattern at each gap that's wider than `gap`, and tries the phrases and their own
// phrases.
fn Judge.try_phrases(edit self, coverage: Coverage, finder: Finder, pattern: [u32], gap: Int) {
  var start = 0
  for end in 1..=pattern.size {
    if end < pattern.size and pattern[end] - pattern[end - 1] <= gap { continue }

    phrase = pattern[start..end]
    start = end

    // If it's too short to win, then so are its own phrases.
    if phrase.size < min_motif_size or grade_for_size(phrase.size) < @leading_grade { continue }

    was_tried = gap < widest_gap and phrase.size == pattern.size
    if not was_tried { @try_phrase(coverage, finder, phrase) }
    if gap > 1 { @try_phrases(coverage, finder, phrase, gap / 2) }
  }
}

fn Judge.try_phrase(edit self, coverage: Coverage, finder: Finder, phrase: [u32]) {
  most_new_notes = min(phrase.size * finder.most_occurrences(phrase), coverage.uncovered_count)
  if grade_for_new_notes(phrase.size, most_new_notes) < @leading_grade { return }

  found = @worth_of(coverage, finder, phrase)
  if found.beats(@leader.worth) {
    @leader = Leader { phrase: copy phrase, worth: found }
    @leading_grade = found.grade()
  }
}

fn Judge.worth_of(edit self, coverage: Coverage, finder: Finder, phrase: [u32]) -> Worth {
  @shape.clear()
  for position in phrase[1..] {
    @shape.push(coverage.notes[position] - coverage.notes[phrase[0]])
  }

  if @counted.get(@shape) is some(known) { return known }

  if @remembered_notes > most_remembered_notes {
    @counted.clear()
    @remembered_notes = 0
  }

  @tally.count(coverage, finder, phrase)
  found = @tally.worth(phrase.size)
  @counted[@shape] = found
  @remembered_notes += phrase.size
  found
}
