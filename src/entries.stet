// Works out which of a phrase's occurrences would be its entries, if it became the next motif.

import ./coverage { Coverage }
import ./recurrences { Finder }
import ./worth { Grade, Worth }

// The result for the last phrase that was counted. Its lists are kept to be used again.
pub type Tally {
  pub readonly starts: List<u32> = [],  // The position at which each entry starts.
  pub readonly new_notes: List<u32> = [],  // The positions that the entries would cover.
  is_taken: List<Bool>,  // Whether each position is in `new_notes`.
  by_uncovered: List<u32> = [],  // How many occurrences have each number of uncovered notes.
  places: List<u32> = [],
  landed: List<u32> = [],
}

pub fn Tally.new(note_count: Size) -> Tally { Tally { is_taken: List.filled(note_count, false) } }

// Goes through the occurrences from the earliest on. One only counts as an entry if more than half
// of its notes are new.
pub simd fn Tally.count(edit self, coverage: Coverage, finder: Finder, phrase: [u32]) {
  for position in @new_notes { @is_taken[position] = false }
  @starts.clear()
  @new_notes.clear()
  @by_uncovered.clear()
  @by_uncovered.grow_to(phrase.size + 1, 0)
  @landed.grow_to(phrase.size, 0)

  notes = coverage.notes
  anchor = notes[phrase[finder.find_places(phrase, edit @places)]]
  edit landed = @landed[..phrase.size]
  for place in @places {
    uncovered = land(coverage, phrase, notes[place] - anchor, edit landed) else continue
    @by_uncovered[uncovered] += 1
    if 2 * uncovered <= phrase.size { continue }
    if 2 * (uncovered - landed.count(position => @is_taken[position])) <= phrase.size { continue }

    @starts.push(landed[0])
    for position in landed {
      if not coverage.is_covered[position] and not replace(edit @is_taken[position], true) {
        @new_notes.push(position)
      }
    }
  }
}

// If the shift takes the whole phrase to notes, puts their positions in `landed`, and returns how
// many of them are uncovered.
inline fn land(coverage: Coverage, phrase: [u32], shift: Int, edit landed: [u32]) -> Int? {
  var uncovered = 0
  for i, position in phrase {
    landed[i] = try coverage.position_of(coverage.notes[position] + shift)
    uncovered += Int(not coverage.is_covered[landed[i]])
  }

  uncovered
}

fn Tally.phrase_size(self) -> Int { @by_uncovered.size - 1 }

pub fn Tally.worth(self) -> Worth { Worth.of(@phrase_size(), @starts.size, @new_notes.size) }

// Returns a grade that the phrase can't exceed, now or when more notes are covered. Its worth
// itself may rise, by losing a poor entry. So this takes just its best occurrences, as if none
// overlapped.
pub fn Tally.lasting_grade(self) -> Grade {
  size = @phrase_size()
  var best: Grade = 0, entries = 0, new_notes = 0
  for uncovered in reverse size / 2 + 1..=size {
    entries += @by_uncovered[uncovered]
    new_notes += uncovered * @by_uncovered[uncovered]
    best = max(best, Worth.of(size, entries, new_notes).grade())
  }

  best
}
