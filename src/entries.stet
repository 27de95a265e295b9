// Works out which of a phrase's occurrences would be its entries, if it became the next motif.

import ./coverage { Coverage }
import ./keys { Offset }
import ./recurrences { Places }
import ./worth { Grade, Worth }

// The result for the last phrase that was counted. Its lists are kept to be used again.
pub type Tally {
  pub readonly starts: List<u32> = [],  // The position at which each entry starts.
  pub readonly new_notes: List<u32> = [],  // The positions that the entries would cover.
  is_taken: List<Bool>,  // Whether each position is in `new_notes`.
  by_uncovered: List<u32> = [],  // How many occurrences have each number of uncovered notes.
  offsets: List<Offset> = [],  // From the anchor to each of the phrase's notes.
  landed: List<u32> = [],
}

pub fn Tally.new(note_count: Size) -> Tally { Tally { is_taken: List.filled(note_count, false) } }

// Goes through the occurrences from the earliest on. One only counts as an entry if more than half
// of its notes are new.
pub simd fn Tally.count(edit self, coverage: Coverage, phrase: [u32], places: Places) {
  for position in @new_notes { @is_taken[position] = false }
  @starts.clear()
  @new_notes.clear()
  @by_uncovered.clear()
  @by_uncovered.grow_to(phrase.size + 1, 0)

  notes = coverage.notes
  anchor = notes[phrase[places.anchor]]
  @offsets.clear()
  for position in phrase { @offsets.push(notes[position] - anchor) }
  (to_first, to_last) = (@offsets[0], @offsets[phrase.size - 1])
  places.each(place => {
    // A false place is usually wrong at an end, which was too far from the anchor to have a row.
    if phrase.size > 5
        and not (coverage.has(notes[place] + to_first) & coverage.has(notes[place] + to_last)) {
      return
    }

    // Most occurrences are too well covered, which is quicker to find out than whether they're
    // real.
    uncovered = @offsets.sum(offset => coverage.one_if_uncovered(notes[place] + offset))
    if 2 * uncovered > phrase.size { @try_occurrence(coverage, notes[place], uncovered) }
  })
}

inline fn Tally.try_occurrence(edit self, coverage: Coverage, anchor: Int, uncovered: Int) {
  @landed.clear()
  for offset in @offsets {
    @landed.push(coverage.position_of(anchor + offset) else return)
  }

  @by_uncovered[uncovered] += 1
  if 2 * (uncovered - @landed.count(position => @is_taken[position])) <= @offsets.size { return }

  @starts.push(@landed[0])
  for position in @landed {
    if not coverage.is_covered[position] and not replace(edit @is_taken[position], true) {
      @new_notes.push(position)
    }
  }
}

pub fn Tally.worth(self) -> Worth { Worth.of(@offsets.size, @starts.size, @new_notes.size) }

// Returns a grade that the phrase can't exceed, now or when more notes are covered. Its worth
// itself may rise, by losing a poor entry. So this takes just its best occurrences, as if none
// overlapped.
pub fn Tally.lasting_grade(self) -> Grade {
  size = @offsets.size
  var best: Grade = 0, entries = 0, new_notes = 0
  for uncovered in reverse size / 2 + 1..=size {
    entries += @by_uncovered[uncovered]
    new_notes += uncovered * @by_uncovered[uncovered]
    best = max(best, Worth.of(size, entries, new_notes).grade())
  }

  best
}
