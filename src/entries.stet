// Works out which of a phrase's occurrences would be its entries, if it became the next motif. An
// occurrence only counts as an entry if more than half of its notes are new.

import ./coverage { Coverage }
import ./keys { Key, Offset }
import ./recurrences { Places }
import ./worth { Grade, Worth }

// A place where the phrase occurs, and how many uncovered notes it lands on there.
data Sighting { anchor: Key, uncovered: u32 }

// The results for the last phrase that was surveyed. Its lists are kept to be used again.
pub type Tally {
  pub readonly starts: List<u32> = [],     // The position at which each entry starts.
  pub readonly new_notes: List<u32> = [],  // The positions that the entries would cover.
  is_taken: List<Bool>,                    // Whether each position is in `new_notes`.
  offsets: List<Offset> = [],              // From the anchor to each of the phrase's notes.
  sightings: List<Sighting> = [],
  by_uncovered: List<u32> = [],  // How many sightings have each number of uncovered notes.
  landed: List<u32> = [],
}

pub fn Tally.new(note_count: Size) -> Tally { Tally { is_taken: List.filled(note_count, false) } }

// Returns a grade that the phrase can't exceed, now or when more notes are covered. Its worth
// itself may rise, by losing a poor entry. So this takes just its best occurrences, as if none
// overlapped.
pub simd fn Tally.survey(
  edit self,
  coverage: Coverage,
  phrase: [u32],
  edit places: Places,
) -> Grade {
  notes = coverage.notes
  @offsets.clear()
  for position in phrase {
    @offsets.push(notes[position] - notes[phrase[places.anchor]])
  }

  @sightings.clear()
  places.list(edit @landed)
  for place in @landed {
    @sightings.push(Sighting { anchor: notes[place], uncovered: 0 })
  }

  // A false place is usually wrong at an end, which was too far from the anchor to have a row.
  for i in 0..phrase.size {
    offset = @offsets[if i % 2 == 0 { i / 2 } else { phrase.size - 1 - i / 2 }]
    @sightings.truncate(keep_landing(edit @sightings, coverage, offset))
  }

  @by_uncovered.clear()
  @by_uncovered.grow_to(phrase.size + 1, 0)
  for sighting in @sightings { @by_uncovered[sighting.uncovered] += 1 }
  var best: Grade = 0, entries = 0, new_notes = 0
  for uncovered in reverse phrase.size / 2 + 1..=phrase.size {
    if @by_uncovered[uncovered] == 0 { continue }
    entries += @by_uncovered[uncovered]
    new_notes += uncovered * @by_uncovered[uncovered]
    best = max(best, Worth.of(phrase.size, entries, new_notes).grade())
  }

  best
}

// Moves to the front the sightings from which the offset lands on a note, and returns how many
// there are. It counts that note too, if it's uncovered.
simd fn keep_landing(edit sightings: [Sighting], coverage: Coverage, offset: Offset) -> Size {
  var size = 0
  for i in 0..sightings.size {
    at = copy sightings[i]
    (is_note, is_uncovered) = coverage.ones_for(at.anchor + offset)
    sightings[size] = Sighting { ..at, uncovered: at.uncovered + u32(is_uncovered) }
    size += is_note
  }

  size
}

// Goes through the occurrences from the earliest on, and returns the phrase's worth.
pub simd fn Tally.choose_entries(edit self, coverage: Coverage) -> Worth {
  for position in @new_notes { @is_taken[position] = false }
  @starts.clear()
  @new_notes.clear()
  @sightings.retain(at => 2 * Int(at.uncovered) > @offsets.size)
  @sightings.sort_by_int(at => at.anchor)
  for i in 0..@sightings.size { @try_entry(coverage, copy @sightings[i]) }
  Worth.of(@offsets.size, @starts.size, @new_notes.size)
}

inline fn Tally.try_entry(edit self, coverage: Coverage, at: Sighting) {
  @landed.clear()
  for offset in @offsets {
    @landed.push(coverage.position_of(at.anchor + offset) else panic("the survey found it"))
  }

  new_count = at.uncovered - @landed.count(position => @is_taken[position])
  if 2 * new_count <= @offsets.size { return }

  @starts.push(@landed[0])
  for position in @landed {
    if not coverage.is_covered[position] and not replace(edit @is_taken[position], true) {
      @new_notes.push(position)
    }
  }
}
