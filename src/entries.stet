// Works out which of a phrase's occurrences would be its entries, if it became the next motif. An
// occurrence only counts as an entry if more than half of its notes are new.

must not panic

part proofs/entries

import ./coverage { Coverage }
import ./keys { Key, Offset, is_note, is_phrase, max_score_notes, occurs }
import ./recurrences { Places, most_places }
import ./worth { Grade, Worth }

// A place where the phrase occurs, and how many uncovered notes it lands on there.
data Sighting { anchor: Key, uncovered: u32 }

// The results for the last phrase that was surveyed. Its lists are kept to be used again.
pub type Tally {
  pub readonly starts: List<u32> = [],     // The position at which each entry starts.
  pub readonly new_notes: List<u32> = [],  // The positions that the entries would cover.
  is_taken: List<Bool>,                    // Whether each position is in `new_notes`.
  offsets: List<Offset> = [],              // From the anchor to each of the phrase's notes.
  sightings: List<Sighting> = [],
  by_uncovered: List<u32> = [],  // How many sightings have each number of uncovered notes.
  landed: List<u32> = [],
  pub readonly phrase: ProofOnly<List<u32>> = proof_only([]),
}
  claim every position in @new_notes { position < @is_taken.size }
  claim every position: u32 {
    if position < @is_taken.size and @is_taken[position] { @new_notes.has(position) }
  }

pub fn Tally.new(note_count: Size) -> Tally {
  claim result.note_count() == note_count

  Tally { is_taken: List.filled(note_count, false) }
}

// Returns a grade that the phrase can't exceed, now or when more notes are covered. Its worth
// itself may rise, by losing a poor entry. So this takes just its best occurrences, as if none
// overlapped.
pub simd fn Tally.survey(
  edit self,
  coverage: Coverage,
  phrase: [u32],
  edit places: Places,
) -> Grade {
  proved require @note_count() == coverage.notes.size, places.are_for(coverage.notes, phrase)
  claim @phrase == phrase and @is_surveyed(coverage) and @has_seen_its_phrase(coverage)

  notes = coverage.notes
  @offsets.clear()
  for i, position in phrase {
    invariant @offsets.size == i and every j in 0..i {
      @offsets[j] == notes[phrase[j]] - notes[phrase[places.anchor]]
    }

    @offsets.push(notes[position] - notes[phrase[places.anchor]])
  }

  spec home = phrase[places.anchor]
  prove places.has(home)
  @sightings.clear()
  places.list(edit @landed)
  for i, place in @landed {
    invariant @sightings.size == i and every j in 0..i {
      @sightings[j] == Sighting { anchor: notes[@landed[j]], uncovered: 0 }
    }

    @sightings.push(Sighting { anchor: notes[place], uncovered: 0 })
  }

  prove has_anchor(@sightings, notes[home]) and lands(notes, @offsets, notes[home])
  prove if coverage.is_new_phrase(phrase) {
    uncovered_from(coverage, @offsets, notes[home]) == @offsets.size
  }

  keep_occurrences(edit @sightings, coverage, @offsets)
  @phrase = proof_only(phrase)
  best_grade(@sightings, phrase.size, edit @by_uncovered)
}

// Drops the false places, and counts the uncovered notes at the others.
inline fn keep_occurrences(edit sightings: List<Sighting>, coverage: Coverage, offsets: [Offset]) {
  proved require offsets.size <= max_score_notes, every at in sightings { at.uncovered == 0 }
  claim sightings.size <= old sightings.size
    and every at in sightings { at.is_true(coverage, offsets) }
  claim every key: Key {
    if has_anchor(old sightings, key) and lands(coverage.notes, offsets, key) {
      has_anchor(sightings, key)
    }
  }

  // A false place is usually wrong at an end, which was too far from the anchor to have a row.
  for i in 0..offsets.size {
    invariant every at in sightings { at.uncovered <= i and at.is_true(coverage, ends(offsets, i)) }

    offset = offsets[if i % 2 == 0 { i / 2 } else { offsets.size - 1 - i / 2 }]
    proof one_more_end(coverage, offsets, i, offset)
    sightings.truncate(keep_landing(edit sightings, coverage, offset))
  }
}

// Moves to the front the sightings from which the offset lands on a note, and returns how many
// there are. It counts that note too, if it's uncovered.
simd fn keep_landing(edit sightings: [Sighting], coverage: Coverage, offset: Offset) -> Size {
  proved require every at in sightings { at.uncovered < max_score_notes }
  claim result <= sightings.size
  claim every at in sightings[..result] {
    any was in old sightings { at.follows(was, coverage, offset) }
  }

  claim every was in old sightings {
    if is_note(coverage.notes, was.anchor + offset) { has_anchor(sightings[..result], was.anchor) }
  }

  var size = 0
  for i in 0..sightings.size {
    invariant 0 <= size <= i and every j in i..sightings.size { sightings[j] == (old sightings)[j] }

    at = copy sightings[i]
    (is_there, is_uncovered) = coverage.ones_for(at.anchor + offset)
    sightings[size] = Sighting { ..at, uncovered: at.uncovered + u32(is_uncovered) }
    size += is_there
  }

  size
}

inline fn best_grade(sightings: [Sighting], size: Size, edit by_uncovered: List<u32>) -> Grade {
  proved require size <= max_score_notes,
    sightings.size <= most_places,
    every at in sightings { at.uncovered <= size }

  by_uncovered.clear()
  by_uncovered.grow_to(size + 1, 0)
  for i, sighting in sightings {
    invariant by_uncovered.size == size + 1 and by_uncovered.sum() == i

    by_uncovered[sighting.uncovered] += 1
  }

  var best: Grade = 0, entries = 0, new_notes = 0
  for uncovered in reverse size / 2 + 1..size + 1 {
    invariant entries == by_uncovered[uncovered..].sum()
      and 0 <= new_notes <= entries * max_score_notes

    if by_uncovered[uncovered] == 0 { continue }
    entries += by_uncovered[uncovered]
    new_notes += uncovered * by_uncovered[uncovered]
    best = max(best, Worth.of(size, entries, new_notes).grade())
  }

  best
}

// Goes through the occurrences from the earliest on, and returns the phrase's worth.
pub simd fn Tally.choose_entries(edit self, coverage: Coverage) -> Worth {
  proved require @is_surveyed(coverage), @has_seen_its_phrase(coverage)
  claim result.is_possible() and @note_count() == old @note_count() and @phrase == old @phrase
  claim @has_true_entries(coverage)
  claim if coverage.is_new_phrase(@phrase) { @starts.size > 0 }

  for i, position in @new_notes {
    invariant @is_taken.size == coverage.notes.size
    invariant every at: u32 {
      if at < @is_taken.size and @is_taken[at] { @new_notes[i..].has(at) }
    }

    @is_taken[position] = false
  }

  @starts.clear()
  @new_notes.clear()
  @sightings.retain(at => 2 * Int(at.uncovered) > @offsets.size)
  @sightings.sort_by_int(at => at.anchor)
  spec count = @sightings.size
  for i in 0..@sightings.size {
    invariant @is_surveyed(coverage) and @has_true_entries(coverage) and @phrase == old @phrase
    invariant @sightings.size == count and (i == 0 or @starts.size > 0)
    invariant every at in @sightings { 2 * at.uncovered > @offsets.size }

    @try_entry(coverage, copy @sightings[i])
  }

  Worth.of(@offsets.size, @starts.size, @new_notes.size)
}

inline fn Tally.try_entry(edit self, coverage: Coverage, at: Sighting) {
  proved require @is_surveyed(coverage), @has_true_entries(coverage), at.is_true(coverage, @offsets)
  claim @is_surveyed(coverage) and @has_true_entries(coverage)
  claim if 2 * at.uncovered > @offsets.size { @starts.size > 0 }

  look_up(coverage, @offsets, at, edit @landed)
  new_count = at.uncovered - @landed.count(position => @is_taken[position])
  prove if @starts.is_empty() {
    every position in @landed { not @is_taken[position] }
  }

  if 2 * new_count <= @offsets.size { return }

  @starts.push(@landed[0])
  take_notes(coverage, @landed, edit @is_taken, edit @new_notes)
}

inline fn look_up(coverage: Coverage, offsets: [Offset], at: Sighting, edit landed: List<u32>) {
  proved require at.is_true(coverage, offsets)
  claim landed.size == offsets.size
  claim every i, position in landed {
    position < coverage.notes.size and coverage.notes[position] == at.anchor + offsets[i]
  }

  claim uncovered_among(coverage, landed) == at.uncovered

  landed.clear()
  for i, offset in offsets {
    invariant landed.size == i

    invariant uncovered_among(coverage, landed) == uncovered_from(coverage, offsets[..i], at.anchor)

    landed.push(coverage.position_of(at.anchor + offset) else never)
  }
}

inline fn take_notes(
  coverage: Coverage,
  landed: [u32],
  edit is_taken: [Bool],
  edit new_notes: List<u32>,
) {
  proved require is_phrase(landed, coverage.notes.size), are_taken(coverage, is_taken, new_notes)
  claim are_taken(coverage, is_taken, new_notes)
  claim new_notes.size - old new_notes.size
    >= uncovered_among(coverage, landed) - landed.count(position => (old is_taken)[position])

  for i, position in landed {
    invariant every later in landed[i..] { is_taken[later] == (old is_taken)[later] }
    invariant new_notes.size - old new_notes.size
      >= uncovered_among(coverage, landed[..i]) - landed[..i].count(done => (old is_taken)[done])

    if not coverage.is_covered[position] and not replace(edit is_taken[position], true) {
      new_notes.push(position)
    }
  }
}

// ## Terms for the search's claims

pub spec fn Tally.note_count(self) -> Int { @is_taken.size }

// Each entry is in the score, and together they cover enough new notes to limit the motif's size.
pub spec fn Tally.has_true_entries(self, coverage: Coverage) -> Bool {
  are_taken(coverage, @is_taken, @new_notes)
    and (every start in @starts { occurs(coverage.notes, @phrase, start) })
    and @starts.size <= @new_notes.size
    and @phrase.size * @starts.size <= 2 * @new_notes.size
    and if @starts.is_empty() { @new_notes.is_empty() } else { @phrase.size < 2 * @new_notes.size }
}
