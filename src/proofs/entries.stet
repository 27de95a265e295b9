// What a tally knows after each of its stages.

part of entries

spec fn lands(notes: [Key], offsets: [Offset], anchor: Int) -> Bool {
  every offset in offsets { is_note(notes, anchor + offset) }
}

spec fn uncovered_from(coverage: Coverage, offsets: [Offset], anchor: Int) -> Int {
  offsets.count(offset => coverage.is_uncovered_note(anchor + offset))
}

spec fn uncovered_among(coverage: Coverage, positions: [u32]) -> Int {
  positions.count(position => coverage.is_covered.get(position) == false)
}

spec fn has_anchor(sightings: [Sighting], anchor: Int) -> Bool {
  any at in sightings { at.anchor == anchor }
}

spec fn Sighting.is_true(self, coverage: Coverage, offsets: [Offset]) -> Bool {
  lands(coverage.notes, offsets, @anchor)
    and @uncovered == uncovered_from(coverage, offsets, @anchor)
}

spec fn Sighting.follows(self, was: Sighting, coverage: Coverage, offset: Int) -> Bool {
  @anchor == was.anchor
    and is_note(coverage.notes, @anchor + offset)
    and @uncovered == was.uncovered + Int(coverage.is_uncovered_note(@anchor + offset))
}

// This many offsets, taken from each end in turn.
spec fn ends(offsets: [Offset], count: Int) -> [Offset] {
  require 0 <= count <= offsets.size

  offsets[..(count + 1) / 2] + offsets[offsets.size - count / 2..]
}

proof fn one_more_end(coverage: Coverage, offsets: [Offset], i: Int, offset: Offset) {
  require 0 <= i < offsets.size,
    offset == offsets[if i % 2 == 0 { i / 2 } else { offsets.size - 1 - i / 2 }]

  claim every was: Sighting {
    every at: Sighting {
      if was.is_true(coverage, ends(offsets, i)) and at.follows(was, coverage, offset) {
        at.is_true(coverage, ends(offsets, i + 1))
      }
    }
  }

  prove ends(offsets, i + 1) == offsets[..(i + 1) / 2] + [offset] + offsets[offsets.size - i / 2..]
}

pub spec fn Tally.is_surveyed(self, coverage: Coverage) -> Bool {
  notes = coverage.notes
  @is_taken.size == notes.size
    and is_phrase(@phrase, notes.size)
    and @offsets.size == @phrase.size
    and (every i, offset in @offsets {
      offset - @offsets[0] == notes[@phrase[i]] - notes[@phrase[0]]
    })
    and every at in @sightings { at.is_true(coverage, @offsets) }
}

pub spec fn Tally.has_seen_its_phrase(self, coverage: Coverage) -> Bool {
  if coverage.is_new_phrase(@phrase) {
    any at in @sightings { at.uncovered == @offsets.size }
  }
}

// The new notes are all different and uncovered, and are just those that are marked as taken.
spec fn are_taken(coverage: Coverage, is_taken: [Bool], new_notes: [u32]) -> Bool {
  is_taken.size == coverage.notes.size
    and new_notes.size == is_taken.count(each => each)
    and (every at in new_notes {
      at < is_taken.size and is_taken[at] and not coverage.is_covered[at]
    })
    and (every at: u32 {
      if at < is_taken.size and is_taken[at] { new_notes.has(at) }
    })
    and every j in 0..new_notes.size {
      every i in 0..j { new_notes[i] != new_notes[j] }
    }
}
