import ./samples { Crowded, crowded_score }
import ./score { Note, Score }

// Covers every third note, and then looks up each note, and the keys around it.
fn expect_plain_lookups(score: Score) {
  notes = keys.of_score(score)
  var coverage = Coverage.new(notes)
  for position in 0..notes.size by 3 { coverage.cover(u32(position)) }
  uncovered = coverage.uncovered_positions().map(position => notes[position])
  expect uncovered.size == notes.size * 2 / 3 and coverage.uncovered_count == uncovered.size

  for note in notes + [0] {
    for key in [-(1 << 40), -256, -64, -1, 0, 1, 64, 256, 1 << 40].map(shift => note + shift) {
      expect coverage.position_of(key) == notes.find_where(other => other == key).map(at => u32(at))
      expect coverage.ones_for(key)
        == (notes.count(other => other == key), uncovered.count(other => other == key))
    }
  }
}

test "notes that are close together are looked up" (crowd: List<Crowded>) {
  expect_plain_lookups(crowded_score(crowd))
}

test "notes that are any distance apart are looked up" (scattered: List<Note>) {
  expect_plain_lookups(Set.of(scattered))
}
