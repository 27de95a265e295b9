import ./samples { Crowded, crowded_score, noise }
import ./score { Note }

type PatternList = List<(Int, List<u32>)>

fn found_in_bands(notes: [Key], min_size: Size, band_size: Int) -> PatternList {
  var found: PatternList = [], patterns = Patterns.in_bands(notes, band_size), pattern = List<u32>()
  while patterns.next(edit pattern, _ => true) is some(shift) {
    if pattern.size >= min_size { found.push((shift, copy pattern)) }
  }

  found
}

// The plain version keeps every pair at once.
fn found_plainly(notes: [Key], min_size: Size) -> PatternList {
  var by_shift = Map<Int, List<u32>>()
  for i in 0..notes.size {
    for j in i + 1..notes.size { by_shift.get_or_insert(notes[j] - notes[i], []).push(u32(i)) }
  }

  var found: PatternList = []
  for shift, pattern in by_shift {
    if pattern.size >= min_size { found.push((shift, pattern)) }
  }

  found.sorted_by(each => -each.0)
}

test "three notes that come again" {
  expect found_in_bands([0, 1, 5, 100, 101, 105], 3, 6) == [(100, [0, 1, 2])]
}

test "the bands give the plain version's patterns" (crowd: List<Crowded>, spare: u8) {
  notes = keys.of_score(crowded_score(crowd))
  min_size = each(1, 3)
  expect found_in_bands(notes, min_size, notes.size + spare) == found_plainly(notes, min_size)
}

test "the patterns of notes any distance apart are the plain version's" (scattered: List<Note>) {
  notes = keys.of_score(Set.of(scattered))
  expect found_in_bands(notes, 1, notes.size) == found_plainly(notes, 1)
}

test "the patterns that fill several bands of the usual size are the plain version's" {
  notes = keys.of_score(noise(1, 400, 300, 12))
  expect found_in_bands(notes, 3, usual_band_size) == found_plainly(notes, 3)
}
