import ./samples { Crowded, crowded_score, noise }
import ./score { Note, Score, in_order, parse }

fn occurrences(edit finder: Finder, pattern: [u32], wanted: Int = 1) -> List<List<u32>> {
  var found = List<List<u32>>()
  finder.each_occurrence(pattern, wanted, landed => found.push(copy landed))
  found
}

// The plain version uses no keys, and tries the pattern's first note on every note of the score.
fn plain_occurrences(notes: [Note], pattern: [u32]) -> List<List<u32>> {
  first = notes[pattern[0]]
  var found = List<List<u32>>()
  for start in notes {
    landed = pattern.filter_map(position => {
      time = notes[position].time - first.time + start.time
      pitch = notes[position].pitch - first.pitch + start.pitch
      u32(try notes.find_where(note => note.time == time and note.pitch == pitch))
    })

    if landed.size == pattern.size { found.push(landed) }
  }

  found
}

// One finder is asked about many patterns, so that it reuses its rows, or with a small budget,
// keeps throwing them away.
fn expect_plain_answers(notes: Score, size: Int, spacing: Int) {
  ordered = in_order(notes)
  keyed = keys.of_score(notes)
  var finder = Finder.new(keyed, each(usual_word_budget, 5))
  for first in 0..ordered.size - (size - 1) * spacing {
    pattern = List.filled_by(size, i => u32(first + i * spacing))
    expected = plain_occurrences(ordered, pattern)
    expect occurrences(edit finder, pattern) == expected
    expect occurrences(edit finder, pattern, wanted: expected.size) == expected
  }
}

test "occurrences come before and after the pattern, and may overlap" {
  notes = keys.of_score(parse("0 C4\n1 D4\n2 E4\n3 F#4\n4 G4\n8 C2\n9 D2\n10 E2"))
  var finder = Finder.new(notes)
  expect occurrences(edit finder, [1, 2, 3]) == [[0, 1, 2], [1, 2, 3], [5, 6, 7]]
}

test "it finds what the plain version finds" (crowd: List<Crowded>) {
  expect_plain_answers(crowded_score(crowd), each(2, 3), each(1, 2))
}

test "and for longer patterns in a dense score" {
  expect_plain_answers(noise(1, 50, 20, 3), each(4, 7), each(1, 3))
}

test "and for patterns that are longer than their rows, in a score of more than one word" {
  expect_plain_answers(noise(1, 70, 73, 1), most_rows_per_pattern + 4, 1)
}
