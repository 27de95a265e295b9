import ./samples { Crowded, crowded_score, noise }
import ./score { Note, Score, in_order, parse }

// Returns the positions of each occurrence that's at one of the sieve's places.
fn occurrences(sieve: Sieve, phrase: [u32]) -> List<List<u32>> {
  var found = Places.new(), places = List<u32>()
  sieve.find_places(phrase, edit found)
  found.list(edit places)
  places.sort()
  anchor = sieve.notes[phrase[found.anchor]]
  landings = places.map(place => phrase.filter_map(position => {
    target = sieve.notes[position] - anchor + sieve.notes[place]
    u32(try sieve.notes.find_where(key => key == target))
  }))

  landings.filter(landed => landed.size == phrase.size)
}

// The plain version uses no keys, and tries the pattern's first note on every note of the score.
fn plain_occurrences(notes: [Note], pattern: [u32]) -> List<List<u32>> {
  first = notes[pattern[0]]
  var found = List<List<u32>>()
  for start in notes {
    landed = pattern.filter_map(position => {
      time = notes[position].time - first.time + start.time
      pitch = notes[position].pitch - first.pitch + start.pitch
      u32(try notes.find_where(note => note.time == time and note.pitch == pitch))
    })

    if landed.size == pattern.size { found.push(landed) }
  }

  found
}

fn expect_plain_answers(notes: Score, size: Int, spacing: Int, step: Int = 1) {
  ordered = in_order(notes)
  keyed = keys.of_score(notes)
  sieve = Sieve.new(keyed)
  for first in 0..ordered.size - (size - 1) * spacing by step {
    pattern = List.filled_by(size, i => u32(first + i * spacing))
    expected = plain_occurrences(ordered, pattern)
    expect occurrences(sieve, pattern) == expected
    expect sieve.most_occurrences(pattern) >= expected.size
  }
}

test "occurrences come before and after the pattern, and may overlap" {
  notes = keys.of_score(parse("0 C4\n1 D4\n2 E4\n3 F#4\n4 G4\n8 C2\n9 D2\n10 E2"))
  sieve = Sieve.new(notes)
  expect occurrences(sieve, [1, 2, 3]) == [[0, 1, 2], [1, 2, 3], [5, 6, 7]]
  expect sieve.most_occurrences([1, 2, 3]) == 3
}

test "the sieve finds the occurrences that the plain version finds" (crowd: List<Crowded>) {
  expect_plain_answers(crowded_score(crowd), each(3, 4), each(1, 2))
}

test "the sieve finds each occurrence of longer patterns in a dense score" {
  expect_plain_answers(noise(1, 50, 20, 3), each(4, 7), each(1, 3))
}

test "the sieve finds patterns that are longer than their rows, in a score of more than one word" {
  expect_plain_answers(noise(1, 70, 73, 1), most_rows_per_phrase + 4, 1)
}

test "the sieve finds notes out of each other's reach, in a score of more than one vector" {
  expect_plain_answers(noise(1, 530, 300, 3), 3, each(1, 20, 60), step: 100)
}
