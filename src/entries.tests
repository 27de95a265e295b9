import ./keys
import ./recurrences { Sieve }
import ./samples { Crowded, crowded_score }
import ./score { parse }

fn Tally.find_and_count(edit self, coverage: Coverage, phrase: [u32]) -> (Grade, Worth) {
  var places = Places.new()
  Sieve.new(coverage.notes).find_places(phrase, edit places)
  grade = @survey(coverage, phrase, edit places)
  (grade, @choose_entries(coverage))
}

test "an occurrence is an entry only if more than half of its notes are new" {
  notes = keys.of_score(parse("0 60\n1 60\n2 60\n3 60\n4 60\n5 60\n6 60\n7 60"))
  var coverage = Coverage.new(notes), tally = Tally.new(notes.size)
  coverage.cover(0)
  (_, found) = tally.find_and_count(coverage, [1, 2, 3])
  expect tally.starts == [0, 2, 4] and tally.new_notes == [1, 2, 3, 4, 5, 6]
  expect found == Worth { new_notes: 6, cost: 7 }
}

test "whatever is covered later, a phrase never exceeds its lasting grade" (
  crowd: List<Crowded>,
  covered: List<u8>,
) {
  notes = keys.of_score(crowded_score(crowd))
  size = each(3, 4, 5)
  if notes.size < size { return }

  phrase = List.filled_by(size, i => u32(i))
  var coverage = Coverage.new(notes), tally = Tally.new(notes.size), lowest = u16.max_value()
  for position in Set.of(covered.map(number => u32(number % notes.size))) {
    (grade, found) = tally.find_and_count(coverage, phrase)
    lowest = min(lowest, grade)
    expect found.grade() <= lowest
    coverage.cover(position)
  }
}
