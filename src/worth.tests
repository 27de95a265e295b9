test "no motif's grade is above the limits for its size and its new notes" {
  for size in 3..12 {
    for entries in [1, 2, 7, 100_000] {
      for new_notes in [entries, entries * size - 1, entries * size] {
        grade = Worth.of(size, entries, new_notes).grade()
        expect grade <= grade_for_new_notes(size, new_notes)
        expect grade_for_new_notes(size, new_notes) <= grade_for_new_notes(size, new_notes + 1)
        expect grade_for_new_notes(size, new_notes) <= grade_for_size(size)
      }
    }
  }
}

test "a lower grade means a lower worth" (a: u32, a_cost: u16, b: u32, b_cost: u16) {
  first = Worth { new_notes: a, cost: Int(a_cost) + 1 }
  second = Worth { new_notes: b, cost: Int(b_cost) + 1 }
  if first.grade() < second.grade() { expect second.beats(first) }
}
