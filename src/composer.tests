fn statements_of(fugue: Fugue, material: Material) -> List<Statement> {
  fugue.plan.filter(statement => statement.material == material)
}

fn shape_of(notes: [Note]) -> List<(Int, Int)> {
  notes.map(note => (note.time - notes[0].time, note.pitch - notes[0].pitch))
}

test "a seed gives one fugue, and another seed gives another" {
  expect compose(1, 5) == compose(1, 5)
  expect compose(1, 5).notes() != compose(2, 5).notes()
}

test "the subject enters as often as was asked, and always has the same shape" {
  entries = each(5, 6, 9)
  subjects = statements_of(compose(each(-1, 0, 7), entries), :subject)
  expect subjects.size == entries
  for subject in subjects {
    expect shape_of(subject.notes) == shape_of(subjects[0].notes)
  }
}

test "the subject opens alone, is answered in the dominant, and ends in a stretto at home" {
  fugue = compose(each(1..6), 5)
  subjects = statements_of(fugue, :subject)
  expect fugue.notes().count(note => note.time < 2 * bar) == subjects[0].notes.size

  first_notes = subjects.map(subject => subject.notes[0])
  expect first_notes.map(note => (note.pitch - fugue.tonic) % 12) == [0, 7, 0, 0, 0]
  expect first_notes[4].time - first_notes[3].time < 2 * bar
}

test "an episode moves a fifth at a time" {
  expect route(2, -1) == [1, 0, -1] and route(-2, 0) == [-1, 0]
  expect route(0, -1) == [0, -1] and route(0, 0) == [1, 0]
}
