import ./score { in_order, parse }

fn theme_of(text: Str) -> Theme { Theme.of(parse(text).keys()) }

fn line_of(size: Int) -> List<Note> { List.filled_by(size, i => Note { time: i, pitch: 60 }) }

test "a theme has 3 to 100 notes" {
  expect Theme.of(line_of(each(0, 2, 101))) fails :wrong_size
  expect Theme.of(line_of(3)).notes.size == 3 and Theme.of(line_of(100)).notes.size == 100
}

test "a theme is put in order of time, and has no chord" {
  expect theme_of("8 C4\n0 E4\n4 D4").notes == in_order(parse("0 E4\n4 D4\n8 C4"))
  expect theme_of("8 C4\n0 E4\n8 D4") fails :chord
  expect theme_of("0 C4\n0 E4") fails :wrong_size
}

test "a theme isn't diminished if a time from note 1 is odd" {
  expect theme_of("1 C4\n3 D4\n7 E4").forms().map(form => form.title)
    == ["plain", "inverted", "augmented", "inv. aug.", "diminished", "inv. dim."]
  expect theme_of("0 C4\n2 D4\n7 E4").forms().map(form => form.title)
    == ["plain", "inverted", "augmented", "inv. aug."]
}

fn third_note_in(form: Form) -> (Int, Int) {
  theme = theme_of("3 C4\n5 D4\n9 G4")
  theme.place(Placing { form, time: 100, pitch: 50 }, theme.notes[2])
}

test third_note_in {
  :plain               => (106, 57)
  :inverted            => (106, 43)
  :augmented           => (112, 57)
  :inverted_augmented  => (112, 43)
  :diminished          => (103, 57)
  :inverted_diminished => (103, 43)
}

fn at(time: Time, pitch: Pitch) -> Note { Note { time, pitch } }

fn match_for_60(pitches: [Pitch]) -> Match {
  match_at(Set.of(pitches.map(pitch => at(4, pitch)) + [at(3, 60), at(5, 60)]), 4, 60)
}

test match_for_60 {
  [59, 60, 61] => :kept(at(4, 60))
  [59, 61]     => :changed(at(4, 59), -1)
  [58, 61]     => :changed(at(4, 61), 1)
  [58, 62]     => :changed(at(4, 58), -2)
  [57, 62]     => :changed(at(4, 62), 2)
  [57, 63]     => :missing
}

test "a placing may reach outside the ranges of times and pitches" {
  theme = theme_of("0 60\n4 58\n8 61")
  expect theme.compare(parse("0 0\n4 2"), Placing { form: :plain, time: -4, pitch: 1 })
    == [:missing, :changed(at(0, 0), 1), :kept(at(4, 2))]

  last = Placing { form: :inverted, time: score.max_time - 4, pitch: 127 }
  expect theme.compare(parse("4294967291 127\n4294967295 127"), last)
    == [:kept(at(last.time, 127)), :changed(at(score.max_time, 127), -2), :missing]
}
