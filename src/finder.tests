import ./find_model { Puzzle, all_entries, all_fits, puzzle }
import ./composer
import ./score { parse }

test "the placings that fit are those of the plain version, once each and in order" (seed: Int) {
  Puzzle { notes, theme: line, allowed } = puzzle(seed)
  fits = fitting(notes, Theme.of(line), allowed).map(fit => {
    (line.size - fit.kept, Int(fit.placing.form), fit.placing.time, fit.placing.pitch)
  })

  expect fits
    == all_fits(notes, line, allowed).map(fit => (fit.differences, fit.form, fit.time, fit.pitch))
}

test "a placing is found whichever of its notes are lost" {
  line = List.filled_by(7, i => Note { time: i * i, pitch: 60 + i })
  for lost in 0..128 {
    notes = Set.of(line.filter(note => (lost >> (note.pitch - 60)) & 1 == 0))
    fits = fitting(notes, Theme.of(line), 3).map(fit => fit.placing)
    expect fits.has(Placing { form: :plain, time: 0, pitch: 60 }) == (notes.size >= 4)
  }
}

test "the entries are those of the plain version" (seed: Int) {
  Puzzle { notes, theme: line, allowed } = puzzle(seed)
  found = entries(notes, Theme.of(line), allowed).map(entry => {
    (Int(entry.placing.form), entry.placing.time, entry.placing.pitch, entry.notes())
  })

  expect found
    == all_entries(notes, line, allowed).map(fit => (fit.form, fit.time, fit.pitch, fit.used()))
}

fn starts_in(notes: Str, line: Str, allowed: Size) -> List<(Form, Int, Int)> {
  found = entries(parse(notes), Theme.of(parse(line).keys()), allowed)
  found.map(entry => (entry.placing.form, entry.placing.time, entry.placing.pitch))
}

test "a placing with just half of its notes new isn't an entry" {
  line = "0 60\n1 61\n2 62\n3 63"
  expect starts_in("{line}\n4 64\n5 65", line, 0) == [(:plain, 0, 60)]
  expect starts_in("{line}\n4 64\n5 65\n6 66", line, 0) == [(:plain, 0, 60), (:plain, 3, 63)]
}

test "entries that begin on one note are listed as they were taken" {
  notes = "0 60\n1 55\n3 50\n8 40\n1 65\n3 70\n8 81"
  expect starts_in(notes, "0 60\n1 65\n3 70\n8 80", 1) == [(:inverted, 0, 60), (:plain, 0, 60)]
}

fn occurrence_in(notes: Str) -> Score? {
  exact_occurrence(parse(notes), Theme.of(parse("8 C4\n10 E4\n14 D4").keys()))
}

test occurrence_in {
  "0 D3\n1 C2\n2 F#3\n6 E3" => parse("0 D3\n2 F#3\n6 E3")
  "0 D3\n2 F3\n6 E3"        => none  // a changed note
  "0 D3\n2 F#3"             => none  // a missing one
  "0 D3\n2 Bb2\n6 C3"       => none  // inverted
  "0 D3\n4 F#3\n12 E3"      => none  // augmented
}

fn left_out_in(notes: Str) -> Int {
  count_left_out(parse(notes), Theme.of(parse("0 C4\n4 G4\n8 E4\n12 D4").keys()))
}

test left_out_in {
  "0 G4\n4 D5\n8 B4\n12 A4" => 0  // exact
  "0 G4\n4 C5\n8 B4\n12 A4" => 1  // a changed note
  "0 G4\n4 D5\n8 B4"        => 1  // a missing one
  "0 G4\n4 C5\n8 B4"        => 0  // too many differences
  "0 G4\n4 C4\n8 E4\n12 F4" => 0  // inverted, with a changed note
}

test "every entry of a generated fugue's subject is found" {
  fugue = composer.compose(each(1, 2, 3), 9)
  subjects = fugue.plan.filter(statement => statement.material == :subject)
  theme = Theme.of(subjects[0].notes)
  found = entries(fugue.notes(), theme, theme.notes.size / 3).map(entry => entry.notes())
  expect subjects.size == 9 and subjects.all(subject => found.has(subject.notes))
}
