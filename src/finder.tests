import ./find_model { Puzzle, all_fits, puzzle }

test "the placings that fit are those of the plain version, once each and in order" (seed: Int) {
  Puzzle { notes, theme: line, allowed } = puzzle(seed)
  fits = fitting(notes, Theme.of(line), allowed).map(fit => {
    (line.size - fit.kept, Int(fit.placing.form), fit.placing.time, fit.placing.pitch)
  })

  expect fits
    == all_fits(notes, line, allowed).map(fit => (fit.differences, fit.form, fit.time, fit.pitch))
}

test "a placing is found whichever of its notes are lost" {
  line = List.filled_by(7, i => Note { time: i * i, pitch: 60 + i })
  for lost in 0..128 {
    notes = Set.of(line.filter(note => (lost >> (note.pitch - 60)) & 1 == 0))
    fits = fitting(notes, Theme.of(line), 3).map(fit => fit.placing)
    expect fits.has(Placing { form: :plain, time: 0, pitch: 60 }) == (notes.size >= 4)
  }
}
