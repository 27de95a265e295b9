import ./score { parse }

const scale = "0 C4\n1 D4\n2 E4\n3 F#4\n9 C2"

// A rising tone, which enters at each of these times, a tone higher for each sixteenth.
fn rising_tone(times: [u8]) -> Motif {
  Motif {
    notes: [Note { time: 0, pitch: 60 }, Note { time: 1, pitch: 62 }],
    shifts: times.map(time => Shift { time, pitch: 2 * Int(time) }),
  }
}

test "entries that overlap give each note once, and the rest are left over" {
  cover = Cover.of(parse(scale), [rising_tone([0, 1]), rising_tone([2])]) else panic("they fit")
  expect cover.leftovers == [Note { time: 9, pitch: 36 }]
  expect cover.expand() == parse(scale)
}

test "with no motifs, every note is left over" (notes: List<Note>) {
  cover = Cover.of(Set.of(notes), []) else panic("there's nothing to fit")
  expect cover.expand() == Set.of(notes)
}

test "a motif is refused if one note of one entry isn't in the score" {
  expect Cover.of(parse(scale), [rising_tone([0, 3])]) is none
  expect Cover.of(parse(scale), [rising_tone([0]), rising_tone([60])]) is none
}

test "a shift that leaves the keyboard isn't expanded" {
  expect Cover { motifs: [rising_tone([0, 33])], leftovers: [] }.expand() fails OutOfRange {}
}
