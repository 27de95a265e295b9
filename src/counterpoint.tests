const roots = [0, 0, 3, 3, 4, 4, 0, 0]

fn line_of(degrees: [Int]) -> Line {
  List.filled_by(degrees.size, i => Tone { time: i * beat, degree: degrees[i] })
}

test "degrees go on above and below the octave" {
  expect [-1, 0, 2, 7, 9].map(degree => Mode.major.semitones(degree)) == [-1, 0, 4, 12, 16]
  expect [-2, -1, 2, 5].map(degree => Mode.minor.semitones(degree)) == [-4, -1, 3, 8]
}

test "parallel fifths are worse than a dissonance, and thirds are no fault" {
  bass = line_of([0, 1])
  expect clashes(:major, line_of([2, 3]), bass, 8) == 0
  expect 0 < clashes(:major, line_of([2, 2]), bass, 8) < clashes(:major, line_of([4, 5]), bass, 8)
}

test "every line has a note of the chord on every beat" {
  var rng = random.new(each(1..4))
  lines = invent(edit rng, each(Mode.all), roots, 3)
  expect lines.size == 3 and lines[0][0] == Tone { time: 0, degree: 0 }
  for line in lines {
    expect line.map(tone => tone.time).is_sorted()
    for number, root in roots {
      expect line.any(tone => tone.time == number * beat and is_in_chord(tone.degree, root))
    }
  }
}
