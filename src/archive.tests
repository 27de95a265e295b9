import ./composer
import ./find_model { Puzzle, all_entries, puzzle }
import ./finder
import ./placings { Theme }
import ./samples { Crowded, crowded_score }

test "a crowded score comes back exactly" (crowd: List<Crowded>) {
  expect unpack(pack(crowded_score(crowd))).notes == crowded_score(crowd)
}

test "a fugue comes back exactly, from a file that's refused if it's cut anywhere" {
  notes = composer.compose(1, 5).notes()
  file = pack(notes)
  expect unpack(file).notes == notes
  expect file.size < 2 * notes.size  // That's what the notes would take with no motifs.
  for size in 0..file.size {
    expect unpack(file[..size]) fails envelope.Refusal(:truncated)
  }
}

// The plain version of `find` allows its default third of the notes to differ.
fn expect_theme_first(notes: Score, theme: [score.Note]) {
  exact = all_entries(notes, theme, theme.size / 3)
    .filter(fit => fit.form == 0 and fit.differences == 0)
    .map(fit => fit.used())

  occurrence = finder.exact_occurrence(notes, Theme.of(theme))
  expect (occurrence is none) == exact.is_empty()

  unpacked = unpack(pack(notes, chosen: occurrence else return))
  first = unpacked.cover.motifs[0]
  expect first.shifts.map(shift => first.entry(shift)) == exact and unpacked.notes == notes
}

test "a theme's motif has the plain entries that find lists with no differences" (seed: Int) {
  Puzzle { notes, theme, .. } = puzzle(seed)
  expect_theme_first(notes, theme)
}

test "a theme that overlaps itself gets the exact entries that find lists" (crowd: List<Crowded>) {
  theme = each("0 0\n1 0\n2 0", "0 0\n1 1\n2 2", "0 0\n1 0\n2 0\n3 0", "0 0\n1 1\n2 0\n3 1\n4 0")
  expect_theme_first(crowded_score(crowd), score.in_order(score.parse(theme)))
}

test "a theme in a solid block gets the exact entries that find lists, at any tempo" {
  step = each(1, 3, 100_000_000)
  block = List.filled_by(60, i => score.Note { time: 5 + step * (i / 3), pitch: 125 + i % 3 })
  theme = List.filled_by(each(3, 4, 7, 20), i => score.Note { time: step * i, pitch: i % 2 })
  expect_theme_first(Set.of(block), theme)
}

test "a forged file with a right checksum can't cause a panic" (forged: Cover, body: List<u8>) {
  _ = unpack(envelope.seal(each(body, packed.encode(forged)))) catch _ { return }
}

test "the limit on the notes of entries is for all the motifs together" {
  note = score.Note { time: 0, pitch: 60 }
  shift = score.Shift { time: 0, pitch: 0 }
  half = Motif { notes: List.filled(2_000, note), shifts: List.filled(1_000, shift) }
  expect are_within_limit([half, half])
  expect not are_within_limit([half, half, Motif { notes: [note], shifts: [shift] }])
}
