// These tests run the real main on a simulated machine. Those of `pack`, `find` and `--out` are in
// commands/, and share the helpers and pieces here.

import server/scenarios { CommandResult, read_file_bytes, run_command, write_file }
import ./cover { Cover }
import ./envelope
import ./packed
import ./readers { number, read_motifs, read_roll }
import ./samples { Crowded, crowded_score, noise, planted_score }
import ./score { Note, Score, in_order }

// ## Helpers

const tune = "0 C4\n1 D4\n3 F4\n7 B6\n16 G4\n17 A4\n19 C5\n36 C3\n37 D3\n39 F3\n"

fn with_tool(scene: fn()) {
  scenarios.run(main, autostart: false, files: [("tune", tune)], scene)
}

fn refused(message: Str) -> CommandResult {
  CommandResult { exit_code: 1, stderr: "fugue: {message}\n" }
}

fn misused(message: Str) -> CommandResult {
  CommandResult { exit_code: 2, stderr: "fugue: {message}\n" }
}

fn forge(motif: cover.Motif) -> List<u8> {
  envelope.seal(packed.encode(Cover { motifs: [motif], leftovers: [] }))
}

fn scale(size: Int) -> Text { List.filled_by(size, i => "{i} {i}\n").join("") }

// ## Two pieces, each with its subject

const art = "# the subject\n"
  + "0 D4\n8 A4\n16 F4\n24 D4\n32 C#4\n40 D4\n44 E4\n48 F4\n58 G4\n60 F4\n62 E4\n64 D4\n"
  + "# a tonal answer\n"
  + "64 A4\n72 D5\n80 C5\n88 A4\n96 Ab4\n104 A4\n108 B4\n112 C5\n122 D5\n124 C5\n126 Bb4\n"
  + "128 A4\n"
  + "# inverted within the key, with another voice's G3 beside note 3\n"
  + "128 A3\n136 D3\n144 F3\n144 G3\n152 A3\n160 Bb3\n168 A3\n172 G3\n176 F3\n186 E3\n188 F3\n"
  + "190 G3\n192 A3\n"
  + "# diminished, in stretto, with its first note changed and its last a third too high\n"
  + "144 E5\n148 A5\n152 F5\n156 D5\n160 C#5\n164 D5\n166 E5\n168 F5\n173 G5\n174 F5\n175 E5\n"
  + "176 F5\n"
  + "# inverted and augmented, without its first note\n"
  + "224 D2\n240 F#2\n256 A2\n272 Bb2\n288 A2\n296 G2\n304 F#2\n324 E2\n328 F#2\n332 G2\n"
  + "336 A2\n"

const art_subject =
  "0 D4\n8 A4\n16 F4\n24 D4\n32 C#4\n40 D4\n44 E4\n48 F4\n58 G4\n60 F4\n62 E4\n64 D4\n"

const art_analysis = """
  60 notes in 122 bytes (134 without motifs): 2 motifs, and 32 left over

  Motif A: 10 notes, 2 entries
    notes   D4 F4 D4 C#4 D4 E4 F4 G4 F4 D4
    enters  1:1 on D4, 5:1 on A4 (+7)

  Motif B: 4 notes, 2 entries
    notes   A3 F5 A3 F#2
    enters  9:1 on A3, 10:3 on A3

  bar        1       5       9       13      17      21
  motif A    [=======[========
  motif B                    [==[======================
  left over   .     . .     . .......    . . . . ..  ...

  """

fn with_art(scene: fn()) {
  with_tool(() => {
    write_file("art.txt", art)
    write_file("art_subject.txt", art_subject)
    expect run_command("pack art.txt --out art.fug") == CommandResult { stdout: art_analysis }
    scene()
  })
}

const piece = "# the subject and its countersubject, which share C#4\n"
  + "0 D4\n1 F3\n3 G3\n4 A4\n6 Bb3\n8 F4\n9 A3\n11 D4\n12 C#4\n14 E4\n15 G3\n"
  + "# both, a fifth up\n"
  + "16 A4\n17 C4\n19 D4\n20 E5\n22 F4\n24 C5\n25 E4\n27 A4\n28 Ab4\n30 B4\n31 D4\n"
  + "# the subject inverted\n"
  + "32 D4\n36 G3\n40 B3\n43 D4\n44 Eb4\n46 C4\n"
  + "# both, an octave down\n"
  + "48 D3\n49 F2\n51 G2\n52 A3\n54 Bb2\n56 F3\n57 A2\n59 D3\n60 C#3\n62 E3\n63 G2\n"
  + "# the subject again, in stretto\n"
  + "58 D5\n62 A5\n66 F5\n69 D5\n70 C#5\n72 E5\n"
  + "# the last chord\n"
  + "80 D3\n80 F#4\n"

const piece_subject = "0 D4\n4 A4\n8 F4\n11 D4\n12 C#4\n14 E4\n"

fn with_piece(scene: fn()) {
  with_tool(() => {
    write_file("piece.txt", piece)
    write_file("piece_subject.txt", piece_subject)
    scene()
  })
}

// ## The command line, `generate` and `demo`

test "a wrong command line exits with 2" with scenarios {
  with_tool(() => {
    too_few = run_command("generate --entries 4")
    expect too_few.exit_code == 2 and too_few.stderr.contains("from 5 to 10000")
    expect run_command("sing").exit_code == 2
    expect run_command("--help").stdout.contains("usage")
  })
}

test "generate prints the fugue of its seed" with scenarios {
  with_tool(() => {
    expected = score.to_text(composer.compose(3, 5).notes())
    expect run_command("generate --seed 3 --entries 5") == CommandResult { stdout: expected }
  })
}

test "demo finds the subject, and keeps the fugue that generate prints" with scenarios {
  with_tool(() => {
    shown = run_command("demo --seed 2 --entries 7 --out a.fug")
    expect shown.exit_code == 0 and shown.stdout.starts_with("Fugue in ")
    expect shown.stdout.contains(run_command("show a.fug").stdout)
    expect shown.stdout.contains("\n  subject    100% in A\n")
    expect run_command("unpack a.fug") == run_command("generate --seed 2 --entries 7")
  })
}

const demo_printout = """
  Fugue in C major, from seed 2
  251 notes in 300 bytes (518 without motifs): 8 motifs, and 39 left over

  Motif A: 20 notes, 5 entries
    notes   C5 D5 B4 A4 G4 B4 C5 D5 F5 A5 G5 E5 F5 G5 A5 B5 C6 G5 E5 D5
    enters  1:1 on C5, 3:1 on G2 (-29), 5:1 on C4 (-12), 10:1 on C5, 11:3 on C4 (-12)

  Motif B: 4 notes, 5 entries
    notes   D3 D3 G2 G2
    enters  7:1 on D3, 7:1 on F#5 (+28), 7:2+2 on E3 (+2), 7:2+2 on G5 (+29), 7:3 on D3

  Motif C: 4 notes, 4 entries
    notes   A4 F#4 G4 B4
    enters  4:1 on A4, 6:1 on D3 (-19), 7:1 on A3 (-12), 8:1 on D4 (-7)

  Motif D: 12 notes, 2 entries
    notes   D5 F#5 D5 E5 C5 B4 A4 G4 A4 B4 A4 C5
    enters  3:1 on D5, 5:1 on G3 (-19)

  Motif E: 10 notes, 2 entries
    notes   B2 C3/A5 F#3 B5 A5 F#5 G5 C3/A5
    enters  7:1+1 on B2, 8:1+1 on E2 (-7)

  Motif F: 3 notes, 4 entries
    notes   E5 A5 B5
    enters  5:3 on E5, 6:1 on D5 (-2), 9:1 on E5, 14:2 on C5 (-4)

  Motif G: 6 notes, 2 entries
    notes   G3 A2 G2 A2/F4 C3
    enters  9:2+2 on G3, 14:2 on A3 (+2)

  Motif H: 3 notes, 3 entries
    notes   G2 C4 D4
    enters  9:1 on G2, 14:1 on G3 (+12), 14:2 on A2 (+2)

  bar        1       3       5       7       9       11      13      15
  motif A    [=======[=======[=======            [=====[=======
  motif B                            [[[=====
  motif C                [===    [===[===[===
  motif D            [=======[=======
  motif E                            [===[===
  motif F                      [=[=          [=                   [=
  motif G                                     [===                [==
  motif H                                    [===                [[===
  left over            .     ... . ..   .   .....    .         . .....

  The generator's own plan:
  bar        1       3       5       7       9       11      13      15
  subject    [=======[=======[=======            [=====[=======
  counter 1          [=======[=======
  counter 2                  [=======
  episodes                           [===[===
  free                                       [===[====         . [===.

  Where its notes went:
    subject    100% in A
    counter 1  70% in D, 23% in C
    counter 2  60% left over, 40% in F
    episodes   38% in B, 38% in E, 15% in C
    free       49% left over, 23% in G, 17% in H, 11% in F

  """

test "demo prints a fugue's analysis, and then the generator's plan" with scenarios {
  with_tool(() => {
    expect run_command("demo --seed 2 --entries 5") == CommandResult { stdout: demo_printout }
  })
}

// ## `unpack` and `show`

test "unpack prints the score that was packed, from a file or from standard input" with scenarios {
  with_tool(() => {
    expect run_command("pack tune --out a.fug").exit_code == 0
    expect run_command("unpack a.fug") == CommandResult { stdout: tune }
    expect run_command("pack - --out b.fug", input: tune).exit_code == 0
    expect read_file_bytes("b.fug") == read_file_bytes("a.fug")
  })
}

const tune_analysis = """
  10 notes in 31 bytes (34 without motifs): 1 motif, and 1 left over

  Motif A: 3 notes, 3 entries
    notes   C4 D4 F4
    enters  1:1 on C4, 2:1 on G4 (+7), 3:2 on C3 (-12)

  bar        1       2       3
  motif A    [=      [=        [=
  left over     .

  """

test "pack and show print where the motifs enter" with scenarios {
  with_tool(() => {
    expect run_command("pack tune --out a.fug") == CommandResult { stdout: tune_analysis }
    expect run_command("show a.fug") == CommandResult { stdout: tune_analysis }
    expect run_command("show a.fug --roll").stdout.contains("\nB6                .\n")
    expect run_command("show tune") == refused("tune: it isn't a packed score")
  })
}

test "a refused file gets a message, and no notes are printed" with scenarios {
  with_tool(() => {
    file = archive.pack(score.parse(tune))
    write_file("short", file[..file.size - 1])
    expect run_command("unpack short") == refused("short: it's truncated")
    write_file("cut.fug", "FUG1")
    expect run_command("show cut.fug") == refused("cut.fug: it's truncated")
    write_file("damaged", file[..file.size - 1] + [file[file.size - 1] ^ 1])
    expect run_command("unpack damaged") == refused("damaged: it's damaged: its checksum is wrong")
    expect run_command("unpack -", input: tune)
      == refused("standard input: it isn't a packed score")
    expect run_command("unpack missing") == misused("missing: no such file or folder")
  })
}

// Its 4,000,001 notes all coincide, so that the test won't use up memory if it fails.
test "a small file whose entries have too many notes is refused" with scenarios {
  motif = cover.Motif {
    notes: List.filled(41, Note { time: 0, pitch: 60 }),
    shifts: List.filled(97_561, score.Shift { time: 0, pitch: 0 }),
  }

  with_tool(() => {
    write_file("forged", forge(motif))
    expect run_command(each("unpack forged", "show forged", "find forged --motif A"))
      == refused("forged: its entries have more notes than any packed score's")
  })
}

test "a file of 40 KB that lays a motif of 8,000 notes end to end is refused" with scenarios {
  motif = cover.Motif {
    notes: List.filled_by(8000, i => Note { time: i, pitch: 60 }),
    shifts: List.filled_by(8000, i => score.Shift { time: 8000 * i, pitch: 0 }),
  }

  with_tool(() => {
    write_file("forged", forge(motif))
    expect run_command(each("unpack forged", "show forged", "find forged --motif A"))
      == refused("forged: its entries have more notes than any packed score's")
  })
}

test "a file with no notes that was packed earlier still unpacks and shows" with scenarios {
  with_tool(() => {
    write_file("empty.fug", concat(["FUG1", [0, 0, 0, 2, 0x41, 0xd9, 0x12, 0xff, 0, 0]]))
    expect run_command("unpack empty.fug") == CommandResult {}
    expect run_command(each("show empty.fug", "show empty.fug --roll")) == CommandResult {
      stdout: "0 notes in 14 bytes (14 without motifs): 0 motifs, and 0 left over\n",
    }
  })
}

test "any cover that unpacks can be shown, even one that no packer would write" (forged: Cover) {
  unpacked = archive.unpack(envelope.seal(packed.encode(forged))) catch _ { return }
  expect describe(unpacked, with_roll: true).contains("left over")
}

// ## What's printed is true of the score

fn expect_true_analysis(notes: Score) {
  unpacked = archive.unpack(archive.pack(notes))
  text = describe(unpacked, with_roll: false)
  told = read_motifs(text)
  expect told.size == unpacked.cover.motifs.size

  var marks = Map.of(notes.keys(), note => (note, u8('.')))
  for i, motif in unpacked.cover.motifs {
    letter = if i < 26 { told[i].name[0] } else { u8('#') }
    for note in notes_told(told[i], motif) {
      expect notes.has(note)
      marks[note] = if marks[note] == '.' { letter } else { '+' }
    }
  }

  roll = read_roll(describe(unpacked, with_roll: true).trim_prefix(text))
  expect roll.size == notes.size and Map.of_pairs(roll) == marks

  words = text.lines()[0].words().list()
  expect [0, 3, 8, 11].map(at => number(words[at]))
    == [notes.size, unpacked.file_size, told.size, marks.count((_, mark) => mark == '.')]
}

// Returns the notes of all the entries that are listed. Only their rhythm is taken from the file,
// since that isn't printed.
fn notes_told(told: readers.Told, stored: cover.Motif) -> Score {
  rhythm = Set.of(stored.notes.map(note => note.time)).keys().sorted()
  expect told.chords.size == rhythm.size and told.note_count == stored.notes.size
  expect told.chords.sum(chord => chord.size) == told.note_count
  expect told.entries.size == told.entry_count and told.entry_count == stored.shifts.size
  firsts = told.entries.map(entry => entry.first)
  expect firsts == in_order(Set.of(firsts))

  var notes = Set<Note>()
  for entry in told.entries {
    expect entry.first.pitch == told.chords[0][0] + entry.interval
    for i, chord in told.chords {
      time = entry.first.time + rhythm[i] - rhythm[0]
      for pitch in chord { notes.add(Note { time, pitch: pitch + entry.interval }) }
    }
  }

  notes
}

test "the printed entries and the piano roll are true of a crowded score" (crowd: List<Crowded>) {
  expect_true_analysis(crowded_score(crowd))
}

test "the printed analysis is true of notes that are anywhere" (notes: List<Note>) {
  expect_true_analysis(Set.of(notes))
}

test "the printed analysis is true of motifs that overlap, at any tempo" (seed: Int) {
  expect_true_analysis(planted_score(seed, [1, 7, 17_000_001][seed.floor_mod(3)]))
}

test "the printed analysis is true of a fugue" {
  expect_true_analysis(composer.compose(5, 9).notes())
}

test "the printed analysis is true of more motifs than there are letters" {
  set_time_limit(120s)
  var notes = Set<Note>()
  for i in 0..90 {
    for note in noise(i / 3, 4, 12, 100) {
      notes.add(Note { ..note, time: note.time + i * i + 12 * i })
    }
  }

  expect archive.unpack(archive.pack(notes)).cover.motifs.size > 26
  expect_true_analysis(notes)
}

// ## One score through every command

const study = "# the subject, and its answer\n"
  + "0 C4\n4 G4\n6 D#4\n8 D4\n12 B3\n16 G4\n20 D5\n22 A#4\n24 A4\n28 Gb4\n"
  + "# a figure with a chord, three times: the last ends on the subject's first note\n"
  + "17 C3\n17 E3\n19 F3\n23 A2\n34 D3\n34 F#3\n36 G3\n40 B2\n42 D#3\n42 G3\n44 G#3\n48 48\n"
  + "# the subject, an octave down\n"
  + "48 C3\n52 G3\n54 Eb3\n56 D3\n60 B2\n"
  + "# augmented\n"
  + "56 F5\n64 C6\n68 Ab5\n72 G5\n80 E5\n"
  + "# inverted and diminished\n"
  + "66 A3\n68 D3\n69 F#3\n70 G3\n72 Bb3\n"

const study_subject = "0 C4\n4 G4\n6 Eb4\n8 D4\n12 B3\n"

const study_analysis = """
  36 notes in 69 bytes (86 without motifs): 2 motifs, and 10 left over

  Motif A: 5 notes, 3 entries
    notes   C4 G4 Eb4 D4 B3
    enters  1:1 on C4, 2:1 on G4 (+7), 4:1 on C3 (-12)

  Motif B: 4 notes, 3 entries
    notes   C3/E3 F3 A2
    enters  2:1+1 on C3, 3:1+2 on D3 (+2), 3:3+2 on Eb3 (+3)

  bar        1       2       3       4       5       6
  motif A    [====== [======         [======
  motif B            [===     [===[===
  left over                              .   .....   .

  """

const study_roll = """

  bar        1               2               3               4
  F5                                                                 .
  D5                             A
  Bb4                              A
  A4                                 A
  G4             A           A
  F#4                                    A
  Eb4              A
  D4                 A
  C4         A
  B3                     A
  Ab3                                                    B
  G3                                             B     B         A
  F#3                                          B
  F3                            B
  E3                          B
  Eb3                                                  B           A
  D3                                           B                     A
  C3                          B                              +
  B2                                                 B                   A
  A2                                B

  bar        5               6               7               8
  C6         .
  Ab5            .
  G5                 .
  E5                         .
  Bb3                .
  A3           .
  G3               .
  F#3             .
  D3             .

  """

const study_notes = "0 C4\n4 G4\n6 Eb4\n8 D4\n12 B3\n16 G4\n17 C3\n17 E3\n19 F3\n"
  + "20 D5\n22 Bb4\n23 A2\n24 A4\n28 F#4\n34 D3\n34 F#3\n36 G3\n40 B2\n"
  + "42 Eb3\n42 G3\n44 Ab3\n48 C3\n52 G3\n54 Eb3\n56 D3\n56 F5\n60 B2\n"
  + "64 C6\n66 A3\n68 D3\n68 Ab5\n69 F#3\n70 G3\n72 Bb3\n72 G5\n80 E5\n"

const study_entries = """
  Theme: 5 notes, 5 entries
    1:1 on C4, plain
    2:1 on G4 (+7), plain
    4:1 on C3 (-12), plain
    4:3 on F5 (+17), augmented
    5:1+2 on A3 (-3), inv. dim.

  bar        1       2       3       4       5       6
  plain      [====== [======         [======
  augmented                              [============
  inv. dim.                                   [===

  """

test "a typed score is packed, drawn, unpacked and searched for its subject" with scenarios {
  with_tool(() => {
    write_file("score.txt", study)
    write_file("study_subject.txt", study_subject)
    expect run_command("pack score.txt -o score.fug") == CommandResult { stdout: study_analysis }
    expect run_command("show score.fug --roll")
      == CommandResult { stdout: "{study_analysis}{study_roll}" }
    expect run_command("unpack score.fug") == CommandResult { stdout: study_notes }
    expect run_command("find score.fug --theme study_subject.txt")
      == CommandResult { stdout: study_entries }
  })
}
