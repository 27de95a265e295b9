// These tests run the real main on a simulated machine.
import server/scenarios {
  CommandResult, check_all_or_nothing, read_file, read_file_bytes, run_command, write_file,
}
import ./cover { Cover }
import ./envelope
import ./packed
import ./readers { number, read_motifs, read_roll }
import ./samples { Crowded, crowded_score, noise, planted_score }
import ./score { Note, Score, in_order }

const tune = "0 C4\n1 D4\n3 F4\n7 B6\n16 G4\n17 A4\n19 C5\n36 C3\n37 D3\n39 F3\n"

fn with_tool(scene: fn()) {
  scenarios.run(main, autostart: false, files: [("tune", tune)], scene)
}

fn refused(message: Str) -> CommandResult {
  CommandResult { exit_code: 1, stderr: "fugue: {message}\n" }
}

test "generate prints the fugue of its seed" with scenarios {
  with_tool(() => {
    expected = score.to_text(composer.compose(3, 5).notes())
    expect run_command("generate --seed 3 --entries 5") == CommandResult { stdout: expected }
  })
}

test "a wrong command line exits with 2" with scenarios {
  with_tool(() => {
    too_few = run_command("generate --entries 4")
    expect too_few.exit_code == 2 and too_few.stderr.contains("from 5 to 10000")
    expect run_command("sing").exit_code == 2
    expect run_command("--help").stdout.contains("usage")
  })
}

test "unpack prints the score that was packed, from a file or from standard input" with scenarios {
  with_tool(() => {
    expect run_command("pack tune --out a.fug").exit_code == 0
    expect run_command("unpack a.fug") == CommandResult { stdout: tune }
    expect run_command("pack - --out b.fug", input: tune).exit_code == 0
    expect read_file_bytes("b.fug") == read_file_bytes("a.fug")
  })
}

test "a refused file gets a message, and no notes are printed" with scenarios {
  with_tool(() => {
    file = archive.pack(score.parse(tune))
    write_file("short", file[..file.size - 1])
    expect run_command("unpack short") == refused("short: it's truncated")
    write_file("damaged", file[..file.size - 1] + [file[file.size - 1] ^ 1])
    expect run_command("unpack damaged") == refused("damaged: it's damaged: its checksum is wrong")
    expect run_command("unpack -", input: tune)
      == refused("standard input: it isn't a packed score")
    expect run_command("unpack missing")
      == CommandResult { exit_code: 2, stderr: "fugue: missing: no such file or folder\n" }
  })
}

fn forge(motif: cover.Motif) -> List<u8> {
  envelope.seal(packed.encode(Cover { motifs: [motif], leftovers: [] }))
}

// Its 4,000,001 notes all coincide, so that the test won't use up memory if it fails.
test "a small file whose entries have too many notes is refused" with scenarios {
  motif = cover.Motif {
    notes: List.filled(41, Note { time: 0, pitch: 60 }),
    shifts: List.filled(97_561, score.Shift { time: 0, pitch: 0 }),
  }

  with_tool(() => {
    write_file("forged", forge(motif))
    expect run_command(each("unpack forged", "show forged"))
      == refused("forged: its entries have more notes than any packed score's")
  })
}

test "and so is one of 40 KB that lays a motif of 8,000 notes end to end" with scenarios {
  motif = cover.Motif {
    notes: List.filled_by(8000, i => Note { time: i, pitch: 60 }),
    shifts: List.filled_by(8000, i => score.Shift { time: 8000 * i, pitch: 0 }),
  }

  with_tool(() => {
    write_file("forged", forge(motif))
    expect run_command(each("unpack forged", "show forged"))
      == refused("forged: its entries have more notes than any packed score's")
  })
}

test "a mistyped score gets a message, and nothing is written" with scenarios {
  with_tool(() => {
    expect run_command("pack - --out out", input: "0 C4\n1\n")
      == refused("standard input: line 2: expected a time and a pitch, as in `16 F#4`")
    expect read_file("out") is none
  })
}

test "a score whose lines end in CR alone isn't taken for one long comment" with scenarios {
  with_tool(() => {
    expect run_command("pack - --out out", input: "# My tune\r0 C4\r1 D4\r")
      == refused("standard input: line 1: a line has to end with LF or CR LF, and not CR alone")
  })
}

// This is `unpack s.fug | sed 's/C4/D4' | pack - --out s.fug`, where sed fails.
test "a pipe that brings nothing doesn't wipe out a packed score" with scenarios {
  with_tool(() => {
    expect run_command("pack - --out s.fug", input: "0 C4\n") == CommandResult {
      stdout: "1 note in 16 bytes (16 without motifs): 0 motifs, and 1 left over\n\n"
        + "bar        1\nleft over  .\n",
    }

    outcome = run_command("pack - --out s.fug", input: "")
    expect run_command("unpack s.fug") == CommandResult { stdout: "0 C4\n" }
    expect outcome == refused("standard input: it has no notes")
  })
}

table Filler | line: Str {
  empty      | ""
  blank      | " \t"
  comment    | "# My tune"
  muted_note | " #0 C4"
}

test "no text without notes makes or changes a file" (lines: List<Filler>) with scenarios {
  text = lines.map(filler => filler.line).join(each("\n", "\r\n"))
  earlier = archive.pack(score.parse(tune))
  with_tool(() => {
    write_file("silence", text)
    write_file("old.fug", earlier)
    for out in ["old.fug", "new.fug"] {
      expect run_command("pack silence --out {out}") == refused("silence: it has no notes")
      expect run_command("pack - --out {out}", input: text)
        == refused("standard input: it has no notes")
    }

    expect read_file_bytes("old.fug") == earlier and read_file_bytes("new.fug") is none
  })
}

test "a file with no notes that was packed earlier still unpacks and shows" with scenarios {
  with_tool(() => {
    write_file("empty.fug", concat(["FUG1", [0, 0, 0, 2, 0x41, 0xd9, 0x12, 0xff, 0, 0]]))
    expect run_command("unpack empty.fug") == CommandResult {}
    expect run_command(each("show empty.fug", "show empty.fug --roll")) == CommandResult {
      stdout: "0 notes in 14 bytes (14 without motifs): 0 motifs, and 0 left over\n",
    }
  })
}

test "a score that a Windows editor began with a byte-order mark is packed" with scenarios {
  with_tool(() => {
    write_file("tune.txt", "\u{feff}0 C4\r\n4 D4\r\n")
    expect run_command("pack tune.txt --out tune.fug") == CommandResult {
      stdout: "2 notes in 18 bytes (18 without motifs): 0 motifs, and 2 left over\n\n"
        + "bar        1\nleft over  . .\n",
    }

    expect run_command("unpack tune.fug") == CommandResult { stdout: "0 C4\n4 D4\n" }
  })
}

const sequence_analysis = """
  8 notes in 28 bytes (30 without motifs): 1 motif, and 0 left over

  Motif A: 4 notes, 2 entries
    notes   C4 E4 D4 G4
    enters  1:1 on C4, 2:1 on D4 (+2)

  bar        1       2
  motif A    [===    [===
  left over

  """

test "the mark is skipped before a comment too, but not on a later line" with scenarios {
  sequence = "\u{feff}# A sequence\n0 C4\n2 E4\n3 D4\n6 G4\n16 D4\n18 F#4\n19 E4\n22 A4\n"
  with_tool(() => {
    expect run_command("pack - --out seq.fug", input: sequence)
      == CommandResult { stdout: sequence_analysis }

    write_file("tune.txt", "\u{feff}# My tune\r\n\r\n# 0 C4\r\n")
    expect run_command("pack tune.txt --out tune.fug") == refused("tune.txt: it has no notes")
    expect run_command("pack - --out bad.fug", input: "\u{feff}0 C4\n\u{feff}4 D4\n")
      == refused("standard input: line 2: a time is a whole number from 0 to 4294967295")
  })
}

test "a mark in front changes no file, printout or message" (
  opening: List<Filler>,
  crowd: List<Crowded>,
) with scenarios {
  text = opening.map(filler => "{filler.line}\r\n").join("")
    + score.to_text(crowded_score(crowd))
    + each("", "a mistake")

  with_tool(() => {
    expect run_command("pack - --out marked.fug", input: "\u{feff}{text}")
      == run_command("pack - --out plain.fug", input: text)
    expect read_file_bytes("marked.fug") == read_file_bytes("plain.fug")
  })
}

test "pack doesn't overwrite its score" with scenarios {
  with_tool(() => {
    expect run_command("pack tune --out ./tune") == CommandResult {
      exit_code: 2,
      stderr: "fugue: the packed file would overwrite the score\n",
    }

    expect read_file("tune") == tune
  })
}

// This is `head -1 tune | fugue pack - --out tune`.
test "nor a score that reaches it through a pipe" with scenarios {
  with_tool(() => {
    outcome = run_command("pack - --out tune", input: "0 C4\n")
    expect read_file_bytes("tune") == copy tune.bytes
    expect outcome == CommandResult {
      exit_code: 2,
      stderr: "fugue: tune: it isn't a packed score, so it wasn't replaced\n",
    }
  })
}

test "no command replaces a file that isn't a packed score" (contents: List<u8>) with scenarios {
  if "FUG1".bytes.starts_with(contents.first_items(4)) { return }
  with_tool(() => {
    write_file("mine", contents)
    command = each("pack tune", "pack -", "demo --entries 5")
    expect run_command("{command} --out mine", input: tune).exit_code == 2
    expect read_file_bytes("mine") == contents
  })
}

test "a packed file is replaced, even if it's cut short or empty" with scenarios {
  earlier = archive.pack(score.parse("0 C4"))
  with_tool(() => {
    for size in 0..=earlier.size {
      write_file("a.fug", earlier[..size])
      expect run_command("pack tune --out a.fug").exit_code == 0
      expect run_command("unpack a.fug") == CommandResult { stdout: tune }
    }
  })
}

test "whatever fails, the packed file is the old one or the new one" with scenarios {
  with_tool(() => {
    write_file("a.fug", archive.pack(score.parse("0 C4")))
    check_all_or_nothing("pack tune --out a.fug", reads: ["unpack a.fug"])
  })
}

const tune_analysis = """
  10 notes in 31 bytes (34 without motifs): 1 motif, and 1 left over

  Motif A: 3 notes, 3 entries
    notes   C4 D4 F4
    enters  1:1 on C4, 2:1 on G4 (+7), 3:2 on C3 (-12)

  bar        1       2       3
  motif A    [=      [=        [=
  left over     .

  """

test "pack and show print where the motifs enter" with scenarios {
  with_tool(() => {
    expect run_command("pack tune --out a.fug") == CommandResult { stdout: tune_analysis }
    expect run_command("show a.fug") == CommandResult { stdout: tune_analysis }
    expect run_command("show a.fug --roll").stdout.contains("\nB6                .\n")
    expect run_command("show tune") == refused("tune: it isn't a packed score")
  })
}

test "any cover that unpacks can be shown, even one that no packer would write" (forged: Cover) {
  unpacked = archive.unpack(envelope.seal(packed.encode(forged))) catch _ { return }
  expect describe(unpacked, with_roll: true).contains("left over")
}

test "demo finds the subject, and keeps the fugue that generate prints" with scenarios {
  with_tool(() => {
    shown = run_command("demo --seed 2 --entries 7 --out a.fug")
    expect shown.exit_code == 0 and shown.stdout.starts_with("Fugue in ")
    expect shown.stdout.contains(run_command("show a.fug").stdout)
    expect shown.stdout.contains("\n  subject    100% in A\n")
    expect run_command("unpack a.fug") == run_command("generate --seed 2 --entries 7")
  })
}

// ## What's printed is true of the score

fn expect_true_analysis(notes: Score) {
  unpacked = archive.unpack(archive.pack(notes))
  text = describe(unpacked, with_roll: false)
  told = read_motifs(text)
  expect told.size == unpacked.cover.motifs.size

  var marks = Map.of(notes.keys(), note => (note, u8('.')))
  for i, motif in unpacked.cover.motifs {
    letter = if i < 26 { told[i].name[0] } else { u8('#') }
    for note in notes_told(told[i], motif) {
      expect notes.has(note)
      marks[note] = if marks[note] == '.' { letter } else { '+' }
    }
  }

  roll = read_roll(describe(unpacked, with_roll: true).trim_prefix(text))
  expect roll.size == notes.size and Map.of_pairs(roll) == marks

  words = text.lines()[0].words().list()
  expect [0, 3, 8, 11].map(at => number(words[at]))
    == [notes.size, unpacked.file_size, told.size, marks.count((_, mark) => mark == '.')]
}

// Returns the notes of all the entries that are listed. Only their rhythm is taken from the file,
// since that isn't printed.
fn notes_told(told: readers.Told, stored: cover.Motif) -> Score {
  rhythm = Set.of(stored.notes.map(note => note.time)).keys().sorted()
  expect told.chords.size == rhythm.size and told.note_count == stored.notes.size
  expect told.chords.sum(chord => chord.size) == told.note_count
  expect told.entries.size == told.entry_count and told.entry_count == stored.shifts.size
  firsts = told.entries.map(entry => entry.first)
  expect firsts == in_order(Set.of(firsts))

  var notes = Set<Note>()
  for entry in told.entries {
    expect entry.first.pitch == told.chords[0][0] + entry.interval
    for i, chord in told.chords {
      time = entry.first.time + rhythm[i] - rhythm[0]
      for pitch in chord { notes.add(Note { time, pitch: pitch + entry.interval }) }
    }
  }

  notes
}

test "each entry that's listed is in the score, and the roll marks each note" (
  crowd: List<Crowded>,
) {
  expect_true_analysis(crowded_score(crowd))
}

test "and for notes that are anywhere" (notes: List<Note>) { expect_true_analysis(Set.of(notes)) }

test "and for motifs that overlap, at any tempo" (seed: Int) {
  expect_true_analysis(planted_score(seed, [1, 7, 17_000_001][seed.floor_mod(3)]))
}

test "and for a fugue" { expect_true_analysis(composer.compose(5, 9).notes()) }

test "and for more motifs than there are letters" {
  set_time_limit(120s)
  var notes = Set<Note>()
  for i in 0..90 {
    for note in noise(i / 3, 4, 12, 100) {
      notes.add(Note { ..note, time: note.time + i * i + 12 * i })
    }
  }

  expect archive.unpack(archive.pack(notes)).cover.motifs.size > 26
  expect_true_analysis(notes)
}
