// These tests of `pack` run the real main, with the helpers in main.tests.

import server/scenarios { CommandResult, read_file, read_file_bytes, run_command, write_file }
import ../find_model { Puzzle, all_entries, puzzle }
import ../readers { read_motifs }
import ../samples { Crowded, crowded_score }
import ../score { Note, Score, in_order }

// ## Reading the score

test "a mistyped score gets a message, and nothing is written" with scenarios {
  with_tool(() => {
    expect run_command("pack - --out out", input: "0 C4\n1\n")
      == refused("standard input: line 2: expected a time and a pitch, as in `16 F#4`")
    expect read_file("out") is none
  })
}

test "a sign in front of an octave is a mistake, in a score or a theme" with scenarios {
  reason = "a pitch is a name from C-1 to G9, or a number from 0 to 127"
  with_tool(() => {
    expect run_command("pack - --out tune.fug", input: "0 C4\n4 C+4\n")
      == refused("standard input: line 2: {reason}")

    write_file("score.txt", "0 E0\n4 D0\n8 C0\n")
    expect run_command("pack score.txt --out tune.fug --theme -", input: "0 E0\n4 D0\n8 C-0\n")
      == refused("standard input: line 3: {reason}")
    expect read_file_bytes("tune.fug") is none
  })
}

test "octave -1, leading zeros and a last line with no end are allowed" with scenarios {
  with_tool(() => {
    expect run_command("pack - --out tune.fug", input: "0 C-1\n4 C04\n8 060\n12 B0")
      == CommandResult {
        stdout: "4 notes in 22 bytes (22 without motifs): 0 motifs, and 4 left over\n\n"
          + "bar        1\nleft over  . . . .\n",
      }
  })
}

test "a score whose lines end in CR alone isn't taken for one long comment" with scenarios {
  with_tool(() => {
    expect run_command("pack - --out out", input: "# My tune\r0 C4\r1 D4\r")
      == refused("standard input: line 1: a line has to end with LF or CR LF, and not CR alone")
    expect run_command("pack - --out tune.fug", input: "0 C4\n# My tune\r4 D4\r8 E4\r")
      == refused("standard input: line 2: a line has to end with LF or CR LF, and not CR alone")
  })
}

// This is `unpack s.fug | sed 's/C4/D4' | pack - --out s.fug`, where sed fails.
test "a pipe that brings nothing doesn't wipe out a packed score" with scenarios {
  with_tool(() => {
    expect run_command("pack - --out s.fug", input: "0 C4\n") == CommandResult {
      stdout: "1 note in 16 bytes (16 without motifs): 0 motifs, and 1 left over\n\n"
        + "bar        1\nleft over  .\n",
    }

    outcome = run_command("pack - --out s.fug", input: "")
    expect run_command("unpack s.fug") == CommandResult { stdout: "0 C4\n" }
    expect outcome == refused("standard input: it has no notes")
  })
}

table Filler | line: Str {
  empty      | ""
  blank      | " \t"
  comment    | "# My tune"
  muted_note | " #0 C4"
}

test "no text without notes makes or changes a file" (lines: List<Filler>) with scenarios {
  text = lines.map(filler => filler.line).join(each("\n", "\r\n"))
  earlier = archive.pack(score.parse(tune))
  with_tool(() => {
    write_file("silence", text)
    write_file("old.fug", earlier)
    for out in ["old.fug", "new.fug"] {
      expect run_command("pack silence --out {out}") == refused("silence: it has no notes")
      expect run_command("pack - --out {out}", input: text)
        == refused("standard input: it has no notes")
    }

    expect read_file_bytes("old.fug") == earlier and read_file_bytes("new.fug") is none
  })
}

test "a score that a Windows editor began with a byte-order mark is packed" with scenarios {
  with_tool(() => {
    write_file("tune.txt", "\u{feff}0 C4\r\n4 D4\r\n")
    expect run_command("pack tune.txt --out tune.fug") == CommandResult {
      stdout: "2 notes in 18 bytes (18 without motifs): 0 motifs, and 2 left over\n\n"
        + "bar        1\nleft over  . .\n",
    }

    expect run_command("unpack tune.fug") == CommandResult { stdout: "0 C4\n4 D4\n" }
  })
}

const sequence_analysis = """
  8 notes in 28 bytes (30 without motifs): 1 motif, and 0 left over

  Motif A: 4 notes, 2 entries
    notes   C4 E4 D4 G4
    enters  1:1 on C4, 2:1 on D4 (+2)

  bar        1       2
  motif A    [===    [===
  left over

  """

test "a byte-order mark is skipped before a comment, but not on a later line" with scenarios {
  sequence = "\u{feff}# A sequence\n0 C4\n2 E4\n3 D4\n6 G4\n16 D4\n18 F#4\n19 E4\n22 A4\n"
  with_tool(() => {
    expect run_command("pack - --out seq.fug", input: sequence)
      == CommandResult { stdout: sequence_analysis }

    write_file("tune.txt", "\u{feff}# My tune\r\n\r\n# 0 C4\r\n")
    expect run_command("pack tune.txt --out tune.fug") == refused("tune.txt: it has no notes")
    expect run_command("pack - --out bad.fug", input: "\u{feff}0 C4\n\u{feff}4 D4\n")
      == refused("standard input: line 2: a time is a whole number from 0 to 4294967295")
  })
}

test "a byte-order mark in front changes no file, printout or message" (
  opening: List<Filler>,
  crowd: List<Crowded>,
) with scenarios {
  text = opening.map(filler => "{filler.line}\r\n").join("")
    + score.to_text(crowded_score(crowd))
    + each("", "a mistake")

  with_tool(() => {
    expect run_command("pack - --out marked.fug", input: "\u{feff}{text}")
      == run_command("pack - --out plain.fug", input: text)
    expect read_file_bytes("marked.fug") == read_file_bytes("plain.fug")
  })
}

// ## The theme as motif A

const themed_analysis = """
  47 notes in 70 bytes (108 without motifs): 2 motifs, and 8 left over

  Motif A: 6 notes, 4 entries
    notes   D4 A4 F4 D4 C#4 E4
    enters  1:1 on D4, 2:1 on A4 (+7), 4:1 on D3 (-12), 4:3+2 on D5 (+12)

  Motif B: 5 notes, 3 entries
    notes   F3 G3 Bb3 A3 G3
    enters  1:1+1 on F3, 2:1+1 on C4 (+7), 4:1+1 on F2 (-12)

  bar        1       2       3       4       5       6
  motif A    [=======[=======        [====[=======
  motif B    [=======[=======        [=======
  left over                  . . ....                .

  """

const unthemed_analysis = """
  47 notes in 72 bytes (108 without motifs): 1 motif, and 14 left over

  Motif A: 11 notes, 3 entries
    notes   D4 F3 G3 A4 Bb3 F4 A3 D4 C#4 E4 G3
    enters  1:1 on D4, 2:1 on A4 (+7), 4:1 on D3 (-12)

  bar        1       2       3       4       5       6
  motif A    [=======[=======        [=======
  left over                  . . ....     . . ....   .

  """

test "a theme is motif A, where the search would glue it to its countersubject" with scenarios {
  with_piece(() => {
    expect run_command("pack piece.txt --out piece.fug --theme piece_subject.txt")
      == CommandResult { stdout: themed_analysis }
    expect run_command("show piece.fug") == CommandResult { stdout: themed_analysis }
    expect run_command("unpack piece.fug").stdout == score.to_text(score.parse(piece))
    expect run_command("pack piece.txt --out piece.fug")
      == CommandResult { stdout: unthemed_analysis }
  })
}

const single_entry_analysis = """
  47 notes in 77 bytes (108 without motifs): 2 motifs, and 8 left over

  Motif A: 6 notes, 1 entry
    notes   D4 G3 B3 D4 Eb4 C4
    enters  3:1 on D4

  Motif B: 11 notes, 3 entries
    notes   D4 F3 G3 A4 Bb3 F4 A3 D4 C#4 E4 G3
    enters  1:1 on D4, 2:1 on A4 (+7), 4:1 on D3 (-12)

  bar        1       2       3       4       5       6
  motif A                    [=======
  motif B    [=======[=======        [=======
  left over                               . . ....   .

  """

test "a theme is kept even with one entry" with scenarios {
  inversion = "# the inversion, typed at another time and pitch\n"
    + "5 F4\n9 Bb3\n13 D4\n16 F4\n17 F#4\n19 Eb4\n"

  with_piece(() => {
    expect run_command("pack piece.txt --out once.fug --theme -", input: inversion)
      == CommandResult { stdout: single_entry_analysis }
  })
}

test "the time and pitch of a theme change no byte of the file" with scenarios {
  shift = score.Shift { time: each(3, score.max_time - 14), pitch: each(-61, 58) }
  moved = Set.of(score.parse(piece_subject).filter_map(note => note.moved(shift)))
  with_piece(() => {
    expect run_command("pack - --out a.fug --theme piece_subject.txt", input: piece).exit_code == 0
    expect run_command("pack piece.txt --out b.fug --theme -", input: score.to_text(moved))
      == CommandResult { stdout: themed_analysis }
    expect read_file_bytes("b.fug") == read_file_bytes("a.fug")
  })
}

// ## Varied entries

test "a tonal answer isn't an entry of motif A, which would change its notes" with scenarios {
  with_art(() => {
    shown = run_command("pack art.txt --out art.fug --theme art_subject.txt")
    expect read_motifs(shown.stdout)[0].entries.map(entry => entry.first.time) == [0]
    expect run_command("unpack art.fug").stdout == score.to_text(score.parse(art))
  })
}

const tonal_analysis = """
  8 notes in 35 bytes (30 without motifs): 1 motif, and 4 left over

  Motif A: 4 notes, 1 entry
    notes   C4 G4 E4 D4
    enters  1:1 on C4

  bar        1       2
  motif A    [======
  left over          . . . .

  """

test "pack says that motif A leaves out a tonal answer" with scenarios {
  opening = "0 C4\n4 G4\n8 E4\n12 D4\n"
  with_tool(() => {
    write_file("piece.txt", opening + "16 G4\n20 C5\n24 B4\n28 A4\n")
    write_file("opening.txt", opening)
    expect run_command("pack piece.txt --out piece.fug --theme opening.txt") == CommandResult {
      stdout: tonal_analysis,
      stderr: "fugue: motif A leaves out 1 varied entry, which `find` lists\n",
    }
  })
}

const varied_analysis = """
  29 notes in 68 bytes (72 without motifs): 1 motif, and 17 left over

  Motif A: 6 notes, 2 entries
    notes   D4 A4 F4 D4 C#4 E4
    enters  1:1 on D4, 5:1 on D3 (-12)

  bar        1       2       3       4       5
  motif A    [=======                        [=======
  left over          . . ..... . ... . . ....

  """

test "pack counts the varied entries of the plain form, and of no other" with scenarios {
  varied = piece_subject
    + "# a tonal answer\n16 A4\n20 D5\n24 C5\n27 A4\n28 Ab4\n30 B4\n"
    + "# in the major, without its last note\n32 F3\n36 C4\n40 A3\n43 F3\n44 E3\n"
    + "# inverted, with one note changed\n48 A4\n52 D4\n56 F4\n59 A4\n60 Bb4\n62 G4\n"
    + "# the subject, an octave down\n64 D3\n68 A3\n72 F3\n75 D3\n76 C#3\n78 E3\n"

  with_piece(() => {
    write_file("piece.txt", varied)
    expect run_command("pack piece.txt --out piece.fug --theme piece_subject.txt")
      == CommandResult {
        stdout: varied_analysis,
        stderr: "fugue: motif A leaves out 2 varied entries, which `find` lists\n",
      }
  })
}

// The theme itself is added to the score, so that it isn't refused.
fn expect_entries_accounted_for(others: Score, theme: [Note]) {
  notes = others.union(Set.of(theme))
  plain = all_entries(notes, theme, theme.size / 3).filter(fit => fit.form == 0)
  write_file("score.txt", score.to_text(notes))
  write_file("theme.txt", score.to_text(Set.of(theme)))
  outcome = run_command("pack score.txt --out a.fug --theme theme.txt")
  motif = archive.unpack(read_file_bytes("a.fug") else []).cover.motifs[0]
  stored = motif.shifts.map(shift => motif.entry(shift))
  expect outcome.exit_code == 0 and outcome.stdout == run_command("show a.fug").stdout
  expect outcome.stderr == match plain.count(fit => not stored.has(fit.used())) {
    0 => ""
    1 => "fugue: motif A leaves out 1 varied entry, which `find` lists\n"
    count => "fugue: motif A leaves out {count} varied entries, which `find` lists\n"
  }
}

test "each plain entry that find lists is in motif A, or counted as left out" (seed: Int)
    with scenarios {
  Puzzle { notes, theme, .. } = puzzle(seed)
  with_tool(() => expect_entries_accounted_for(notes, theme))
}

test "each plain entry of a theme that overlaps itself is in motif A, or counted" (
  crowd: List<Crowded>,
) with scenarios {
  theme = in_order(score.parse(each("0 0\n1 0\n2 0", "0 0\n1 1\n2 0\n3 1\n4 2\n5 0")))
  with_tool(() => expect_entries_accounted_for(crowded_score(crowd), theme))
}

// ## Refusing a theme

// Returns how `pack` ends, which has to be the same with an earlier file and with none.
fn pack_changing_nothing(arguments: Str, input: Str) -> CommandResult {
  earlier = archive.pack(score.parse(tune))
  write_file("old.fug", earlier)
  outcome = run_command("pack {arguments} --out old.fug", input: input)
  expect run_command("pack {arguments} --out new.fug", input: input) == outcome
  expect read_file_bytes("old.fug") == earlier and read_file_bytes("new.fug") is none
  outcome
}

test "a theme that's only there inverted or varied never enters" with scenarios {
  notes = each(
    "0 C3\n32 D4\n36 G3\n40 B3\n43 D4\n44 Eb4\n46 C4\n",
    piece_subject.replace("A4", "G4"),
    piece_subject.replace("14 E4", ""),
  )

  with_piece(() => {
    expect pack_changing_nothing("- --theme piece_subject.txt", notes)
      == refused("piece_subject.txt: the theme never enters, in its plain form with no differences")
  })
}

test "pack refuses a theme as find does" with scenarios {
  with_art(() => {
    for text in ["0 D4\n4 A4\n4 F4\n8 D4\n", "0 C4\n1\n", "# none", "0 C4\n0 D4", scale(101)] {
      outcome = pack_changing_nothing("art.txt --theme -", text)
      expect outcome.exit_code == 1
        and outcome == run_command("find art.fug --theme -", input: text)
    }

    expect pack_changing_nothing("art.txt --theme missing", "")
      == misused("missing: no such file or folder")
  })
}

test "pack reports the command line, then the score, and then the theme" with scenarios {
  with_piece(() => {
    expect pack_changing_nothing("- --theme -", each("0 D4\n4 A4\n8 F4\n", "a mistake"))
      == misused("the score and the theme can't both be standard input")
    expect pack_changing_nothing("- --theme missing", "")
      == refused("standard input: it has no notes")
    expect pack_changing_nothing("missing --theme -", "")
      == misused("missing: no such file or folder")
    expect pack_changing_nothing("tune --theme -", "0 D4\n4 A4\n4 F4\n8 D4\n")
      == refused("standard input: a theme plays one note at a time")
  })
}
