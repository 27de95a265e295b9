// These tests of `find` run the real main, with the helpers in main.tests.

import server/scenarios { CommandResult, read_file, read_file_bytes, run_command, write_file }
import ../cover { Cover }
import ../packed
import ../score { in_order }

// ## What's found

import server/scenarios { CommandResult, read_file, read_file_bytes, run_command, write_file }

const subject_entries = """
  Theme: 12 notes, 5 entries
    1:1 on D4, plain
    5:1 on A4 (+7), plain
      note 2 is D5 (-2)
      note 11 is Bb4 (-1)
    9:1 on A3 (-5), inverted
      note 3 is F3 (-1)
      note 8 is F3 (-1)
      note 10 is F3 (-1)
    10:1 on E5 (+12), diminished
      note 1 is E5 (+2)
      note 12 is missing
    15:1 on D2 (-17), inv. aug.
      note 1 is missing

  bar        1       5       9       13      17      21
  plain      [=======[========
  inverted                   [========
  inv. aug.                              [==============
  diminished                   [===

  """

test "find lists a theme's varied entries, and changes no file" with scenarios {
  with_art(() => {
    packed_art = read_file_bytes("art.fug")
    expect run_command("find art.fug --theme art_subject.txt")
      == CommandResult { stdout: subject_entries }
    expect read_file_bytes("art.fug") == packed_art and read_file("art_subject.txt") == art_subject
  })
}

const close_entries = """
  Theme: 12 notes, 2 entries
    1:1 on D4 (-12), plain
    15:1 on D2 (-29), inv. aug.
      note 1 is missing

  bar        1       5       9       13      17      21
  plain      [========
  inv. aug.                              [==============

  """

test "a theme may be at any time and pitch, and allow fewer differences" with scenarios {
  theme = "\u{feff}# an octave up, and three sixteenths late\n"
    + "3 D5\n11 A5\n19 F5\n27 D5\n35 C#5\n43 D5\n47 E5\n51 F5\n61 G5\n63 F5\n65 E5\n67 D5\n"

  with_art(() => {
    expect run_command("find art.fug --theme - --differences 1", input: theme)
      == CommandResult { stdout: close_entries }
  })
}

const motif_entries = """
  Theme: 10 notes, 5 entries
    1:1 on D4, plain
    5:1 on A4 (+7), plain
    9:1 on A3 (-5), inverted
      note 2 is F3 (-1)
      note 7 is F3 (-1)
      note 9 is F3 (-1)
    10:1 on E5 (+12), diminished
      note 1 is E5 (+2)
      note 10 is missing
    16:1 on F#2 (-17), inv. aug.
      note 1 is missing

  bar        1       5       9       13      17      21
  plain      [=======[========
  inverted                   [========
  inv. aug.                                [============
  diminished                   [===

  """

test "a theme may be a motif's first entry" with scenarios {
  with_art(() => {
    expect run_command("find art.fug --motif A") == CommandResult { stdout: motif_entries }
    expect run_command("find art.fug --motif Z") == misused("art.fug: it has no motif Z")
  })
}

test "finding no entry isn't a failure" with scenarios {
  with_art(() => {
    expect run_command("find art.fug --theme - --differences 0", input: "0 C4\n1 F#4\n2 C5\n")
      == CommandResult { stdout: "Theme: 3 notes, 0 entries\n" }
  })
}

// ## How many differences

test "by default, a third of the theme's notes may differ, rounded down" with scenarios {
  (size, allowed) = each((3, 1), (5, 1), (6, 2), (11, 3), (100, 33))
  with_tool(() => {
    for (lost, count) in [(allowed, "1 entry"), (allowed + 1, "0 entries")] {
      notes = in_order(score.parse(scale(size - lost)))
      write_file("a.fug", envelope.seal(packed.encode(Cover { motifs: [], leftovers: notes })))
      shown = run_command("find a.fug --theme -", input: scale(size))
      expect shown.stdout.starts_with("Theme: {size} notes, {count}\n")
    }
  })
}

test "the differences have to be less than half of the theme's notes" with scenarios {
  with_art(() => {
    for allowed in [6, Int.max_value()] {
      expect run_command("find art.fug --theme art_subject.txt --differences {allowed}")
        == misused("--differences has to be less than half of the theme's 12 notes")
    }

    expect run_command("find art.fug --theme art_subject.txt --differences 5").exit_code == 0
    expect run_command("find art.fug --theme - --differences 2", input: scale(5)).exit_code == 0
    expect run_command("find art.fug --theme - --differences 3", input: scale(5))
      == misused("--differences has to be less than half of the theme's 5 notes")
  })
}

// ## What's refused

fn refusal_of_theme(text: Str) -> Text {
  outcome = run_command("find art.fug --theme - --differences 50", input: text)
  expect outcome.exit_code == 1 and outcome.stdout == ""
  outcome.stderr.trim_prefix("fugue: standard input: ").trim_end()
}

test "a theme is refused as a score is, then for its size, and then for a chord" with scenarios {
  with_art(() => {
    expect refusal_of_theme("0 C4\n1\n") == "line 2: expected a time and a pitch, as in `16 F#4`"
    expect refusal_of_theme("# none") == "it has no notes, and a theme needs 3 to 100 notes"
    for text in ["0 C4\n0 D4", "0 C4\n1 D4\n0 C4", scale(101), scale(100) + "0 C4"] {
      expect refusal_of_theme(text) == "a theme needs 3 to 100 notes"
    }

    expect run_command("find art.fug --theme -", input: "0 D4\n8 A4\n8 F4\n16 D4\n")
      == refused("standard input: a theme plays one note at a time")
  })
}

test "find refuses a motif that can't be a theme" with scenarios {
  (text, reason) = each(
    ("0 C4\n1 D4", "a theme needs 3 to 100 notes"),
    ("0 C4\n1 D4\n1 F4", "a theme plays one note at a time"),
  )

  motif = cover.Motif {
    notes: in_order(score.parse(text)),
    shifts: [score.Shift { time: 0, pitch: 0 }],
  }

  with_tool(() => {
    write_file("forged", forge(motif))
    expect run_command("find forged --motif A") == refused("forged: motif A: {reason}")
  })
}

test "find refuses a file as show does, and reads one with no notes" with scenarios {
  file = archive.pack(score.parse(tune))
  with_tool(() => {
    write_file("short", file[..file.size - 1])
    for name in ["short", "tune", "missing"] {
      expect run_command("find {name} --theme tune") == run_command("show {name}")
    }

    write_file("empty.fug", archive.pack(Set()))
    expect run_command("find empty.fug --theme tune")
      == CommandResult { stdout: "Theme: 10 notes, 0 entries\n" }
    expect run_command("find empty.fug --theme missing")
      == misused("missing: no such file or folder")
  })
}

test "find's command line is checked before anything is read" with scenarios {
  (arguments, message) = each(
    ("missing", "either --theme or --motif"),
    ("missing --theme tune --motif A", "either --theme or --motif"),
    ("missing --motif A --differences -1", "can't be negative"),
    ("- --theme -", "can't both be standard input"),
  )

  with_tool(() => {
    outcome = run_command("find {arguments}", input: tune)
    expect outcome.exit_code == 2 and outcome.stdout == "" and outcome.stderr.contains(message)
  })
}
