// The `pack` command. Each step has the claims about its own work, and `pack`'s join them up.

part of main

// A theme, and its notes at one place where the score has it exactly.
data LocatedTheme { theme: Theme, notes: Chosen }

fn pack(input: cli.FileOrDash, output: Path, theme_input: cli.FileOrDash?) {
  // It saves the packed form of the score that it read, with any theme as the first motif.
  claim if succeeds { io.save returned _ and read_and_locate_theme never failed }
  claim before io.save(path, saved, _) {
    path == output and any archive.pack(notes, _, _) returned file {
      file == saved and read_score returned notes
    }
  }

  claim before read_and_locate_theme(_, notes) {
    theme_input is not none and read_score returned notes
  }

  claim before archive.pack(notes, _, chosen) {
    if theme_input is none {
      chosen is none
    } else {
      any read_and_locate_theme(_, searched) returned located {
        searched == notes and chosen == located.notes
      }
    }
  }

  // Only those two steps refuse anything. The output then stays as it was, and nothing is printed.
  claim (fails Refused(_))
    == (read_score failed Refused(_) or read_and_locate_theme failed Refused(_))
  claim if fails Refused(_) or fails Misused(_) {
    io.save never called and rehearse_save never called and io.printed() == ""
  }

  if are_both_standard_input(input, theme_input) {
    fail Misused { reason: "the score and the theme can't both be standard input" }
  }

  notes = read_score(input, output)
  located: LocatedTheme? = if theme_input is some(source) {
    read_and_locate_theme(source, notes)
  } else {
    none
  }

  file = check_pack_and_save(notes, output, located?.notes)
  if not is_standard_output(output) { print(describe(read_back(file), with_roll: false)) }
  if located?.theme is some(theme) {
    mention_left_out(finder.count_left_out(notes, theme), output)
  }
}

fn read_score(input: cli.FileOrDash, output: Path) -> score.Score {
  // It returns just the notes in the text that was read.
  claim if succeeds {
    1 <= result.size <= 2_000_000 and any read_unless_same(_, _) returned text {
      every note: score.Note { result.has(note) == score.lists(text, note) }
    }
  }

  // A score with no mistakes is refused only for its size.
  claim every score.parse(_) returned notes {
    (fails Refused(_)) == not (1 <= notes.size <= 2_000_000)
  }

  parse_score(input, read_unless_same(input, output))
}

fn read_and_locate_theme(input: cli.FileOrDash, notes: score.Score) -> LocatedTheme {
  claim if succeeds {
    read_theme returned (result.theme)
      and read_theme never failed
      and notes.has_all(result.notes)
      and finder.is_plain_copy(result.notes, result.theme)
  }

  // A theme that was read is refused exactly when the score doesn't have it, note for note.
  claim every read_theme(_) returned theme {
    (fails Refused(_)) == not finder.occurs_exactly(notes, theme)
  }

  theme = read_theme(input)

  // A varied entry won't do, since a motif's notes all have to be in the score.
  occurrence = finder.exact_occurrence(notes, theme)
    else fail refusal(input, "the theme never enters, in its plain form with no differences")

  LocatedTheme { theme, notes: occurrence }
}

fn mention_left_out(count: Int, output: Path) {
  if count == 0 or is_standard_error(output) { return }

  left_out = count.with_noun("varied entry", "varied entries")
  io.print_error("fugue: motif A leaves out {left_out}, which `find` lists")
}
