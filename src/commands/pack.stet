// The `pack` command.

part of main

fn pack(input: cli.FileOrDash, output: Path, theme_input: cli.FileOrDash?) {
  // What's saved is the packed form of the notes in the text that was read.
  claim before io.save(path, saved, _) {
    path == output and any archive.pack(notes, _, _) returned file {
      file == saved and any read_unless_same(_, _) returned text {
        every note: score.Note { notes.has(note) == score.lists(text, note) }
      }
    }
  }

  claim if succeeds { io.save returned _ }

  // A score with no mistakes is refused only for its size, and before any theme is read.
  claim if read_theme never called {
    every score.parse(_) returned notes { (fails Refused(_)) == not (1 <= notes.size <= 2_000_000) }
  }

  claim before read_theme(_) {
    theme_input is not none and any score.parse(_) returned notes { 1 <= notes.size <= 2_000_000 }
  }

  // A theme that was read is refused exactly when the score doesn't have it, note for note.
  claim after read_theme(_) returned theme { finder.exact_occurrence(_, theme) called }
  claim before finder.exact_occurrence(notes, _) {
    any read_unless_same(_, _) returned text {
      every note: score.Note { notes.has(note) == score.lists(text, note) }
    }
  }

  claim every finder.exact_occurrence(notes, theme) returned _ {
    (fails Refused(_)) == not finder.occurs_exactly(notes, theme)
  }

  // The first motif is chosen only by a theme, and is a copy of it in the score.
  claim before archive.pack(notes, _, chosen) {
    if theme_input is not none {
      chosen is some(first)
        and notes.has_all(first)
        and any read_theme(_) returned theme { finder.is_plain_copy(first, theme) }
    } else {
      chosen is none
    }
  }

  // A score or a theme that's refused leaves the output as it was, and nothing is printed.
  claim if fails Refused(_) or fails Misused(_) {
    io.save never called and rehearse_save never called and io.printed() == ""
  }

  claim if succeeds { read_theme never failed }

  if are_both_standard_input(input, theme_input) {
    fail Misused { reason: "the score and the theme can't both be standard input" }
  }

  text = read_unless_same(input, output)
  notes = score.parse(text) catch e { fail refusal(input, "{e}") }
  if size_problem(notes.size) is some(reason) { fail refusal(input, reason) }

  source = theme_input else return pack_and_describe(notes, output)
  theme = read_theme(source)

  // A varied entry won't do, since a motif's notes all have to be in the score.
  chosen = finder.exact_occurrence(notes, theme)
    else fail refusal(source, "the theme never enters, in its plain form with no differences")

  pack_and_describe(notes, output, chosen)
  mention_left_out(finder.count_left_out(notes, theme), output)
}

fn pack_and_describe(notes: score.Score, output: Path, chosen: Chosen? = none) {
  file = check_pack_and_save(notes, output, chosen)
  if not is_standard_output(output) { print(describe(read_back(file), with_roll: false)) }
}

fn mention_left_out(count: Int, output: Path) {
  if count == 0 or is_standard_error(output) { return }

  left_out = count.with_noun("varied entry", "varied entries")
  io.print_error("fugue: motif A leaves out {left_out}, which `find` lists")
}
