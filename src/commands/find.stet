// The `find` command.

part of main

fn find(input: cli.FileOrDash, options: Find) {
  claim never uses files except [files.read]

  // What's printed is the entries that were found in all of the file's notes.
  claim if succeeds {
    any archive.unpack(_) returned unpacked {
      any finder.entries(notes, theme, allowed) returned found {
        notes == unpacked.notes
          and allowed == (options.differences else theme.notes.size / 3)
          and io.printed() == findings.describe(theme, found)
      }
    }
  }

  claim if fails Refused(_) or fails Misused(_) { io.printed() == "" }

  if are_both_standard_input(input, options.theme) {
    fail Misused { reason: "the packed file and the theme can't both be standard input" }
  }

  unpacked = read_packed(input)
  theme = match (options.theme, options.motif) {
    (some(source), _) => read_theme(source)
    (_, some(name)) => theme_from_motif(input, unpacked, name)
    else => never
  }

  size = theme.notes.size
  allowed = options.differences else theme.default_differences()
  if allowed >= size.ceil_div(2) {
    fail Misused { reason: "--differences has to be less than half of the theme's {size} notes" }
  }

  print(findings.describe(theme, finder.entries(unpacked.notes, theme, allowed)))
}

fn theme_from_motif(input: cli.FileOrDash, unpacked: archive.Unpacked, name: Str) -> Theme {
  found = Analysis.of(unpacked.cover)
  motif = found.motifs.first_where(each => each.name == name)
    else fail Misused { reason: "{input_name(input)}: it has no motif {name}" }

  Theme.of(motif.entries[0].notes) catch flaw {
    fail refusal(input, "motif {name}: {flaw.message}")
  }
}
