// These tests of the rules on `--out` run the real main, with the helpers in main.tests.

import server/scenarios {
  CommandResult, check_all_or_nothing, read_file, read_file_bytes, run_command, write_file,
}

fn not_replaced(name: Str) -> CommandResult {
  misused("{name}: it isn't a packed score, so it wasn't replaced")
}

// ## Keeping the inputs

test "pack doesn't overwrite its score" with scenarios {
  with_tool(() => {
    expect run_command("pack tune --out ./tune")
      == misused("the packed file would overwrite the score")
    expect read_file("tune") == tune
  })
}

// This is `head -1 tune | fugue pack - --out tune`.
test "pack doesn't overwrite a score that reaches it through a pipe" with scenarios {
  with_tool(() => {
    outcome = run_command("pack - --out tune", input: "0 C4\n")
    expect read_file_bytes("tune") == copy tune.bytes
    expect outcome == not_replaced("tune")
  })
}

test "pack doesn't overwrite its theme" with scenarios {
  with_piece(() => {
    source = each("piece_subject.txt", "-")
    expect run_command(
      "pack piece.txt --out piece_subject.txt --theme {source}",
      input: piece_subject,
    ) == not_replaced("piece_subject.txt")
    expect read_file("piece_subject.txt") == piece_subject
  })
}

// ## What may be replaced

test "a document that begins as a packed file does isn't replaced" with scenarios {
  notes = each("FUG1: my notes on the first fugue\n", "FUG")
  with_tool(() => {
    write_file("notes.txt", notes)
    expect run_command("{each("pack tune", "demo")} --out notes.txt") == not_replaced("notes.txt")
    expect read_file("notes.txt") == notes
  })
}

fn expect_left_alone(command: Str, contents: [u8]) {
  write_file("mine", contents)
  expect run_command("{command} --out mine", input: tune) == not_replaced("mine")
  expect read_file_bytes("mine") == copy contents
}

test "no command replaces a file that isn't a packed score, however it begins" (rest: List<u8>)
    with scenarios {
  earlier = archive.pack(score.parse("0 C4"))
  contents = earlier[..each(0, 4, envelope.header_size, earlier.size)] + rest
  if contents.is_empty() or contents == earlier { return }
  with_tool(() => expect_left_alone(each("pack tune", "pack -", "demo --entries 5"), contents))
}

test "a packed file that's cut or damaged anywhere isn't replaced" with scenarios {
  earlier = archive.pack(score.parse("0 C4"))
  with_tool(() => {
    for at, byte in earlier {
      if at > 0 { expect_left_alone("pack tune", earlier[..at]) }
      expect_left_alone("pack tune", earlier[..at] + [byte ^ 1] + earlier[at + 1..])
    }
  })
}

test "an empty file is replaced, and so is one with the right length and checksum" (body: List<u8>)
    with scenarios {
  with_tool(() => {
    for earlier in [List<u8>(), archive.pack(score.parse("0 C4")), envelope.seal(body)] {
      write_file("a.fug", earlier)
      expect run_command("pack tune --out a.fug").exit_code == 0
      expect run_command("unpack a.fug") == CommandResult { stdout: tune }
    }
  })
}

// ## Saving

test "whatever fails, the packed file is the old one or the new one" with scenarios {
  with_tool(() => {
    write_file("a.fug", archive.pack(score.parse("0 C4")))
    check_all_or_nothing("pack tune --out a.fug", reads: ["unpack a.fug"])
  })
}

test "a wrong output is reported after any mistake in the score or the theme" with scenarios {
  out = each("piece_subject.txt", "missing/a.fug", "folder")
  with_piece(() => {
    write_file("folder/tune", tune)
    expect run_command("pack - --out {out}") == refused("standard input: it has no notes")
    expect run_command("pack tune --out {out} --theme -", input: "0 D4\n4 A4\n4 F4\n8 D4\n")
      == refused("standard input: a theme plays one note at a time")
    expect run_command("pack tune --out {out} --theme -", input: piece_subject)
      == refused("standard input: the theme never enters, in its plain form with no differences")
  })
}
