import ./find_model { Puzzle, printout, puzzle }
import ./samples { Crowded, crowded_score }
import ./score { Note, Score, parse }

fn findings(notes: Score, line: [Note], allowed: Size) -> Text {
  theme = Theme.of(line)
  describe(theme, finder.entries(notes, theme, allowed))
}

test "an entry whose placing begins before time 0 and below pitch 0 is told by its second note" {
  expect findings(parse("1 C#-1\n5 F-1\n17 B-1"), parse("0 C4\n4 E4\n8 Ab4\n20 D5").keys(), 1)
    == """
      Theme: 4 notes, 1 entry
        1:1+1 on C#-1 (-63), plain
          note 1 is missing

      bar        1       2
      plain      [========

      """
}

test "with no entries, there's only the first line" {
  expect findings(parse(each("", "0 C4")), parse("0 C4\n4 E4\n8 G4").keys(), 1)
    == "Theme: 3 notes, 0 entries\n"
}

test "find prints what the plain version prints" (seed: Int) {
  Puzzle { notes, theme, allowed } = puzzle(seed)
  expect findings(notes, theme, allowed) == printout(notes, theme, allowed)
}

test "find prints as the plain version does for a crowded score and a very wide theme" (
  crowd: List<Crowded>,
  tune: [Crowded; 5],
) {
  theme =
    List.filled_by(5, i => Note { time: 2 * i, pitch: crowded_score([tune[i]]).keys()[0].pitch })
  expect findings(crowded_score(crowd), theme, 2) == printout(crowded_score(crowd), theme, 2)
}

test "find prints as the plain version does for a theme that spans all of time" {
  theme = parse("0 0\n2 127\n4294967294 0").keys()
  notes = parse("0 127\n1 0\n2 0\n4 0\n2147483647 127\n4294967291 0\n4294967295 127")
  expect findings(notes, theme, 1) == printout(notes, theme, 1)
}
