import ./cover { Cover, Motif }
import ./readers
import ./score { Shift, in_order, parse }

fn motif(notes: Str, times: [score.Time]) -> Motif {
  Motif { notes: in_order(parse(notes)), shifts: times.map(time => Shift { time, pitch: 0 }) }
}

// A's second entry begins before its first has ended, and B shares a note with it.
fn example() -> Analysis {
  Analysis.of(Cover {
    motifs: [motif("0 C4\n4 E4\n8 D4", [16, 22]), motif("0 D4\n2 G4", [30, 70])],
    leftovers: in_order(parse("40 C4")),
  })
}

test "the timeline starts at the first bar that has a note, and shows a stretto" {
  expect timeline(timeline_rows(example())) == """
    bar        2       3       4       5
    motif A    [==[====
    motif B           [=                  [=
    left over              .

    """
}

test "the timeline fits the page, however long the score is" {
  far = Analysis.of(Cover { motifs: [], leftovers: in_order(parse("0 C4\n4294967295 C4")) })
  expect timeline(timeline_rows(far)) == """
    bar        1       33554433        100663297       167772161       234881025
    left over  .{" ".repeat(62)}.

    """
  expect timeline(timeline_rows(Analysis { motifs: [], leftovers: [] })) == ""
}

test "each mark of the timeline is under the time of its note" (
  first: u16,
  length: u16,
  lone: u16,
) {
  note = Note { time: first, pitch: 60 }
  entry = [note, Note { time: Int(first) + length, pitch: 61 }]

  // Two more notes make the score start in bar 1, and have at least two numbered bars.
  rows = [
    TimelineRow { label: "entry", spans: [entry] },
    TimelineRow { label: "lone", spans: [[Note { ..note, time: lone }]] },
    TimelineRow { label: "more", spans: [[Note { ..note, time: 0 }], [Note { ..note, time: 16 }]] },
  ]

  text = timeline(rows)
  lines = text.lines().map(row => row[11..])
  column_time = (readers.number(lines[0][8..].cut(' ').0) - 1) * 16 / 8
  (from, to) = (first / column_time, entry[1].time / column_time)
  expect lines[1] == "{" ".repeat(from)}[{"=".repeat(to - from)}"
  expect lines[2] == "{" ".repeat(lone / column_time)}."
}

test "the piano roll marks each note with its motif" {
  expect piano_roll(example()) == """

    bar        1               2               3               4
    G4                                         B
    E4                             A     A
    D4                                 A     +
    C4                         A     A                 .

    bar        5               6               7               8
    G4                 B
    D4               B

    """
}
