import ./cover { Cover, Motif }
import ./score { Shift, in_order, parse }

test "shares are listed from the largest, without those that are small" {
  shifts = [Shift { time: 0, pitch: 0 }]
  found = Analysis.of(Cover {
    motifs: [
      Motif { notes: in_order(parse("0 C4\n9 C4")), shifts },
      Motif { notes: in_order(parse("8 C4")), shifts },
    ],
    leftovers: in_order(parse("1 C4\n2 C4")),
  })

  expect shares(parse("0 C4\n1 C4\n2 C4"), found) == "66% left over, 33% in A"
  expect shares(parse("0 C4\n9 C4"), found) == "100% in A"
}
