import ./composer
import ./samples { Crowded, crowded_score, noise }
import ./score { Shift, in_order, parse }

// Checks the rules without the cover's own code, and that the motifs are worth their storage.
fn expect_sound_cover(notes: Score) {
  found = compress(notes)
  var played = Set<Note>(), points = found.leftovers.size
  for motif in found.motifs {
    expect motif.notes.size >= 3 and motif.shifts.size >= 2
    points += motif.notes.size + motif.shifts.size
    for shift in motif.shifts {
      for note in motif.notes {
        played.add(Note { time: note.time + shift.time, pitch: note.pitch + shift.pitch })
      }
    }
  }

  expect notes.has_all(played)
  expect found.leftovers == in_order(notes.difference(played))
  expect points + 2 * found.motifs.size <= notes.size
}

test "a motif, its three entries and a leftover, worked by hand" {
  found = compress(parse("2 C4\n3 D4\n5 F4\n10 G4\n11 A4\n13 C5\n12 C3\n13 D3\n15 F3\n7 B6"))
  expect found.leftovers == in_order(parse("7 B6"))
  expect found.motifs == [
    Motif {
      notes: in_order(parse("0 C4\n1 D4\n3 F4")),
      shifts: [
        Shift { time: 2, pitch: 0 },
        Shift { time: 10, pitch: 7 },
        Shift { time: 12, pitch: -12 },
      ],
    },
  ]
}

test "entries may share a note" {
  // Each entry begins on the last note of the one before.
  var notes = Set<Note>()
  for entry in 0..4 {
    for (time, pitch) in [(0, 60), (1, 67), (3, 64), (4, 59), (7, 62)] {
      notes.add(Note { time: time + 7 * entry, pitch: pitch + 2 * entry })
    }
  }

  // One more entry, by itself, shows where the motif ends.
  notes.add_all(parse("100 60\n101 67\n103 64\n104 59\n107 62"))
  found = compress(notes)
  expect notes.size == 22 and found.leftovers.is_empty()
  expect found.motifs.map(motif => (motif.notes.size, motif.shifts.size)) == [(5, 5)]
}

test "a score with nothing to find is all leftovers" {
  notes = parse(each("", "0 C4", "0 C4\n1 D4\n5 E4", "0 0\n4294967295 127"))
  expect compress(notes) == Cover { motifs: [], leftovers: in_order(notes) }
}

test "motifs are found at both ends of time and of the keyboard" {
  notes = parse("0 127\n0 0\n1 5\n3 9\n4294967292 127\n4294967292 0\n4294967293 5\n4294967295 9")
  expect compress(notes).leftovers.is_empty()
  expect_sound_cover(notes)
}

test "the cover of a crowded score is sound" (crowd: List<Crowded>) {
  expect_sound_cover(crowded_score(crowd))
}

test "the cover of any notes is sound" (notes: List<Note>) { expect_sound_cover(Set.of(notes)) }

test "the cover of a dense score is sound" {
  expect_sound_cover(noise(each(1, 2), 60, 16, each(4, 8)))
}

test "in a fugue, the first motif is the subject, with every entry" {
  fugue = composer.compose(each(1..4), 7)
  found = compress(fugue.notes())
  first = found.motifs[0]
  planned = fugue.plan.filter(statement => statement.material == :subject)
  expect first.shifts.map(shift => first.entry(shift)) == planned.map(statement => statement.notes)
  expect found.leftovers.size < fugue.notes().size / 4
}

// ## A plain version of one round, with no keys, bands, indexes or pruning

fn plain_phrases(notes: Score, covered: Score) -> List<List<Note>> {
  ordered = in_order(notes)
  var by_shift = Map<(Int, Int), List<Int>>()
  for i, from in ordered {
    for to in ordered[i + 1..] {
      if covered.has(from) or covered.has(to) { continue }
      by_shift.get_or_insert((to.time - from.time, to.pitch - from.pitch), []).push(i)
    }
  }

  var phrases = List<List<Note>>()
  for _, pattern in by_shift {
    if pattern.size < 3 { continue }
    for gap in [32, 16, 8, 4, 2, 1] {
      for i, position in pattern {
        if i == 0 or position - pattern[i - 1] > gap { phrases.push([]) }
        phrases[phrases.size - 1].push(ordered[position])
      }
    }
  }

  Set.of(phrases.filter(phrase => phrase.size >= 3)).keys()
}

// Covers the phrase's entries, and returns the new notes for each point, and the number of entries.
fn plain_take(notes: Score, phrase: [Note], edit covered: Score) -> (F64, Int) {
  before = covered.size
  var entries = 0
  for start in in_order(notes) {
    shift = Shift { time: start.time - phrase[0].time, pitch: start.pitch - phrase[0].pitch }
    landed = phrase.filter_map(note => note.moved(shift)).filter(note => notes.has(note))
    if landed.size == phrase.size
        and 2 * landed.count(note => not covered.has(note)) > phrase.size {
      covered.extend(landed)
      entries += 1
    }
  }

  (F64(covered.size - before) / F64(phrase.size + entries + 1), entries)
}

// This is at least 1, which is what a leftover note is worth.
fn plain_best_worth(notes: Score, covered: Score) -> F64 {
  var best = 1.0
  for phrase in plain_phrases(notes, covered) {
    var trial = copy covered
    best = max(best, plain_take(notes, phrase, edit trial).0)
  }

  best
}

fn expect_greedy(notes: Score) {
  var covered = Set<Note>()
  for motif in find_motifs(notes) {
    best = plain_best_worth(notes, covered)
    expect plain_take(notes, motif.notes, edit covered) == (best, motif.shifts.size)
  }

  expect plain_best_worth(notes, covered) == 1.0
}

test "pruning never loses the best motif of a round" (crowd: List<Crowded>) {
  expect_greedy(crowded_score(crowd))
}

test "and not in longer scores, from a solid block to a thin scatter" {
  (times, pitches) = each((70, 1), (75, 1), (140, 1), (10, 7), (20, 5), (40, 12))
  expect_greedy(noise(1, 70, times, pitches))
}
