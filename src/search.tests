import random
import ./composer
import ./samples { Crowded, crowded_score, noise, planted_score }
import ./score { Shift, in_order, parse }

// Checks the rules without the cover's own code, and that the motifs are worth their storage.
fn expect_sound_cover(notes: Score) {
  found = compress(notes)
  var played = Set<Note>(), points = found.leftovers.size
  for motif in found.motifs {
    expect motif.notes.size >= 3 and motif.shifts.size >= 2
    points += motif.notes.size + motif.shifts.size
    for shift in motif.shifts {
      for note in motif.notes {
        played.add(Note { time: note.time + shift.time, pitch: note.pitch + shift.pitch })
      }
    }
  }

  expect notes.has_all(played)
  expect found.leftovers == in_order(notes.difference(played))
  expect points + 2 * found.motifs.size <= notes.size
}

test "a motif, its three entries and a leftover, worked by hand" {
  found = compress(parse("2 C4\n3 D4\n5 F4\n10 G4\n11 A4\n13 C5\n12 C3\n13 D3\n15 F3\n7 B6"))
  expect found.leftovers == in_order(parse("7 B6"))
  expect found.motifs == [
    Motif {
      notes: in_order(parse("0 C4\n1 D4\n3 F4")),
      shifts: [
        Shift { time: 2, pitch: 0 },
        Shift { time: 10, pitch: 7 },
        Shift { time: 12, pitch: -12 },
      ],
    },
  ]
}

test "entries may share a note" {
  // Each entry begins on the last note of the one before.
  var notes = Set<Note>()
  for entry in 0..4 {
    for (time, pitch) in [(0, 60), (1, 67), (3, 64), (4, 59), (7, 62)] {
      notes.add(Note { time: time + 7 * entry, pitch: pitch + 2 * entry })
    }
  }

  // One more entry, by itself, shows where the motif ends.
  notes.add_all(parse("100 60\n101 67\n103 64\n104 59\n107 62"))
  found = compress(notes)
  expect notes.size == 22 and found.leftovers.is_empty()
  expect found.motifs.map(motif => (motif.notes.size, motif.shifts.size)) == [(5, 5)]
}

test "a score with nothing to find is all leftovers" {
  notes = parse(each("", "0 C4", "0 C4\n1 D4\n5 E4", "0 0\n4294967295 127"))
  expect compress(notes) == Cover { motifs: [], leftovers: in_order(notes) }
}

test "motifs are found at both ends of time and of the keyboard" {
  notes = parse("0 127\n0 0\n1 5\n3 9\n4294967292 127\n4294967292 0\n4294967293 5\n4294967295 9")
  expect compress(notes).leftovers.is_empty()
  expect_sound_cover(notes)
}

test "the cover of a crowded score is sound" (crowd: List<Crowded>) {
  expect_sound_cover(crowded_score(crowd))
}

test "the cover of any notes is sound" (notes: List<Note>) { expect_sound_cover(Set.of(notes)) }

test "the cover of a dense score is sound" {
  expect_sound_cover(noise(each(1, 2), 60, 16, each(4, 8)))
}

test "a chosen motif comes first and starts at its first entry, whichever one was named" {
  notes = parse("2 C4\n3 D4\n5 F4\n10 G4\n11 A4\n13 C5")
  found = compress(notes, chosen: parse(each("2 C4\n3 D4\n5 F4", "10 G4\n11 A4\n13 C5")))
  expect found.leftovers.is_empty() and compress(notes).motifs.is_empty()
  expect found.motifs == [
    Motif {
      notes: in_order(parse("0 C4\n1 D4\n3 F4")),
      shifts: [Shift { time: 2, pitch: 0 }, Shift { time: 10, pitch: 7 }],
    },
  ]
}

test "in these four fugues, the first motif is the subject, with every entry" {
  fugue = composer.compose(each(1..4), 7)
  found = compress(fugue.notes())
  first = found.motifs[0]
  planned = fugue.plan.filter(statement => statement.material == :subject)
  expect first.shifts.map(shift => first.entry(shift)) == planned.map(statement => statement.notes)
  expect found.leftovers.size < fugue.notes().size / 4
}

test "a countersubject can be worth more, and then the subject comes second" {
  set_time_limit(120s)
  fugue = composer.compose(22, 20)
  second = compress(fugue.notes()).motifs[1]
  planned = fugue.plan.filter(statement => statement.material == :subject)
  expect second.shifts.map(shift => second.entry(shift)) == planned.map(each => each.notes)
}

// Returns how many rounds the search has, and how many of them leave a pool without its runs.
fn count_rounds(notes: Score, limits: Limits) -> (Int, Int) {
  var rounds = 0, wasted = 0
  _ = find_motifs(notes, none, limits, search => {
    rounds += 1
    wasted += Int(not search.pools.all(pool => pool.has_runs_from(search.min_size)))
  })

  (rounds, wasted)
}

// Runs grow with the square of the notes, so this pool is as tight as the real one for 54 fugues.
test "a book of fugues has many rounds, but few have to find all the runs again" {
  set_time_limit(120s)
  var notes = Set<Note>()
  first_seed = each(1, 100)
  for i in 0..6 {
    for note in composer.compose(first_seed + i, 9).notes() {
      notes.add(Note { ..note, time: note.time + 1000 * i })
    }
  }

  (rounds, wasted) = count_rounds(notes, Limits { budget: Budget.new().divided_by(9 * 9) })
  expect rounds > 40 and wasted <= 2
}

// ## A plain version of the search, with no keys, indexes, pruning or memory of earlier rounds

// Of two phrases that are worth the same, the one that comes first here wins.
fn plain_phrases(notes: Score, covered: Score) -> List<List<Note>> {
  ordered = in_order(notes)
  uncovered = List.filled_by(ordered.size, i => i).filter(i => not covered.has(ordered[i]))
  var by_shift = Map<(Int, Int), List<Int>>()
  for at, i in uncovered {
    for j in uncovered[at + 1..] {
      shift = (ordered[j].time - ordered[i].time, ordered[j].pitch - ordered[i].pitch)
      by_shift.get_or_insert(shift, []).push(i)
    }
  }

  var phrases = List<List<Note>>()
  for shift in by_shift.keys().sorted_by(((time, pitch)) => (-time, -pitch)) {
    pattern = by_shift[shift]
    if pattern.size < 3 { continue }

    var pieces = List<List<Int>>()
    for gap in [32, 16, 8, 4, 2, 1] {
      for i, position in pattern {
        if i == 0 or position - pattern[i - 1] > gap { pieces.push([]) }
        pieces[pieces.size - 1].push(position)
      }
    }

    for piece in pieces.sorted_by(piece => (piece[0], -piece.size)) {
      if piece.size >= 3 { phrases.push(piece.map(position => ordered[position])) }
    }
  }

  Set.of(phrases).keys()
}

// Returns the notes of each of the phrase's entries, and how many of them weren't covered yet.
fn plain_entries(notes: Score, phrase: [Note], covered: Score) -> (List<List<Note>>, Int) {
  var entries = List<List<Note>>(), taken = Set<Note>()
  for start in notes {
    shift = Shift { time: start.time - phrase[0].time, pitch: start.pitch - phrase[0].pitch }
    if not phrase.all(note => note.moved(shift) is some(to) and notes.has(to)) { continue }

    landed = phrase.filter_map(note => note.moved(shift))
    new = landed.filter(note => not covered.has(note) and not taken.has(note))
    if 2 * new.size > phrase.size {
      taken.extend(new)
      entries.push(landed)
    }
  }

  (entries, taken.size)
}

// Returns the notes of each entry of each motif.
fn plain_search(unordered: Score, chosen: Score) -> List<List<List<Note>>> {
  notes = Set.of(in_order(unordered))
  var covered = Set<Note>(), motifs = List<List<List<Note>>>()
  if not chosen.is_empty() {
    (entries, _) = plain_entries(notes, in_order(chosen), covered)
    for entry in entries { covered.extend(entry) }
    motifs.push(entries)
  }

  loop {
    var best = List<List<Note>>(), best_worth = 1.0  // That's what a leftover note is worth.
    for phrase in plain_phrases(notes, covered) {
      (entries, new_notes) = plain_entries(notes, phrase, covered)
      worth = F64(new_notes) / F64(phrase.size + entries.size + 1)
      if worth > best_worth { (best, best_worth) = (entries, worth) }
    }

    if best.is_empty() { return motifs }
    for entry in best { covered.extend(entry) }
    motifs.push(best)
  }
}

// The small pools are too full to keep their runs, in the early rounds or in all of them.
fn expect_plain_motifs(notes: Score, chosen: Score = Set()) {
  expected = plain_search(notes, chosen)
  for limits in [
    Limits {},
    Limits { pool_count: 4 },
    Limits { pool_count: 3, budget: Budget.new(2000) },
    Limits { budget: Budget.new(0) },
  ] {
    found = find_motifs(notes, Chosen.of(chosen), limits, _ => {})
    expect found.map(motif => motif.shifts.map(shift => motif.entry(shift))) == expected
  }
}

test "each round takes the plain version's motif, even among equals" (crowd: List<Crowded>) {
  expect_plain_motifs(crowded_score(crowd))
}

test "the motifs of longer scores are the plain version's, from a solid block to a thin scatter" {
  set_time_limit(120s)
  (times, pitches) = each((70, 1), (75, 1), (140, 1), (10, 7), (20, 5), (40, 12))
  expect_plain_motifs(noise(1, 70, times, pitches))
}

test "the motifs of a fugue are the plain version's" {
  set_time_limit(120s)
  expect_plain_motifs(Set.of(in_order(composer.compose(1, 5).notes()).first_items(170)))
}

test "the motifs of generated scores are the plain version's, dense or sparse" (seed: Int) {
  set_time_limit(120s)
  var notes = planted_score(seed, if seed % 2 == 0 { 1000 } else { 1 })

  // A note that's off the beat keeps a slow score from being compacted.
  if seed % 4 == 0 { notes.add(Note { time: 1, pitch: 0 }) }
  expect_plain_motifs(notes)
}

test "the motifs after a chosen one are the plain version's, even if it's all of the score" (
  chosen: List<Crowded>,
  others: List<Crowded>,
) {
  expect_plain_motifs(crowded_score(chosen + others), crowded_score(chosen))
}

test "the motifs after a chosen one are the plain version's, however it's spaced" (seed: Int) {
  set_time_limit(120s)
  var rng = random.new(seed)
  notes = planted_score(seed, [1, 1000][rng.below(2)])
  ordered = in_order(notes)
  spacing = [1, 2, (ordered.size - 1) / 2][rng.below(3)]
  start = rng.below(ordered.size - 2 * spacing)
  expect_plain_motifs(notes, Set.of(List.filled_by(3, i => ordered[start + i * spacing])))
}
