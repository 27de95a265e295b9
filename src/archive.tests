import ./composer
import ./samples { Crowded, crowded_score }

test "a crowded score comes back exactly" (crowd: List<Crowded>) {
  expect unpack(pack(crowded_score(crowd))).notes == crowded_score(crowd)
}

test "a fugue comes back exactly, from a file that's refused if it's cut anywhere" {
  notes = composer.compose(1, 5).notes()
  file = pack(notes)
  expect unpack(file).notes == notes
  expect file.size < 2 * notes.size  // That's what the notes would take with no motifs.
  for size in 0..file.size {
    expect unpack(file[..size]) fails envelope.Refusal(:truncated)
  }
}

test "a forged file with a right checksum can't cause a panic" (forged: Cover, body: List<u8>) {
  _ = unpack(envelope.seal(each(body, packed.encode(forged)))) catch _ { return }
}

test "the limit on the notes of entries is for all the motifs together" {
  note = score.Note { time: 0, pitch: 60 }
  shift = score.Shift { time: 0, pitch: 0 }
  half = Motif { notes: List.filled(2_000, note), shifts: List.filled(1_000, shift) }
  expect are_within_limit([half, half])
  expect not are_within_limit([half, half, Motif { notes: [note], shifts: [shift] }])
}
