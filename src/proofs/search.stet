// Why the motif that's made from the chosen notes' positions is those notes.

part of search

spec fn is_in_phrase(note: Note, keyed: [Key], phrase: [u32]) -> Bool {
  any position in phrase {
    position < keyed.size and keyed[position] == keys.of_note(note)
  }
}

// Each of the motif's notes is as far from its first as the phrase's is.
spec fn has_shape(motif: Motif, keyed: [Key], phrase: [u32]) -> Bool {
  motif.notes.size == phrase.size and every i, position in phrase {
    position < keyed.size
      and phrase[0] < keyed.size
      and motif.notes[i].time - motif.notes[0].time
        == keyed[position] / 256 - keyed[phrase[0]] / 256
      and motif.notes[i].pitch - motif.notes[0].pitch
        == keyed[position] % 256 - keyed[phrase[0]] % 256
  }
}

proof fn is_what_was_chosen(motif: Motif, keyed: [Key], phrase: [u32], chosen: Score) {
  require are_keys(keyed), keys.is_phrase(phrase, keyed.size), has_shape(motif, keyed, phrase)
  require every position in phrase { chosen.has(keys.to_note(keyed[position])) }

  claim if every note in chosen { is_in_phrase(note, keyed, phrase) } {
    cover.begins_with([motif], chosen)
  }

  shift = keys.shift_between(motif.notes[0], keys.to_note(keyed[phrase[0]]))
  prove every i, position in phrase {
    cover.lands_on(motif.notes[i], shift, keys.to_note(keyed[position]))
  }
}
