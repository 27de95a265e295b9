// Why a printed score reads back: first a pitch, then a line, and then all the lines.

part of score

proof fn spelling_reads_back(pitch: Pitch) {
  claim pitch_in(spelling(pitch)) == pitch
  claim is_word(spelling(pitch))
}

spec fn is_word(word: [u8]) -> Bool {
  word.size > 0 and every byte in word { byte > ' ' }
}

proof fn two_words(a: [u8], b: [u8]) {
  require is_word(a), is_word(b)

  claim (a + [' '] + b).word_list() == [a, b]
  claim (a + [' '] + b).trim() == a + [' '] + b
}

proof fn line_reads_back(note: Note) {
  claim note_on(line_of(note)) == note and not line_of(note).has('\n')
  claim is_one_line(line_of(note))

  spelling_reads_back(note.pitch)
  prove signed_decimal(note.time).parse_digits(10) == note.time
  two_words(signed_decimal(note.time), spelling(note.pitch))
}

proof fn listing_has_lines(notes: [Note]) {
  claim listing(notes).parts('\n') == notes.map(line_of) + [[]]

  if notes.size > 0 {
    listing_has_lines(notes[1..])
    prove listing(notes) == line_of(notes[0]) + ['\n'] + listing(notes[1..])
  }
}

proof fn listing_lists(notes: [Note]) {
  claim is_score(listing(notes))
  claim every note: Note { lists(listing(notes), note) == notes.has(note) }

  listing_has_lines(notes)
  lines = listing(notes).parts('\n')
  prove every i in 0..notes.size { note_on(lines[i]) == notes[i] } by { line_reads_back(notes[i]) }
}
