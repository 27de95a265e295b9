// Why a placing that was passed over stays at least half listed, and why one that keeps every
// note is a copy of the theme.

part of finder

proof fn listing_more(fewer: [ThemeEntry], more: [ThemeEntry]) {
  require every entry in fewer { more.has(entry) }

  claim every notes: List<Note> {
    if is_half_listed(notes, fewer) { is_half_listed(notes, more) }
  }
}

proof fn all_kept(notes: Score, entry: ThemeEntry, score: Score, theme: Theme) {
  require entry.placing.form == :plain, is_really_there(entry, score, theme, 0)
  require every note: Note { notes.has(note) == notes_in(entry.matches).has(note) }

  claim not notes.is_empty() and score.has_all(notes) and is_plain_copy(notes, theme)

  prove every i, note in theme.notes {
    entry.matches[i] is :kept(to)
      and notes.has(to)
      and to.time == time_in(theme, entry.placing, note)
      and to.pitch == pitch_in(theme, entry.placing, note)
  }
}
