// Why a placing that was passed over stays at least half listed.

part of finder

proof fn listing_more(fewer: [Entry], more: [Entry]) {
  require every entry in fewer { more.has(entry) }

  claim every notes: List<Note> {
    if is_half_listed(notes, fewer) { is_half_listed(notes, more) }
  }
}
