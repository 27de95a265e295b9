// Looks up a score's notes by their keys, and knows which of them no motif covers yet.
//
// Every key has a bit, so a lookup needs no search. A score with long silences keeps only the words
// that have a note, and finds those by a map.

import ./keys { Key, Offset }

// With more words than this for each note, they're found by the map.
const most_words_per_note = 64

pub type Coverage {
  pub readonly notes: [Key],
  pub readonly is_covered: List<Bool>,  // By position.
  pub readonly uncovered_count: Int,
  direct_words: Size,  // This many words are kept at their own number, and any others by `slots`.
  slots: Map<Int, u32>,
  note_bits: List<u64>,  // This and the next two are by slot, and the last slot is empty.
  uncovered_bits: List<u64>,
  first_positions: List<u32>,
}

// `notes` has to be ascending.
pub fn Coverage.new(notes: [Key]) -> Coverage {
  var direct_words = (notes.last() else 0) / 64 + 1, slots = Map<Int, u32>()
  if direct_words > most_words_per_note * notes.size {
    direct_words = 0
    for key in notes { _ = slots.get_or_insert(key / 64, u32(slots.size)) }
  }

  size = direct_words + slots.size
  var coverage = Coverage {
    notes,
    is_covered: List.filled(notes.size, false),
    uncovered_count: notes.size,
    direct_words,
    slots,
    note_bits: List.filled(size + 1, u64(0)),
    uncovered_bits: [],
    first_positions: List.filled(size + 1, u32(0)),
  }

  for position, key in reverse notes {
    slot = coverage.slot_of(key)
    coverage.note_bits[slot] |= bit_of(key)
    coverage.first_positions[slot] = u32(position)
  }

  coverage.uncovered_bits = copy coverage.note_bits
  coverage
}

// The key may be any number, such as a note's key after a shift that takes it out of range.
inline fn Coverage.slot_of(self, key: Int) -> Size {
  word = u64.wrap(key >> 6)
  if word < u64(@direct_words) { return Int(word) }
  @slots.get(key >> 6) else @note_bits.size - 1
}

fn bit_of(key: Int) -> u64 { u64(1) << (key & 63) }

inline fn bit_in(word: u64, key: Int) -> Int { Int((word >> (key & 63)) & 1) }

// Returns none if the score has no such note.
pub inline fn Coverage.position_of(self, key: Int) -> u32? {
  slot = @slot_of(key)
  bits = @note_bits[slot]
  if bits & bit_of(key) == 0 { return none }
  @first_positions[slot] + u32((bits & (bit_of(key) - 1)).count_ones())
}

// Returns 1 or 0 for whether the score has this note, and for whether it's there and uncovered.
// Loops add those up, since they're hard to predict.
pub inline fn Coverage.ones_for(self, key: Int) -> (Int, Int) {
  slot = @slot_of(key)
  (bit_in(@note_bits[slot], key), bit_in(@uncovered_bits[slot], key))
}

// Returns 1 if the note is in the shift's pattern, which needs it and its partner to be uncovered.
pub inline fn Coverage.one_if_in_pattern(self, position: Int, shift: Offset) -> Int {
  partner = @notes[position] + shift
  bit_in(@uncovered_bits[@slot_of(partner)], partner) & Int(not @is_covered[position])
}

pub fn Coverage.uncovered_positions(self) -> List<u32> {
  var positions = List<u32>()
  for position, is_covered in @is_covered {
    if not is_covered { positions.push(u32(position)) }
  }

  positions
}

pub fn Coverage.cover(edit self, position: u32) {
  require not @is_covered[position]

  key = @notes[position]
  slot = @slot_of(key)
  @uncovered_bits[slot] &= ~bit_of(key)
  @is_covered[position] = true
  @uncovered_count -= 1
}
