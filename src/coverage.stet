// Looks up a score's notes by their keys, and knows which of them no motif covers yet.
//
// Every key has a bit, so a lookup needs no search. A score with long silences keeps only the words
// that have a note, and finds those by a map.

import ./keys { Key }

// With more words than this for each note, they're found by the map.
const most_words_per_note = 64

pub type Coverage {
  pub readonly notes: [Key],
  pub readonly is_covered: List<Bool>,  // By position.
  pub readonly uncovered_count: Int,
  slots: Map<Int, u32>?,  // Where each word is kept, unless it's simply at its own number.
  note_bits: List<u64>,   // This and the next two are by slot, and the last slot is empty.
  uncovered_bits: List<u64>,
  first_positions: List<u32>,
}

// `notes` has to be ascending.
pub fn Coverage.new(notes: [Key]) -> Coverage {
  var size = (notes.last() else 0) / 64 + 1
  var slots: Map<Int, u32>? = none
  if size > most_words_per_note * notes.size {
    var used = Map<Int, u32>()
    for key in notes { _ = used.get_or_insert(key / 64, u32(used.size)) }
    size = used.size
    slots = used
  }

  var coverage = Coverage {
    notes,
    is_covered: List.filled(notes.size, false),
    uncovered_count: notes.size,
    slots,
    note_bits: List.filled(size + 1, u64(0)),
    uncovered_bits: [],
    first_positions: List.filled(size + 1, u32(0)),
  }

  for position, key in reverse notes {
    slot = coverage.slot_of(key)
    coverage.note_bits[slot] |= bit_of(key)
    coverage.first_positions[slot] = u32(position)
  }

  coverage.uncovered_bits = copy coverage.note_bits
  coverage
}

// The key may be any number, such as a note's key after a shift that takes it out of range.
inline fn Coverage.slot_of(self, key: Int) -> Size {
  word = key >> 6
  empty = @note_bits.size - 1
  if @slots is some(slots) { return slots.get(word) else empty }
  if 0 <= word < empty { word } else { empty }
}

fn bit_of(key: Int) -> u64 { u64(1) << (key & 63) }

pub inline fn Coverage.has(self, key: Int) -> Bool { @note_bits[@slot_of(key)] & bit_of(key) != 0 }

// Returns none if the score has no such note.
pub inline fn Coverage.position_of(self, key: Int) -> u32? {
  slot = @slot_of(key)
  bits = @note_bits[slot]
  if bits & bit_of(key) == 0 { return none }
  @first_positions[slot] + u32((bits & (bit_of(key) - 1)).count_ones())
}

// Returns 1 if the score has this note and no motif covers it, and otherwise 0. Loops add that up,
// since it's hard to predict.
inline fn Coverage.one_if_uncovered(self, key: Int) -> Int {
  Int((@uncovered_bits[@slot_of(key)] >> (key & 63)) & 1)
}

// Counts the offsets that lead from this key to an uncovered note.
pub inline fn Coverage.count_uncovered(self, from: Key, offsets: [Int]) -> Int {
  offsets.sum(offset => @one_if_uncovered(from + offset))
}

// Moves to the front the positions that are in the shift's pattern, and returns how many there are.
// Those are the uncovered notes that the shift takes to another uncovered note.
pub simd fn Coverage.keep_in_pattern(self, shift: Int, edit positions: [u32]) -> Size {
  var size = 0
  for i in 0..positions.size {
    position = positions[i]
    positions[size] = position
    size += @one_if_uncovered(@notes[position] + shift) & Int(not @is_covered[position])
  }

  size
}

pub fn Coverage.uncovered_positions(self) -> List<u32> {
  var positions = List<u32>()
  for position, is_covered in @is_covered {
    if not is_covered { positions.push(u32(position)) }
  }

  positions
}

pub fn Coverage.cover(edit self, position: u32) {
  require not @is_covered[position]

  key = @notes[position]
  slot = @slot_of(key)
  @uncovered_bits[slot] &= ~bit_of(key)
  @is_covered[position] = true
  @uncovered_count -= 1
}
