// Looks up a score's notes by their keys, and knows which of them no motif covers yet.
//
// Every key has a bit, so a lookup needs no search. A score with long silences keeps only the words
// that have a note, and finds those by a map.

must not panic

part proofs/coverage

import ./keys { Key, Offset, are_keys, is_note }

// With more words than this for each note, they're found by the map.
const most_words_per_note = 64

// Says where each word of 64 keys is kept. The words that aren't kept all share the last slot.
type Slots {
  direct_words: Size,  // This many words are kept at their own number, and any others by the map.
  by_word: Map<Int, u32>,
  last: Size,
}
  claim @last == @direct_words + @by_word.size and (@direct_words == 0 or @by_word.size == 0)
  claim every word: Int {
    if @by_word.get(word) is some(slot) { slot < @by_word.size }
  }
  claim every a: Int {
    every b: Int {
      if a != b and @by_word.has(a) { @by_word.get(a) != @by_word.get(b) }
    }
  }

fn Slots.new(notes: [Key]) -> Slots {
  proved require are_keys(notes)
  claim result.last <= most_words_per_note * notes.size
  claim every key in notes { result.slot(key) < result.last }

  direct_words = (notes.last() else 0) / 64 + 1
  var by_word = Map<Int, u32>()
  if direct_words <= most_words_per_note * notes.size {
    return Slots { direct_words, by_word, last: direct_words }
  }

  for i, key in notes {
    invariant by_word.size <= i and every done in notes[..i] { by_word.has(done >> 6) }

    _ = by_word.get_or_insert(key >> 6, u32(by_word.size))
  }

  last = by_word.size
  Slots { direct_words: 0, by_word, last }
}

// The key may be any number, such as a note's key after a shift that takes it out of range.
inline fn Slots.of_key(self, key: Int) -> Size {
  claim result == @slot(key)

  word = u64.wrap(key >> 6)
  if word < u64(@direct_words) { return Int(word) }
  @by_word.get(key >> 6) else @last
}

pub type Coverage {
  pub readonly notes: [Key],
  pub readonly is_covered: List<Bool>,  // By position.
  pub readonly uncovered_count: Int,
  slots: Slots,
  note_bits: List<u64>,  // This and the next two are by slot.
  uncovered_bits: List<u64>,
  first_positions: List<u32>,
}
  claim are_keys(@notes) and @is_covered.size == @notes.size
  claim @uncovered_count == @is_covered.count(is_covered => not is_covered)
  claim @note_bits.size == @slots.last + 1,
    @uncovered_bits.size == @slots.last + 1,
    @first_positions.size == @slots.last + 1
  claim indexes(@slots, @note_bits, @first_positions, @notes, 0)
  claim marks_uncovered(@slots, @uncovered_bits, @notes, @is_covered)

pub fn Coverage.new(notes: [Key]) -> Coverage {
  proved require are_keys(notes)
  claim result.notes == notes

  slots = Slots.new(notes)
  var note_bits = List.filled(slots.last + 1, u64(0))
  var first_positions = List.filled(slots.last + 1, u32(0))
  for position, key in reverse notes {
    // It goes backward, so the position that's written last in a slot is that of its first note.
    invariant indexes(slots, note_bits, first_positions, notes, position)

    proof one_more_is_indexed(slots, note_bits, first_positions, notes, position)
    slot = slots.of_key(key)
    note_bits[slot] |= bit_of(key)
    first_positions[slot] = u32(position)
  }

  Coverage {
    notes,
    is_covered: List.filled(notes.size, false),
    uncovered_count: notes.size,
    slots,
    uncovered_bits: copy note_bits,
    note_bits,
    first_positions,
  }
}

fn bit_of(key: Int) -> u64 { u64(1) << (key & 63) }

inline fn bit_in(word: u64, key: Int) -> Int { Int((word >> (key & 63)) & 1) }

// Returns none if the score has no such note.
pub inline fn Coverage.position_of(self, key: Int) -> u32? {
  claim (result is not none) == is_note(@notes, key)
  claim if result is some(position) { position < @notes.size and @notes[position] == key }

  slot = @slots.of_key(key)
  bits = @note_bits[slot]
  if bits & bit_of(key) == 0 { return none }
  @first_positions[slot] + u32((bits & (bit_of(key) - 1)).count_ones())
}

// Returns 1 or 0 for whether the score has this note, and for whether it's there and uncovered.
// Loops add those up, since they're hard to predict.
pub inline fn Coverage.ones_for(self, key: Int) -> (Int, Int) {
  claim result.0 == Int(is_note(@notes, key)) and result.1 == Int(@is_uncovered_note(key))

  slot = @slots.of_key(key)
  (bit_in(@note_bits[slot], key), bit_in(@uncovered_bits[slot], key))
}

// Returns 1 if the note is in the shift's pattern, which needs it and its partner to be uncovered.
pub inline fn Coverage.one_if_in_pattern(self, position: Int, shift: Offset) -> Int {
  proved require 0 <= position < @notes.size
  claim result == 0 or (result == 1 and @has_partner(position, shift))

  partner = @notes[position] + shift
  bit_in(@uncovered_bits[@slots.of_key(partner)], partner) & Int(not @is_covered[position])
}

pub fn Coverage.uncovered_positions(self) -> List<u32> {
  claim result.is_empty() or @is_new_phrase(result)

  var positions = List<u32>()
  for position, is_covered in @is_covered {
    invariant every done in positions { done < position and not @is_covered[done] }

    if not is_covered { positions.push(u32(position)) }
  }

  positions
}

pub fn Coverage.cover(edit self, position: u32) {
  require position < @is_covered.size and not @is_covered[position]
  claim @notes == old @notes and @is_covered == (old @is_covered).with_item_at(position, true)
  claim @uncovered_count == old @uncovered_count - 1

  key = @notes[position]
  slot = @slots.of_key(key)
  @uncovered_bits[slot] &= ~bit_of(key)
  @is_covered[position] = true
  @uncovered_count -= 1
}

pub fn Coverage.cover_all(edit self, positions: [u32]) {
  proved require every position in positions { @is_covered.get(position) == false }
  proved require every j in 0..positions.size {
    every i in 0..j { positions[i] != positions[j] }
  }

  claim @notes == old @notes and @uncovered_count == old @uncovered_count - positions.size

  for position in positions { @cover(position) }
}

// ## Terms for the search's claims

pub spec fn Coverage.is_uncovered_note(self, key: Int) -> Bool {
  any position in 0..@notes.size { @notes[position] == key and not @is_covered[position] }
}

pub spec fn Coverage.is_new_phrase(self, phrase: [u32]) -> Bool {
  opaque

  keys.is_phrase(phrase, @notes.size) and every position in phrase { not @is_covered[position] }
}

// The note is uncovered, and the shift takes it to another note.
pub spec fn Coverage.has_partner(self, position: Int, shift: Int) -> Bool {
  0 <= position < @notes.size
    and not @is_covered[position]
    and is_note(@notes, @notes[position] + shift)
}

// This is what a pool relies on to keep a run. That runs are cut at just the right gaps is tested.
pub spec fn Coverage.is_run(self, shift: Int, run: [u32]) -> Bool {
  opaque

  keys.is_forward(shift)
    and @is_new_phrase(run)
    and keys.is_close(run, keys.max_stored_gap)
    and every position in run { @has_partner(position, shift) }
}

pub spec fn Coverage.is_in_pattern(self, shift: Int, positions: [u32]) -> Bool {
  opaque

  positions.size <= @notes.size
    and keys.ascends(positions)
    and every position in positions { @has_partner(position, shift) }
}
