// What the words of bits hold, and why counting the bits below a note's gives its position.

part of coverage

spec fn Slots.slot(self, key: Int) -> Int {
  claim 0 <= result <= @last

  if 0 <= key >> 6 < @direct_words { return key >> 6 }
  if @by_word.get(key >> 6) is some(slot) { Int(slot) } else { @last }
}

spec fn has_bit(word: u64, key: Int) -> Bool { (word >> key.floor_mod(64)) & 1 == 1 }

spec fn bits_below(word: u64, key: Int) -> Int {
  (word & ((u64(1) << key.floor_mod(64)) - 1)).count_ones()
}

// The words have just the notes from this position on.
spec fn indexes(slots: Slots, words: [u64], firsts: [u32], notes: [Key], from: Int) -> Bool {
  opaque

  0 <= from
    and words.size == slots.last + 1
    and firsts.size == words.size
    and (every key in notes { slots.slot(key) < slots.last })
    and (every key: Int {
      has_bit(words[slots.slot(key)], key)
        == any position in from..notes.size { notes[position] == key }
    })
    and every position in from..notes.size {
      slot = slots.slot(notes[position])
      firsts[slot] + bits_below(words[slot], notes[position]) == position
    }
}

spec fn marks_uncovered(slots: Slots, words: [u64], notes: [Key], is_covered: [Bool]) -> Bool {
  opaque

  words.size == slots.last + 1 and is_covered.size == notes.size and every key: Int {
    has_bit(words[slots.slot(key)], key)
      == any position in 0..notes.size { notes[position] == key and not is_covered[position] }
  }
}

proof fn setting_a_bit(word: u64, bit: Int, other: Int) {
  require 0 <= bit < 64, 0 <= other < 64, not has_bit(word, bit)

  claim has_bit(word | (u64(1) << bit), other) == (other == bit or has_bit(word, other))
  claim bits_below(word | (u64(1) << bit), other) == bits_below(word, other) + Int(bit < other)
}

proof fn no_bits_below(word: u64, bit: Int) {
  require 0 <= bit < 64, every lower in 0..bit { not has_bit(word, lower) }

  claim word & ((u64(1) << bit) - 1) == 0

  if bit > 0 { no_bits_below(word, bit - 1) }
}

proof fn nothing_is_before(
  slots: Slots,
  words: [u64],
  firsts: [u32],
  notes: [Key],
  from: Int,
  key: Key,
) {
  require indexes(slots, words, firsts, notes, from),
    from >= 0,
    every position in from..notes.size { key <= notes[position] }

  claim bits_below(words[slots.slot(key)], key) == 0

  prove every lower in 0..key % 64 { not has_bit(words[slots.slot(key)], lower) } by {
    other = key - key % 64 + lower
    prove not has_bit(words[slots.slot(other)], other)
  }

  no_bits_below(words[slots.slot(key)], key % 64)
}

proof fn one_more_is_indexed(
  slots: Slots,
  words: [u64],
  firsts: [u32],
  notes: [Key],
  position: Int,
) {
  require are_keys(notes),
    0 <= position < notes.size,
    indexes(slots, words, firsts, notes, position + 1)

  spec key = notes[position]
  spec slot = slots.slot(key)
  spec more = words.with_item_at(slot, words[slot] | (u64(1) << (key % 64)))
  claim indexes(slots, more, firsts.with_item_at(slot, u32(position)), notes, position)

  prove every other: Int { (slots.slot(other) == slot) == (other >> 6 == key >> 6) }
  prove every other: Int {
    has_bit(more[slots.slot(other)], other)
      == (other == key or has_bit(words[slots.slot(other)], other))
  }

  nothing_is_before(slots, words, firsts, notes, position + 1, key)
  prove every later in position..notes.size {
    if slots.slot(notes[later]) == slot { position + bits_below(more[slot], notes[later]) == later }
  } by {
    setting_a_bit(words[slot], key % 64, notes[later] % 64)
    if later > position {
      prove slots.slot(notes[position + 1]) == slot
      nothing_is_before(slots, words, firsts, notes, position + 1, notes[position + 1])
    }
  }
}
