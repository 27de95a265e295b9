// What the rows hold, and why the queue gives up each of a row's bits once.

part of recurrences

spec fn has_place(row: [Bits], at: Int) -> Bool {
  0 <= at < 512 * row.size and (row[at / 512][at / 64 % 8] >> (at % 64)) & 1 == 1
}

// The first row is that of the offset 0.
spec fn has_only_positions(rows: [Bits], row_size: Int, note_count: Int) -> Bool {
  every at in note_count..512 * row_size { not has_place(rows, at) }
}

spec fn is_in_row(rows: [Bits], row_size: Int, offset: keys.Offset, position: Int) -> Bool {
  has_place(rows, 512 * (row_number(offset) * row_size) + position)
}

spec fn is_in_its_rows(
  rows: [Bits],
  row_size: Int,
  notes: [Key],
  reach: Int,
  position: Int,
) -> Bool {
  0 <= position < notes.size and every other in notes {
    offset = other - notes[position]
    if -reach <= offset <= reach { is_in_row(rows, row_size, offset, position) }
  }
}

// ## Counting

spec fn sum_of(counts: [u64; 8]) -> Int {
  counts[0] + counts[1] + counts[2] + counts[3] + counts[4] + counts[5] + counts[6] + counts[7]
}

// The number of bits in a vector's first words.
spec fn ones_in(bits: Bits, words: Int) -> Int {
  claim result >= 0

  if 0 < words <= 8 { ones_in(bits, words - 1) + bits[words - 1].count_ones() } else { 0 }
}

spec fn places_in(row: [Bits]) -> Int { row.sum(bits => ones_in(bits, 8)) }

// ## The queue

spec fn Word.has(self, at: Int) -> Bool {
  @first <= at < @first + 64 and (@bits >> (at - @first)) & 1 == 1
}

spec fn is_queued(words: [Word], at: Int) -> Bool {
  any word in words { word.has(at) }
}

spec fn is_queue(words: [Word], count: Int) -> Bool {
  words.size <= count
    and words.sum(word => word.bits.count_ones()) == count
    and every word in words { word.bits != 0 and word.first <= most_places }
}

spec fn joined(words: [Word], word: Word) -> [Word] {
  if word.bits == 0 { words } else { words + [word] }
}

spec fn after_turn(words: [Word]) -> [Word] {
  require words.size > 0, words[0].bits != 0

  joined(words[1..], Word { bits: words[0].bits & (words[0].bits - 1), first: words[0].first })
}

proof fn joining_the_queue(words: [Word], count: Int, word: Word) {
  require is_queue(words, count), word.first <= most_places

  claim is_queue(joined(words, word), count + word.bits.count_ones())
  claim every at: u32 {
    is_queued(joined(words, word), at) == (is_queued(words, at) or word.has(at))
  }
}

proof fn dropping_the_lowest_bit(bits: u64) {
  require bits != 0

  claim bits.trailing_zeros() < 64 and (bits & (bits - 1)).count_ones() == bits.count_ones() - 1
  claim every bit in 0..64 {
    ((bits >> bit) & 1 == 1)
      == (bit == bits.trailing_zeros() or ((bits & (bits - 1)) >> bit) & 1 == 1)
  }
}

proof fn turn_takes_one(words: [Word], count: Int) {
  require is_queue(words, count), count > 0

  claim words.size > 0 and is_queue(after_turn(words), count - 1)
  claim every at: u32 {
    is_queued(words, at)
      == (at == words[0].first + words[0].bits.trailing_zeros() or is_queued(after_turn(words), at))
  }

  word = words[0]
  dropping_the_lowest_bit(word.bits)
  prove every other in words[1..] { other.bits.count_ones() >= 1 }
  joining_the_queue(words[1..], count - word.bits.count_ones(), Word {
    bits: word.bits & (word.bits - 1),
    first: word.first,
  })
}
