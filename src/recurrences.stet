// Narrows down the places where a phrase may occur in a score.
//
// For an offset, a row of bits says from which positions it reaches another note. One note of the
// phrase is its anchor, and ANDing the rows for the offsets from there to its neighbors tries the
// phrase in 512 places at a time.
//
// Only short offsets have rows, and several offsets share each one. So the rows never miss a place,
// but may leave a false one, and the caller has to look up the notes.

must not panic

part proofs/recurrences

import ./keys { Key, are_keys, is_note, is_phrase, max_score_notes }

const row_count_bits = 11
const row_count = 1 << row_count_bits
const golden_ratio: u64 = 0x9e37_79b9_7f4a_7c15

// An offset is short if the average note has at most this many others that close after it.
const neighbors_per_note = 48

// Rows for this many of a phrase's notes leave few false places.
const most_rows_per_phrase = 16

// The bits of 512 positions, which fill one vector.
type Bits = [u64; 8]

// The rows of one score, which let through every place where a phrase occurs, and few others.
pub type Sieve {
  pub readonly notes: [Key],
  reach: Int,  // The longest offset that has a row.
  row_size: u32,
  rows: List<Bits>,
}
  claim are_keys(@notes) and 0 <= @reach < 1 << 40
  claim @row_size == @notes.size.ceil_div(512) and @rows.size == row_count * @row_size
  claim has_only_positions(@rows, @row_size, @notes.size)
  claim every position in 0..@notes.size {
    is_in_its_rows(@rows, @row_size, @notes, @reach, position)
  }

pub fn Sieve.new(notes: [Key]) -> Sieve {
  proved require are_keys(notes)
  claim result.notes == notes

  reach = longest_short_offset(notes)
  row_size = notes.size.ceil_div(512)
  var rows = List.filled(row_count * row_size, [u64(0); 8])
  var near = 0
  for position, key in notes {
    invariant rows.size == row_count * row_size and has_only_positions(rows, row_size, notes.size)
    invariant every done in 0..position { is_in_its_rows(rows, row_size, notes, reach, done) }
    invariant 0 <= near <= position and (near == 0 or notes[position - 1] - notes[near - 1] > reach)

    while key - notes[near] > reach {
      invariant 0 <= near <= position and (near == 0 or key - notes[near - 1] > reach)

      near += 1
    }

    spec before = rows
    for other in near..notes.size {
      invariant rows.size == before.size and has_only_positions(rows, row_size, notes.size)
      invariant every at: Int {
        if has_place(before, at) { has_place(rows, at) }
      }

      invariant every done in near..other { is_in_row(rows, row_size, notes[done] - key, position) }

      if notes[other] - key > reach { break }
      add_place(edit rows, row_number(notes[other] - key) * row_size, position)
    }
  }

  Sieve { notes, reach, row_size: u32(row_size), rows }
}

inline fn add_place(edit rows: [Bits], row_start: Size, position: Size) {
  proved require row_start + position / 512 < rows.size
  claim every at: Int {
    has_place(rows, at) == (has_place(old rows, at) or at == 512 * row_start + position)
  }

  rows[row_start + position / 512][position / 64 % 8] |= u64(1) << (position % 64)
}

// A few dozen notes stand for them all, since this only affects the speed.
fn longest_short_offset(notes: [Key]) -> Int {
  proved require are_keys(notes)
  claim 0 <= result < 1 << 40

  samples = List.filled_by(min(notes.size, 32), i => i * notes.size / min(notes.size, 32))
  var low = 0, high = (notes.last() else 0) - (notes.first() else 0)
  while low < high {
    offset = (low + high + 1) / 2
    neighbors = samples.sum(at => notes[at + 1..].partition_point(key => key - notes[at] <= offset))
    if neighbors <= neighbors_per_note * samples.size { low = offset } else { high = offset - 1 }
  }

  low
}

// Fibonacci hashing spreads small offsets more evenly than chance would. But it can crowd the
// multiples of a long step into a few rows, so a large offset is hashed twice.
inline fn row_number(offset: Int) -> Size {
  claim result < row_count

  var hash = u64.wrap(offset) *% golden_ratio
  if not (-(1 << 16) <= offset < 1 << 16) { hash = hash.swap_bytes() *% golden_ratio }

  Int(hash >> (64 - row_count_bits))
}

// Returns a row that has every position from which the offset reaches a note. A long offset gets
// the row of 0, which has them all.
inline fn Sieve.row(self, offset: Int) -> [Bits] {
  claim result.size == @row_size
  claim if offset == 0 {
    every at: Int {
      if has_place(result, at) { at < @notes.size }
    }
  }

  claim every position in 0..@notes.size {
    if is_note(@notes, @notes[position] + offset) { has_place(result, position) }
  }

  number = if -@reach <= offset <= @reach { row_number(offset) } else { row_number(0) }
  @rows[number * @row_size..][..@row_size]
}

// Returns at least the number of times that a phrase occurs, going by its middle five notes. A
// phrase is given by ascending positions.
pub simd fn Sieve.most_occurrences(self, phrase: [u32]) -> Int {
  require phrase.size >= 3
  proved require every position in phrase { position < @notes.size }
  claim 0 <= result <= most_places

  middle = phrase.size / 2
  anchor = @notes[phrase[middle]]
  a = @row(@notes[phrase[max(middle - 2, 0)]] - anchor)
  b = @row(@notes[phrase[middle - 1]] - anchor)
  c = @row(@notes[phrase[middle + 1]] - anchor)
  d = @row(@notes[phrase[min(middle + 2, phrase.size - 1)]] - anchor)

  var counts = [u64(0); 8]
  for i in 0..@row_size {
    for k in 0..8 {
      counts[k] += u64((a[i][k] & b[i][k] & c[i][k] & d[i][k]).count_ones())
    }
  }

  total(counts)
}

// A row is whole vectors, so a count of its bits is no more than this.
pub const most_places = max_score_notes + 512

data Word { bits: u64, first: u32 }

// The positions on which one note of a phrase may land.
pub type Places {
  pub readonly anchor: Size = 0,  // That note's index in the phrase.
  pub readonly count: Int = 0,
  row: List<Bits> = [],
  queue: List<Word> = [],
}
  claim @count == places_in(@row) and 0 <= @count <= 512 * @row.size <= most_places

pub fn Places.new() -> Places { Places {} }

pub spec fn Places.has(self, position: Int) -> Bool { has_place(@row, position) }

// These are positions of the score, and have every one from which the whole phrase lands on notes.
pub spec fn Places.are_for(self, notes: [Key], phrase: [u32]) -> Bool {
  is_phrase(phrase, notes.size)
    and @anchor < phrase.size
    and (every at: Int {
      if @has(at) { at < notes.size }
    })
    and every at in 0..notes.size {
      if lands(notes, phrase, notes[at] - notes[phrase[@anchor]]) { @has(at) }
    }
}

spec fn lands(notes: [Key], phrase: [u32], shift: Int) -> Bool {
  every position in phrase {
    position < notes.size and is_note(notes, notes[position] + shift)
  }
}

// Lists the positions in no particular order. Which words have any is hard to predict, so each
// word goes in a queue that only moves on if it isn't 0, and gives up one bit for each turn.
pub inline fn Places.list(edit self, edit positions: List<u32>) {
  claim positions.size == @count
  claim every position: u32 { positions.has(position) == (old self).has(position) }

  @queue.grow_to(@count + 1, Word { bits: 0, first: 0 })
  edit queue = @queue[..@count + 1]
  var size = queue_words(@row, edit queue)
  positions.clear()
  for i in 0..@count {
    // The queue has one bit for each turn that's left, so it neither runs dry nor overflows.
    invariant positions.size == i and i <= size <= @count and is_queue(queue[i..size], @count - i)
    invariant every at: u32 {
      has_place(@row, at) == (positions.has(at) or is_queued(queue[i..size], at))
    }

    spec waiting = queue[i..size]
    word = copy queue[i]
    proof turn_takes_one(waiting, @count - i)
    positions.push(word.first + u32(word.bits.trailing_zeros()))
    queue[size] = Word { bits: word.bits & (word.bits - 1), first: word.first }
    size += Int(queue[size].bits != 0)
    prove queue[i + 1..size] == after_turn(waiting)
  }
}

// Returns the size of the queue.
inline fn queue_words(row: [Bits], edit queue: [Word]) -> Size {
  proved require queue.size == places_in(row) + 1, 512 * row.size <= most_places
  claim result < queue.size and is_queue(queue[..result], places_in(row))
  claim every at: u32 { has_place(row, at) == is_queued(queue[..result], at) }

  var size = 0
  for i, bits in row {
    invariant every at: u32 {
      is_queued(queue[..size], at) == (at < 512 * i and has_place(row, at))
    }

    for k in 0..8 {
      invariant every at: u32 {
        is_queued(queue[..size], at) == (at < 512 * i + 64 * k and has_place(row, at))
      }

      spec waiting = queue[..size]
      word = Word { bits: bits[k], first: u32(512 * i + 64 * k) }
      proof joining_the_queue(waiting, places_in(row[..i]) + ones_in(bits, k), word)
      prove ones_in(bits, k + 1) <= ones_in(bits, 8)
      queue[size] = word
      size += Int(bits[k] != 0)
    }
  }

  size
}

// This takes longer than `most_occurrences`, but chooses the best anchor and uses more rows.
pub simd fn Sieve.find_places(self, phrase: [u32], edit places: Places) {
  proved require is_phrase(phrase, @notes.size)
  claim places.are_for(@notes, phrase)

  places.anchor = @most_crowded(phrase)
  anchor = @notes[phrase[places.anchor]]
  places.row.clear()
  places.row.extend(@row(0))
  var used = 0
  for position in phrase[max(places.anchor - most_rows_per_phrase / 2, 0)..] {
    offset = @notes[position] - anchor
    if offset > @reach or used == most_rows_per_phrase { break }
    if offset < -@reach or offset == 0 { continue }
    keep_shared(edit places.row, @row(offset))
    used += 1
  }

  places.count = count_places(places.row)
}

inline fn count_places(row: [Bits]) -> Int {
  claim result == places_in(row) and 0 <= result <= 512 * row.size

  var counts = [u64(0); 8]
  for i, bits in row {
    invariant sum_of(counts) == places_in(row[..i]) and every count in counts { count <= 64 * i }

    for k in 0..8 { counts[k] += u64(bits[k].count_ones()) }
  }

  total(counts)
}

inline fn keep_shared(edit places: [Bits], row: [Bits]) {
  require row.size == places.size
  claim every at: Int {
    has_place(places, at) == (has_place(old places, at) and has_place(row, at))
  }

  for i in 0..row.size {
    invariant every j in 0..row.size {
      every k in 0..8 {
        places[j][k] == if j < i { (old places)[j][k] & row[j][k] } else { (old places)[j][k] }
      }
    }

    for k in 0..8 { places[i][k] &= row[i][k] }
  }
}

inline fn total(counts: [u64; 8]) -> Int {
  Int(counts[0] + counts[1] + counts[2] + counts[3] + counts[4] + counts[5] + counts[6] + counts[7])
}

// Returns the index of the phrase's note that has the most others within reach.
fn Sieve.most_crowded(self, phrase: [u32]) -> Size {
  proved require is_phrase(phrase, @notes.size)
  claim result < phrase.size

  var best = 0, most = 0, near = 0, far = 0
  for index, position in phrase {
    while @notes[position] - @notes[phrase[near]] > @reach { near += 1 }
    while far < phrase.size and @notes[phrase[far]] - @notes[position] <= @reach { far += 1 }
    if far - near > most { (best, most) = (index, far - near) }
    if most > most_rows_per_phrase { break }
  }

  best
}
