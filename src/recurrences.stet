// Narrows down the places where a phrase may occur in a score.
//
// For an offset, a row of bits says from which positions it reaches another note. One note of the
// phrase is its anchor, and ANDing the rows for the offsets from there to its neighbors tries the
// phrase in 512 places at a time.
//
// Only short offsets have rows, and several offsets share each one. So the rows never miss a place,
// but may leave a false one, and the caller has to look up the notes.

import ./keys { Key }

const row_count_bits = 11
const row_count = 1 << row_count_bits
const golden_ratio: u64 = 0x9e37_79b9_7f4a_7c15

// An offset is short if the average note has at most this many others that close after it.
const neighbors_per_note = 48

// Rows for this many of a phrase's notes leave few false places.
const most_rows_per_phrase = 16

// The bits of 512 positions, which fill one vector.
type Bits = [u64; 8]

pub type Finder {
  notes: [Key],
  reach: Int,  // The longest offset that has a row.
  row_size: u32,
  rows: List<Bits>,
}

// `notes` has to be ascending.
pub fn Finder.new(notes: [Key]) -> Finder {
  reach = longest_short_offset(notes)
  row_size = notes.size.ceil_div(512)
  var rows = List.filled(row_count * row_size, [u64(0); 8])
  var near = 0
  for position, key in notes {
    while key - notes[near] > reach { near += 1 }
    part = position / 512
    word = position / 64 % 8
    bit = u64(1) << (position % 64)
    for other in notes[near..] {
      if other - key > reach { break }
      rows[row_number(other - key) * row_size + part][word] |= bit
    }
  }

  Finder { notes, reach, row_size: u32(row_size), rows }
}

// A few dozen notes stand for them all, since this only affects the speed.
fn longest_short_offset(notes: [Key]) -> Int {
  samples = List.filled_by(min(notes.size, 32), i => i * notes.size / min(notes.size, 32))
  var low = 0, high = (notes.last() else 0) - (notes.first() else 0)
  while low < high {
    offset = (low + high + 1) / 2
    neighbors = samples.sum(at => notes[at + 1..].partition_point(key => key - notes[at] <= offset))
    if neighbors <= neighbors_per_note * samples.size { low = offset } else { high = offset - 1 }
  }

  low
}

// Fibonacci hashing spreads small offsets more evenly than chance would. But it can crowd the
// multiples of a long step into a few rows, so a large offset is hashed twice.
inline fn row_number(offset: Int) -> Size {
  var hash = u64.wrap(offset) *% golden_ratio
  if not (-(1 << 16) <= offset < 1 << 16) { hash = hash.swap_bytes() *% golden_ratio }

  Int(hash >> (64 - row_count_bits))
}

// Returns a row that has every position from which the offset reaches a note. A long offset gets
// the row of 0, which has them all.
inline fn Finder.row(self, offset: Int) -> [Bits] {
  number = if -@reach <= offset <= @reach { row_number(offset) } else { row_number(0) }
  @rows[number * @row_size..][..@row_size]
}

// Returns at least the number of times that a phrase occurs, going by its middle five notes. A
// phrase is given by ascending positions.
pub simd fn Finder.most_occurrences(self, phrase: [u32]) -> Int {
  require phrase.size >= 3

  middle = phrase.size / 2
  anchor = @notes[phrase[middle]]
  a = @row(@notes[phrase[max(middle - 2, 0)]] - anchor)
  b = @row(@notes[phrase[middle - 1]] - anchor)
  c = @row(@notes[phrase[middle + 1]] - anchor)
  d = @row(@notes[phrase[min(middle + 2, phrase.size - 1)]] - anchor)

  var counts = [u64(0); 8]
  for i in 0..@row_size {
    for k in 0..8 {
      counts[k] += u64((a[i][k] & b[i][k] & c[i][k] & d[i][k]).count_ones())
    }
  }

  total(counts)
}

data Word { bits: u64, first: u32 }

// The positions on which one note of a phrase may land.
pub type Places {
  pub readonly anchor: Size = 0,  // That note's index in the phrase.
  pub readonly count: Int = 0,
  row: List<Bits> = [],
  queue: List<Word> = [],
}

pub fn Places.new() -> Places { Places {} }

// Visits the positions in no particular order. Which words have any is hard to predict, so each
// word goes in a queue that only moves on if it isn't 0, and gives up one bit for each visit.
pub inline fn Places.each(edit self, visit: fn(u32)) {
  @queue.grow_to(@count + 1, Word { bits: 0, first: 0 })
  edit queue = @queue[..@count + 1]
  var size = 0
  for i, bits in @row {
    for k in 0..8 {
      queue[size] = Word { bits: bits[k], first: u32(512 * i + 64 * k) }
      size += Int(bits[k] != 0)
    }
  }

  for i in 0..@count {
    word = copy queue[i]
    visit(word.first + u32(word.bits.trailing_zeros()))
    queue[size] = Word { bits: word.bits & (word.bits - 1), first: word.first }
    size += Int(queue[size].bits != 0)
  }
}

// This takes longer than `most_occurrences`, but chooses the best anchor and uses more rows.
pub simd fn Finder.find_places(self, phrase: [u32], edit places: Places) {
  places.anchor = @most_crowded(phrase)
  anchor = @notes[phrase[places.anchor]]
  places.row.clear()
  places.row.extend(@row(0))
  var used = 0
  for position in phrase[max(places.anchor - most_rows_per_phrase / 2, 0)..] {
    offset = @notes[position] - anchor
    if offset > @reach or used == most_rows_per_phrase { break }
    if offset < -@reach or offset == 0 { continue }
    keep_shared(edit places.row, @row(offset))
    used += 1
  }

  var counts = [u64(0); 8]
  for bits in places.row {
    for k in 0..8 { counts[k] += u64(bits[k].count_ones()) }
  }

  places.count = total(counts)
}

inline fn keep_shared(edit places: [Bits], row: [Bits]) {
  require row.size == places.size

  for i in 0..row.size {
    for k in 0..8 { places[i][k] &= row[i][k] }
  }
}

inline fn total(counts: [u64; 8]) -> Int {
  Int(counts[0] + counts[1] + counts[2] + counts[3] + counts[4] + counts[5] + counts[6] + counts[7])
}

// Returns the index of the phrase's note that has the most others within reach.
fn Finder.most_crowded(self, phrase: [u32]) -> Size {
  var best = 0, most = 0, near = 0, far = 0
  for index, position in phrase {
    while @notes[position] - @notes[phrase[near]] > @reach { near += 1 }
    while far < phrase.size and @notes[phrase[far]] - @notes[position] <= @reach { far += 1 }
    if far - near > most { (best, most) = (index, far - near) }
    if most > most_rows_per_phrase { break }
  }

  best
}
