// Finds every place where a pattern occurs in a score.
//
// For an offset, a row of bits says from which positions it reaches another note. ANDing the rows
// for a pattern's offsets from its first note tries the pattern in 64 places at a time. A row is
// made when it's first needed, and kept, since the same short offsets come up again and again.

import ./keys { Key }

// Rows for this many of a pattern's notes leave few false places, which are then tried one by one.
const most_rows_per_pattern = 16

// The rows are thrown away when they fill this many words, which is 8 MB.
const usual_word_budget = 1 << 20

pub type Finder {
  notes: [Key],
  positions: Map<Int, u32>,
  word_budget: Int,
  rows: List<u64> = [],
  row_starts: Map<Int, Size> = Map(),  // Where each offset's row begins in `rows`.
  places: List<u64>,  // The row of the positions at which the current pattern may start.
  landed: List<u32> = [],
}

// `notes` has to be ascending.
pub fn Finder.new(notes: [Key], word_budget: Int = usual_word_budget) -> Finder {
  var positions = Map<Int, u32>()
  for position, key in notes { positions[key] = u32(position) }
  Finder { notes, positions, word_budget, places: List.filled(notes.size.ceil_div(64), u64(0)) }
}

// Calls `visit` with the positions of each occurrence of the pattern, from the earliest on. The
// pattern is given by ascending positions too, so it's one of its own occurrences. If there are
// fewer occurrences than `wanted`, it may visit none.
pub fn Finder.each_occurrence(edit self, pattern: [u32], wanted: Int, visit: fn([u32])) {
  require pattern.size >= 2

  first = @notes[pattern[0]]
  @places.fill(u64.max_value())
  for position in pattern[1..].first_items(most_rows_per_pattern) {
    start = @row_start(@notes[position] - first)
    if keep_shared(edit @places, @rows[start..start + @places.size]) < wanted { return }
  }

  for index in 0..@places.size {
    var word = @places[index]
    while word != 0 {
      if @land(pattern, @notes[64 * index + word.trailing_zeros()] - first) { visit(@landed) }
      word &= word - 1
    }
  }
}

// Returns whether the shift takes the whole pattern to notes, whose positions are then in `landed`.
fn Finder.land(edit self, pattern: [u32], shift: Int) -> Bool {
  @landed.clear()
  for position in pattern {
    @landed.push(@positions.get(@notes[position] + shift) else return false)
  }

  true
}

// ANDs a row into `places`, and returns how many places are left.
simd fn keep_shared(edit places: [u64], row: [u64]) -> Int {
  require row.size == places.size

  var count = 0
  for i in 0..places.size {
    places[i] &= row[i]
    count += places[i].count_ones()
  }

  count
}

fn Finder.row_start(edit self, offset: Int) -> Size {
  if @row_starts.get(offset) is some(start) { return start }

  if @rows.size + @places.size > @word_budget {
    @rows.clear()
    @row_starts.clear()
  }

  start = @rows.size
  @rows.grow_by(@places.size, 0)
  fill_row(edit @rows[start..], @notes, offset)
  @row_starts[offset] = start
  start
}

// Merges the notes with themselves moved by the offset. Which side moves on is hard to predict, so
// the loop doesn't branch on it.
fn fill_row(edit row: [u64], notes: [Key], offset: Int) {
  require offset > 0

  var near = 0, far = 0
  while far < notes.size {
    distance = notes[far] - notes[near]
    row[near / 64] |= u64(distance == offset) << (near % 64)
    near += Int(distance >= offset)
    far += Int(distance <= offset)
  }
}
