// Finds every place where a pattern occurs in a score.
//
// Wherever the pattern is, so is each step between two of its notes. So the only places worth
// trying are those of its rarest step. The places of a step are listed the first time that they're
// needed.

import ./keys { Key }

// Looking at more steps than this seldom finds a rarer one.
const steps_to_compare = 4

pub type Finder {
  notes: [Key],
  positions: Map<Int, u32>,
  step_starts: Map<Int, List<u32>>,  // For each step, the positions from which it reaches a note.
}

// `notes` has to be ascending.
pub fn Finder.new(notes: [Key]) -> Finder {
  var positions = Map<Int, u32>()
  for position, key in notes { positions[key] = u32(position) }
  Finder { notes, positions, step_starts: Map() }
}

// Calls `visit` with the positions of each occurrence of the pattern, from the earliest on. The
// pattern is given by ascending positions too, so it's one of its own occurrences.
pub fn Finder.each_occurrence(edit self, pattern: [u32], visit: fn([u32])) {
  require pattern.size >= 2

  var anchor = 0, fewest = Int.max_value()
  for i in 0..min(pattern.size - 1, steps_to_compare) {
    count = @count_starts(@step_after(pattern, i))
    if count < fewest { (anchor, fewest) = (i, count) }
  }

  starts = @step_starts.get(@step_after(pattern, anchor)) else panic("they were just listed")
  var landed = List<u32>()
  for start in starts {
    shift = @notes[start] - @notes[pattern[anchor]]
    landed.clear()
    for position in pattern {
      landed.push(@positions.get(@notes[position] + shift) else break)
    }

    if landed.size == pattern.size { visit(landed) }
  }
}

fn Finder.step_after(self, pattern: [u32], i: Int) -> Int {
  @notes[pattern[i + 1]] - @notes[pattern[i]]
}

fn Finder.count_starts(edit self, step: Int) -> Size {
  @step_starts.get_or_insert_by(step, () => list_starts(@notes, step)).size
}

fn list_starts(notes: [Key], step: Int) -> List<u32> {
  var starts = List<u32>(), far = 0
  for position, note in notes {
    while far < notes.size and notes[far] - note < step { far += 1 }
    if far < notes.size and notes[far] - note == step { starts.push(u32(position)) }
  }

  starts
}
