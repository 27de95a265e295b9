// Finds maximal translatable patterns. The pattern of a shift is every note that the shift takes to
// another note, so grouping all pairs of notes by the shift between them gives all the patterns.
//
// A table of every pair would take memory in proportion to the square of the notes. So the shifts
// are taken in bands, each of which has only as many pairs as fit in one small buffer.

import ./keys { Key }

// This many pairs stay in the processor's cache while they're sorted.
const usual_band_size = 1 << 15

// Choosing a band takes a few dozen passes over the notes, so a long score gets larger bands.
const least_band_size_per_note = 32

data Pair { shift: Int, from: u32 }

// Calls `visit` with each wanted forward shift whose pattern has at least `min_size` notes, and
// their indexes in ascending order. The longest shift comes first. `notes` has to be ascending.
pub fn each_pattern(
  notes: [Key],
  min_size: Size,
  is_wanted: fn(Int) -> Bool,
  visit: fn(Int, [u32]),
) {
  band_size = max(usual_band_size, least_band_size_per_note * notes.size)
  each_pattern_in_bands(notes, min_size, band_size, is_wanted, visit)
}

fn each_pattern_in_bands(
  notes: [Key],
  min_size: Size,
  band_size: Int,
  is_wanted: fn(Int) -> Bool,
  visit: fn(Int, [u32]),
) {
  require band_size >= notes.size  // So that the pairs of any one shift fit in a band.

  if notes.size < 2 { return }

  // Note i has been paired with the notes from ends[i] on, by the shifts from `above` up.
  var ends = List.filled(notes.size, notes.size)
  var above = notes[notes.size - 1] - notes[0] + 1
  var pairs = List<Pair>(), pattern = List<u32>()
  while above > 1 {
    lowest = lowest_shift_of_band(notes, above, band_size)
    pairs.clear()
    for i, note in notes {
      var end = ends[i]
      while notes[end - 1] - note >= lowest {
        end -= 1
        shift = notes[end] - note
        if is_wanted(shift) { pairs.push(Pair { shift, from: u32(i) }) }
      }

      ends[i] = end
    }

    pairs.sort_by_int(pair => above - pair.shift)  // It's stable, so each pattern stays in order.
    for at, pair in pairs {
      pattern.push(pair.from)
      if at + 1 == pairs.size or pairs[at + 1].shift != pair.shift {
        if pattern.size >= min_size { visit(pair.shift, pattern) }
        pattern.clear()
      }
    }

    above = lowest
  }
}

// Returns the least shift, of 1 or more, from which at most `band_size` pairs lie below `above`.
fn lowest_shift_of_band(notes: [Key], above: Int, band_size: Int) -> Int {
  most = count_pairs_from(notes, above) + band_size
  var low = 1, high = above - 1
  while low < high {
    middle = (low + high) / 2
    if count_pairs_from(notes, middle) <= most { high = middle } else { low = middle + 1 }
  }

  low
}

// Counts the pairs whose shift is at least `shift`.
fn count_pairs_from(notes: [Key], shift: Int) -> Int {
  var count = 0, far = 0
  for note in notes {
    while far < notes.size and notes[far] - note < shift { far += 1 }
    count += notes.size - far
  }

  count
}
