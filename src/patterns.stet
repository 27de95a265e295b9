// Finds maximal translatable patterns. The pattern of a shift is every note that the shift takes to
// another note, so grouping all pairs of notes by the shift between them gives all the patterns.
//
// A table of every pair would take memory in proportion to the square of the notes. So the shifts
// are taken in bands, each of which has only as many pairs as fit in one small buffer.

must not panic

import ./keys { Key, are_keys, is_forward, is_note, is_phrase }

// This many pairs stay in the processor's cache while they're sorted.
const usual_band_size = 1 << 15

// Choosing a band takes a few dozen passes over the notes, so a long score gets larger bands.
const least_band_size_per_note = 32

data Pair { shift: keys.Offset, from: u32 }

// Goes through the patterns of the forward shifts, from the longest shift down.
pub type Patterns {
  pub readonly notes: List<Key>,
  band_size: Int,
  lowest: Int,  // The current band's lowest shift.
  pairs: List<Pair> = [],
  pairs_read: Size = 0,
  ends: List<Size>,  // By this band and earlier ones, note i is paired with those from ends[i] on.
}
  claim are_keys(@notes) and 0 < @lowest <= 1 << 40 and 0 <= @band_size <= 1 << 40
  claim @ends.size == @notes.size and every i, end in @ends { i < end <= @notes.size }
  claim every pair in @pairs { pair.is_in(@notes) }
  claim has_ascending_patterns(@pairs)

pub fn Patterns.of(notes: [Key]) -> Patterns {
  proved require are_keys(notes)
  claim result.notes == notes

  Patterns.in_bands(notes, max(usual_band_size, least_band_size_per_note * notes.size))
}

fn Patterns.in_bands(notes: [Key], band_size: Int) -> Patterns {
  require band_size >= notes.size  // So that the pairs of any one shift fit in a band.
  proved require are_keys(notes), band_size <= 1 << 40
  claim result.notes == notes

  lowest = (notes.last() else 0) - (notes.first() else 0) + 1
  Patterns { notes, band_size, lowest, ends: List.filled(notes.size, Size(notes.size)) }
}

// Returns the next wanted shift, and puts the ascending indexes of its notes in `pattern`.
pub fn Patterns.next(
  edit self,
  edit pattern: List<u32>,
  is_wanted: fn(Int) -> Bool,
) -> keys.Offset? {
  claim @notes == old @notes
  claim if result is some(shift) { is_pattern(@notes, shift, pattern) }

  while @pairs_read >= @pairs.size {
    if @lowest == 1 { return none }
    @next_band(is_wanted)
  }

  shift = copy @pairs[@pairs_read].shift
  @read_pattern(@pairs_read, edit pattern)
  @pairs_read += pattern.size
  shift
}

fn Patterns.next_band(edit self, is_wanted: fn(Int) -> Bool) {
  proved require @lowest > 1
  claim @lowest < old @lowest and @notes == old @notes

  above = copy @lowest
  lowest = lowest_shift_of_band(@notes, above, @band_size)
  @pairs.clear()
  for i, note in @notes {
    invariant has_ascending_patterns(@pairs)

    var end = @ends[i]
    while @notes[end - 1] - note >= lowest {
      invariant every pair in @pairs {
        pair.is_in(@notes)
          and (pair.from < i or (pair.from == i and pair.shift > @notes[end - 1] - note))
      }

      end -= 1
      shift = @notes[end] - note
      if is_wanted(shift) { @pairs.push(Pair { shift, from: u32(i) }) }
    }

    @ends[i] = end
  }

  @pairs.sort_by_int(pair => above - pair.shift)  // It's stable, so each pattern stays in order.
  @lowest = lowest
  @pairs_read = 0
}

// Reads the pattern whose first pair is at `start`.
inline fn Patterns.read_pattern(self, start: Size, edit pattern: List<u32>) {
  proved require start < @pairs.size
  claim start + pattern.size <= @pairs.size and is_pattern(@notes, @pairs[start].shift, pattern)

  shift = @pairs[start].shift
  pattern.clear()
  for at in start..@pairs.size {
    invariant pattern.size == at - start
      and (at == start or pattern[at - start - 1] >= at - start - 1)
    invariant every i, from in pattern { @pairs[start + i] == Pair { shift, from } }

    if @pairs[at].shift != shift { break }
    pattern.push(@pairs[at].from)
  }
}

// Returns the least shift, of 1 or more, from which at most `band_size` pairs lie below `above`.
fn lowest_shift_of_band(notes: [Key], above: Int, band_size: Int) -> Int {
  proved require are_keys(notes), 1 < above <= 1 << 40, 0 <= band_size <= 1 << 40
  claim 0 < result < above

  most = count_pairs_from(notes, above) + band_size
  var low = 1, high = above - 1
  while low < high {
    middle = (low + high) / 2
    if count_pairs_from(notes, middle) <= most { high = middle } else { low = middle + 1 }
  }

  low
}

// Counts the pairs whose shift is at least `shift`.
fn count_pairs_from(notes: [Key], shift: Int) -> Int {
  proved require are_keys(notes)
  claim 0 <= result <= 1 << 60

  var count = 0, far = 0
  for i, note in notes {
    invariant 0 <= far <= notes.size and 0 <= count <= i * keys.max_score_notes

    while far < notes.size and notes[far] - note < shift { far += 1 }
    count += notes.size - far
  }

  count
}

// ## Terms for the search's claims

pub spec fn is_pattern(notes: [Key], shift: Int, pattern: [u32]) -> Bool {
  is_forward(shift)
    and is_phrase(pattern, notes.size)
    and every from in pattern { is_note(notes, notes[from] + shift) }
}

spec fn Pair.is_in(self, notes: [Key]) -> Bool {
  is_forward(@shift) and @from < notes.size and is_note(notes, notes[@from] + @shift)
}

spec fn has_ascending_patterns(pairs: [Pair]) -> Bool {
  every j in 0..pairs.size {
    every i in 0..j {
      if pairs[i].shift == pairs[j].shift { pairs[i].from < pairs[j].from }
    }
  }
}
