// What a motif would do for the cover, and limits on that which save working it out.

must not panic

import ./keys { max_score_notes }

// A note or a shift costs one point, which is about two bytes, and a motif's two counts cost one
// more.
pub data Worth { new_notes: Int, cost: Int }

pub const break_even = Worth { new_notes: 1, cost: 1 }

pub fn Worth.of(size: Int, entries: Int, new_notes: Int) -> Worth {
  proved require 0 <= size <= max_score_notes, 0 <= entries <= 1 << 60

  Worth { new_notes, cost: size + entries + 1 }
}

pub fn Worth.beats(self, other: Worth) -> Bool {
  proved require @is_possible(), other.is_possible()

  @new_notes * other.cost > other.new_notes * @cost
}

// A worth in 256ths, rounded down, and with all the highest counted as one. A lower grade always
// means a lower worth, so a grade can rule a phrase out, but never makes it win.
pub type Grade = u16

pub fn Worth.grade(self) -> Grade {
  proved require 0 <= @new_notes <= 1 << 54, @cost > 0

  u16(min(256 * @new_notes / @cost, 0xffff))
}

// However many entries a motif has, it's worth less than its size.
pub fn grade_for_size(size: Int) -> Grade {
  proved require 0 < size <= max_score_notes

  u16(min(256 * size - 1, 0xffff))
}

// A motif does best with the fewest entries that could hold its new notes.
pub fn grade_for_new_notes(size: Int, most_new_notes: Int) -> Grade {
  proved require 0 < size <= max_score_notes, 0 <= most_new_notes <= max_score_notes

  Worth { new_notes: most_new_notes * size, cost: size * (size + 1) + most_new_notes }.grade()
}

pub spec fn Worth.is_possible(self) -> Bool {
  0 <= @new_notes <= max_score_notes and 0 < @cost <= 2 * max_score_notes + 1
}
