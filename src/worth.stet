// What a motif would do for the cover, and limits on that which save working it out.

// A note or a shift costs one point, which is about two bytes, and a motif's two counts cost one
// more.
pub data Worth { new_notes: Int, cost: Int }

pub const break_even = Worth { new_notes: 1, cost: 1 }

pub fn Worth.of(size: Int, entries: Int, new_notes: Int) -> Worth {
  Worth { new_notes, cost: size + entries + 1 }
}

pub fn Worth.beats(self, other: Worth) -> Bool { @new_notes * other.cost > other.new_notes * @cost }

// A worth in 256ths, rounded down, and with all the highest counted as one. A lower grade always
// means a lower worth, so a grade can rule a phrase out, but never makes it win.
pub type Grade = u16

pub fn Worth.grade(self) -> Grade { u16(min(256 * @new_notes / @cost, 0xffff)) }

// However many entries a motif has, it's worth less than its size.
pub fn grade_for_size(size: Int) -> Grade { u16(min(256 * size - 1, 0xffff)) }

// A motif does best with the fewest entries that could hold its new notes.
pub fn grade_for_new_notes(size: Int, most_new_notes: Int) -> Grade {
  Worth { new_notes: most_new_notes * size, cost: size * (size + 1) + most_new_notes }.grade()
}
