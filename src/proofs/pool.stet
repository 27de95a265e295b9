// Why a kept run can always be read, and why writing one spoils no other.

part of pool

// From any gap, adding them up stays in the score, and comes to a 0. Each run starts after a
// different 0, so no two overlap.
spec fn Pool.has_true_runs(self, note_count: Int) -> Bool {
  opaque

  are_gaps(@gaps, @positions, note_count)
    and (every run in @runs {
      run.first < run.partner < note_count
        and @positions.get(run.gaps_start) == run.first
        and is_start(@gaps, run.gaps_start)
    })
    and every j in 0..@runs.size {
      every i in 0..j { @runs[i].gaps_start != @runs[j].gaps_start }
    }
}

spec fn are_gaps(gaps: [u8], positions: [u32], note_count: Int) -> Bool {
  positions.size == gaps.size and every at, gap in gaps {
    positions[at] < note_count
      and (gap == 0 or (at + 1 < gaps.size and positions[at + 1] == positions[at] + gap))
  }
}

spec fn is_start(gaps: [u8], at: Int) -> Bool { at == 0 or gaps.get(at - 1) == 0 }

// A run can be written over these gaps.
spec fn Pool.is_free(self, from: Int, to: Int) -> Bool {
  is_start(@gaps, from)
    and to <= @gaps.size
    and every run in @runs { not (from <= run.gaps_start < to) }
}

spec fn are_indexes(indexes: [u8], size: Int) -> Bool {
  every j, index in indexes {
    index < size and every i in 0..j { indexes[i] < index }
  }
}
