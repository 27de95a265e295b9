// How much memory the runs that are kept between rounds may take. A budget starts small, and grows
// once if many rounds lie ahead. Runs that don't fit are found again in each round, which costs
// time but changes no motif.

must not panic

// For all the pools together.
const usual_bytes = 32 << 20

// A budget that has grown allows this many times as much.
const growth = 10

// With more than about this many rounds to go, it's worth more memory to keep the runs.
const many_rounds = 16

// A pool says where a run's gaps start in 32 bits, so even a budget that has grown stays below
// this.
pub const ceiling_bytes = 1 << 32

type StartingBytes = Int where 0 <= it < ceiling_bytes / growth

pub type Budget { starting_bytes: StartingBytes, has_grown: Bool = false }

pub fn Budget.new(starting_bytes: StartingBytes = usual_bytes) -> Budget {
  Budget { starting_bytes }
}

// Returns the budget for each of this many pools.
pub fn Budget.divided_by(self, pool_count: Int) -> Budget {
  proved require pool_count > 0

  Budget { ..self, starting_bytes: @starting_bytes / pool_count }
}

pub fn Budget.allowed_bytes(self) -> Size {
  if @has_grown { @most_bytes() } else { @starting_bytes }
}

// What it allows once it has grown.
pub fn Budget.most_bytes(self) -> Size { growth * @starting_bytes }

// Judges the rounds that lie ahead by how many notes the latest motif covered, and how many are
// left. While motifs are large, the pairs dwindle so fast that it costs little to group them again.
pub fn Budget.adapt(edit self, covered_count: Size, uncovered_count: Int) {
  claim @allowed_bytes() >= old @allowed_bytes()

  if many_rounds * covered_count < uncovered_count { @has_grown = true }
}
