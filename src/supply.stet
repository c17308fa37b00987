// Deals puzzles in a random order until there are none left. Nothing is dealt twice, so running out
// means that every puzzle has been dealt, and not that a search was unlucky.
import random { Rng }
import ./folding { is_sequence }
import ./geometry { Fold, Point }
import ./puzzle { Puzzle, is_of_kind, is_tidy }
import ./stack { Grid, Stack }

// One way to fold the sheet, and the punches that have been dealt with it, in reading order.
type Sequence { folds: List<Fold>, dealt: Set<List<Point>> = Set() }

pub type Supply {
  pub readonly grid: Grid,
  pub readonly fold_count: Size,
  pub readonly punch_count: Size,
  sequences: List<Sequence>,
}
  claim every sequence in @sequences { is_sequence(@grid, @fold_count, sequence.folds) }

pub spec fn deals_kind(supply: Supply, grid: Int, fold_count: Int, punch_count: Int) -> Bool {
  supply.grid == grid and supply.fold_count == fold_count and supply.punch_count == punch_count
}

pub fn Supply.new(grid: Grid, fold_count: Size, punch_count: Size) -> Supply {
  claim deals_kind(result, grid, fold_count, punch_count)

  sequences = folding.sequences(grid, fold_count).map(folds => Sequence { folds })
  Supply { grid, fold_count, punch_count, sequences }
}

// Picks the folds first, so that those with more room for punches aren't favored.
pub fn Supply.deal(edit self, edit rng: Rng) -> Puzzle? {
  claim deals_kind(self, old @grid, old @fold_count, old @punch_count)
  claim if result is some(puzzle) {
    is_tidy(puzzle) and is_of_kind(puzzle, @grid, @fold_count, @punch_count)
  }

  while not @sequences.is_empty() {
    at = rng.below(@sequences.size)
    if @sequences[at].deal(@grid, @punch_count, edit rng) is some(puzzle) { return puzzle }
    _ = @sequences.swap_remove(at)
  }

  none
}

fn Sequence.deal(edit self, grid: Grid, punch_count: Size, edit rng: Rng) -> Puzzle? {
  proved require is_sequence(grid, @folds.size, @folds)
  claim @folds == old @folds
  claim if result is some(puzzle) {
    is_tidy(puzzle) and is_of_kind(puzzle, grid, @folds.size, punch_count)
  }

  stack = Stack.of(grid, @folds)
  sites = stack.punch_sites()
  if sites.size < punch_count or @dealt.size == combination_count(sites.size, punch_count) {
    return none
  }

  loop {
    punches = rng.sample(sites, punch_count).sorted_by(punch => (punch.y, punch.x))
    if @dealt.add(punches) {
      puzzle = Puzzle.of(stack, punches) else panic("different punch sites can be punched together")
      return puzzle
    }
  }
}

// Returns the number of ways to choose `chosen` things out of `total`.
fn combination_count(total: Size, chosen: Size) -> Int {
  var count = 1
  for at in 0..chosen { count = count * (total - at) / (at + 1) }
  count
}
