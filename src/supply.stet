// Deals puzzles in a random order until there are none left. Nothing is tried twice, so running out
// means that every puzzle has been dealt, and not that a search was unlucky.
import random { Rng }
import ./folding
import ./geometry { Fold, Point }
import ./puzzle { Puzzle }
import ./stack { Grid, Stack }

// One way to fold the sheet, with the ways to punch it that haven't been dealt. Those are only
// listed once the sequence is picked, since most never are.
type Sequence { folds: List<Fold>, punchings: List<List<Point>>? = none }

pub type Supply { grid: Grid, punch_count: Size, sequences: List<Sequence> }

pub fn Supply.new(grid: Grid, fold_count: Size, punch_count: Size) -> Supply {
  sequences = folding.sequences(grid, fold_count, punch_count).map(folds => Sequence { folds })
  Supply { grid, punch_count, sequences }
}

// Picks the folds first, so that those with more room for punches aren't favored.
pub fn Supply.deal(edit self, edit rng: Rng) -> Puzzle? {
  if @sequences.is_empty() { return none }
  at = rng.below(@sequences.size)
  stack = Stack.of(@grid, @sequences[at].folds)
  var punchings =
    @sequences[at].punchings.take() else combinations(stack.punch_sites(), @punch_count)
  punches = punchings.swap_remove(rng.below(punchings.size))
  if punchings.is_empty() {
    _ = @sequences.swap_remove(at)
  } else {
    @sequences[at].punchings = punchings
  }

  puzzle = Puzzle.of(stack, punches) else panic("different punch sites can be punched together")
  puzzle
}

// Returns every way to choose `count` of the sites.
fn combinations(sites: [Point], count: Size) -> List<List<Point>> {
  if count == 0 { return [[]] }
  var found = List<List<Point>>()
  for at, site in sites {
    for earlier in take combinations(sites[..at], count - 1) { found.push(earlier + [site]) }
  }

  found
}
