// Which folds are fit for a question.
import ./geometry { Direction, Fold, Piece }
import ./stack { Grid, Stack }

// Returns every fold along a grid line, or diagonally through the grid's corners.
fn grid_folds(grid: Grid) -> List<Fold> {
  var folds = List<Fold>()
  for flap in Direction.all {
    rim = Piece.square(grid).limit(flap)
    for offset in 2 - rim..rim by 2 { folds.push(Fold { flap, offset }) }
  }

  folds
}

// A fold is easy to follow in a picture if its flap is at least an eighth of the shape, and lands
// wholly on the paper that stays.
fn is_easy_to_follow(outline: Piece, fold: Fold) -> Bool {
  flap = outline.landed_flap(fold)
  8 * flap.area() >= outline.area() and flap.corners().all(corner => outline.touches(corner))
}

// Returns every way to fold the sheet `count` times that leaves room for the punches.
pub fn sequences(grid: Grid, count: Int, punch_count: Int) -> List<List<Fold>> {
  var found = List<List<Fold>>()
  add_sequences(Stack.flat(grid), count, punch_count, edit found)
  found
}

fn add_sequences(stack: Stack, count: Int, punch_count: Int, edit found: List<List<Fold>>) {
  if stack.punch_sites().size < punch_count { return }
  if stack.folds.size == count {
    found.push(stack.folds)
    return
  }

  for fold in grid_folds(stack.grid) {
    if is_easy_to_follow(stack.base(), fold) {
      add_sequences((copy stack).folded(fold), count, punch_count, edit found)
    }
  }
}
