// Which folds are fit for a question.
import ./geometry { Direction, Fold, Piece }
import ./physics { follows_grid }
import ./stack { Grid }

// Returns every fold along a grid line, or diagonally through the grid's corners.
fn grid_folds(grid: Grid) -> List<Fold> {
  claim every fold in result { follows_grid(grid, fold) }

  var folds = List<Fold>()
  for flap in Direction.all {
    rim = Piece.square(grid).limit(flap)
    for offset in 2 - rim..rim by 2 { folds.push(Fold { flap, offset }) }
  }

  folds
}

// Returns the folds that are easy to follow in a picture. Their flap lands wholly on the paper that
// stays, and is at least an eighth of the shape.
fn easy_folds(grid: Grid, outline: Piece) -> List<Fold> {
  claim every fold in result { follows_grid(grid, fold) }

  (corners, area) = (outline.corners(), outline.area())
  grid_folds(grid).filter(fold => {
    lifted = corners.filter(corner => fold.overshoot(corner) > 0)
    not lifted.is_empty()
      and lifted.all(corner => outline.touches(fold.mirror(corner)))
      and 8 * outline.staying_part(fold.reversed()).area() >= area
  })
}

pub spec fn is_sequence(grid: Int, count: Int, folds: [Fold]) -> Bool {
  folds.size == count and every fold in folds { follows_grid(grid, fold) }
}

// Returns every way to fold the sheet `count` times.
pub fn sequences(grid: Grid, count: Size) -> List<List<Fold>> {
  claim every folds in result { is_sequence(grid, count, folds) }

  sequences_from(grid, Piece.square(grid), count)
}

fn sequences_from(grid: Grid, outline: Piece, count: Size) -> List<List<Fold>> {
  claim every folds in result { is_sequence(grid, count, folds) }

  if count == 0 { return [[]] }
  easy_folds(grid, outline).flat_map(fold => {
    sequences_from(grid, outline.staying_part(fold), count - 1).map(rest => [fold] + rest)
  })
}
