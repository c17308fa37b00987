import ./geometry { Direction, Fold, Point }
import ./stack { Grid, Stack }

test "a 4 by 4 sheet folds in half or by one row, and diagonally by two to four cells" {
  first_folds = sequences(4, 1).map(folds => folds[0])
  expect first_folds.filter(fold => fold.flap == :right).map(fold => fold.offset) == [0, 2]
  expect first_folds.filter(fold => fold.flap == :up_left).map(fold => fold.offset) == [0, 2, 4]
  expect first_folds.size == 20
}

test "an odd grid can't be folded straight down its middle" {
  first_folds = sequences(5, 1).map(folds => folds[0])
  expect first_folds.filter(fold => fold.flap == :down).map(fold => fold.offset) == [1, 3]
}

test "the layers add up to the whole sheet, and none overhangs the base" {
  grid = each(4, 5, 6)
  for folds in sequences(grid, 2) {
    stack = Stack.of(grid, folds)
    expect stack.layers.sum(layer => layer.piece.area()) == 8 * grid * grid
    for layer in stack.layers {
      expect layer.piece.corners().all(corner => stack.base().touches(corner))
    }
  }
}

// The model knows nothing of pieces, corners or areas. The diagonals of each cell cut it into four
// triangles, and a shape is a point inside each of its triangles. The unit is a quarter of a cell.
fn whole_sheet(grid: Grid) -> Set<Point> {
  var shape = Set<Point>()
  for x in 2 - 2 * grid..2 * grid by 4 {
    for y in 2 - 2 * grid..2 * grid by 4 {
      for (right, down) in [(1, 0), (0, 1), (-1, 0), (0, -1)] {
        shape.add(Point { x: x + right, y: y + down })
      }
    }
  }

  shape
}

// Returns each fold that NOTES.md allows, and the shape that it leaves.
fn allowed_folds(grid: Grid, shape: Set<Point>) -> List<(Fold, Set<Point>)> {
  var allowed = List<(Fold, Set<Point>)>()
  for flap in Direction.all {
    for offset in -2 * grid..=2 * grid {
      if (offset + if flap.is_diagonal() { 0 } else { grid }) % 2 != 0 { continue }
      crease = Fold { flap, offset: 2 * offset }
      if shape.all(point => crease.overshoot(point) < 0 or shape.has(crease.mirror(point)))
          and 8 * shape.count(point => crease.overshoot(point) > 0) >= shape.size {
        staying = shape.filter(point => crease.overshoot(point) < 0)
        allowed.push((Fold { flap, offset }, staying))
      }
    }
  }

  allowed
}

test "every shape that three folds or fewer can leave has just the folds that a model allows" {
  set_time_limit(120s)
  grid = each(4..=8)
  var shapes: List<(Piece, Set<Point>)> = [(Piece.square(grid), whole_sheet(grid))]
  var seen = Set<Piece>()
  for _ in 0..4 {
    for (outline, shape) in replace(edit shapes, []) {
      allowed = allowed_folds(grid, shape)
      expect easy_folds(grid, outline) == allowed.map(((fold, _)) => fold)
      for (fold, staying) in allowed {
        if seen.add(outline.staying_part(fold)) {
          shapes.push((outline.staying_part(fold), staying))
        }
      }
    }
  }
}

fn allowed_sequences(grid: Grid, shape: Set<Point>, count: Size) -> List<List<Fold>> {
  if count == 0 { return [[]] }
  allowed_folds(grid, shape).flat_map(((fold, staying)) => {
    allowed_sequences(grid, staying, count - 1).map(rest => [fold] + rest)
  })
}

test "the sequences are all those that the model allows" {
  set_time_limit(120s)
  (grid, count) = each((4, 1), (4, 2), (4, 3), (4, 4), (5, 3), (6, 2), (7, 2), (8, 2))
  expect sequences(grid, count) == allowed_sequences(grid, whole_sheet(grid), count)
}
