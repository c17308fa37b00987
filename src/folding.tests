import ./stack { Stack }

test "a 4 by 4 sheet folds in half or by one row, and diagonally by two to four cells" {
  first_folds = sequences(4, 1).map(folds => folds[0])
  expect first_folds.filter(fold => fold.flap == :right).map(fold => fold.offset) == [0, 2]
  expect first_folds.filter(fold => fold.flap == :up_left).map(fold => fold.offset) == [0, 2, 4]
  expect first_folds.size == 20
}

test "an odd grid can't be folded straight down its middle" {
  first_folds = sequences(5, 1).map(folds => folds[0])
  expect first_folds.filter(fold => fold.flap == :down).map(fold => fold.offset) == [1, 3]
}

test "the layers add up to the whole sheet, and none overhangs the base" {
  grid = each(4, 5, 6)
  for folds in sequences(grid, 2) {
    stack = Stack.of(grid, folds)
    expect stack.layers.sum(layer => layer.piece.area()) == 8 * grid * grid
    for layer in stack.layers {
      expect layer.piece.corners().all(corner => stack.base().touches(corner))
    }
  }
}
