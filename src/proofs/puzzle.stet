// Why opening one fold keeps every hole, and adds none.
part of puzzle

spec fn last_fold(puzzle: Puzzle) -> Fold {
  require puzzle.stack.folds.size > 0

  puzzle.stack.folds[puzzle.stack.folds.size - 1]
}

spec fn earlier_folds(puzzle: Puzzle) -> [Fold] {
  require puzzle.stack.folds.size > 0

  puzzle.stack.folds[..puzzle.stack.folds.size - 1]
}

spec fn are_images(fold: Fold, punches: [Point], images: [Point]) -> Bool {
  images.size == punches.size
    and every i in 0..punches.size { spot(images[i]) == reflected(fold, spot(punches[i])) }
}

proof fn opening_is_exact(puzzle: Puzzle, images: [Point], holes: [Point]) {
  require puzzle.stack.folds.size > 0, are_images(last_fold(puzzle), puzzle.punches, images)
  require holes == (puzzle.punches + images).filter(
    hole => thickness(puzzle.stack.grid, earlier_folds(puzzle), spot(hole)) > 0
  )
  claim holes.all_distinct(hole => hole)
  claim every hole in holes {
    is_clear(puzzle.stack.grid, earlier_folds(puzzle), spot(hole))
  }

  claim every hole in holes { is_center(puzzle.stack.grid, spot(hole)) }
  claim holes.sum(hole => thickness(puzzle.stack.grid, earlier_folds(puzzle), spot(hole)))
    == punched_thickness(puzzle)
  claim every home: Spot {
    if is_on_sheet(puzzle.stack.grid, home) {
      is_pierced(puzzle, home)
        == any hole in holes { spot(hole) == landing(earlier_folds(puzzle), home) }
    }
  } by {
    same_paper_is_pierced(puzzle, images, holes, home)
  }

  grid = puzzle.stack.grid
  folds = earlier_folds(puzzle)
  fold = last_fold(puzzle)

  images_are_new(fold, puzzle.punches, images)
  prove folds + [fold] == puzzle.stack.folds
  layers_split(grid, folds, fold, puzzle.punches, images)
  prove holes.sum(hole => thickness(grid, folds, spot(hole)))
    == (puzzle.punches + images).sum(hole => thickness(grid, folds, spot(hole)))
}

// The punches are on one side of the crease and their images on the other, so none coincide.
proof fn images_are_new(fold: Fold, punches: [Point], images: [Point]) {
  require are_images(fold, punches, images), punches.all_distinct(punch => punch)
  require every punch in punches { beyond(fold, spot(punch)) < 0 }
  claim (punches + images).all_distinct(hole => hole)
}

proof fn layers_split(grid: Int, folds: [Fold], fold: Fold, punches: [Point], images: [Point]) {
  require are_images(fold, punches, images)
  require every punch in punches { beyond(fold, spot(punch)) < 0 }
  claim punches.sum(punch => thickness(grid, folds + [fold], spot(punch)))
    == punches.sum(punch => thickness(grid, folds, spot(punch)))
      + images.sum(image => thickness(grid, folds, spot(image)))

  if punches.size > 0 {
    layers_split(grid, folds, fold, punches[..punches.size - 1], images[..images.size - 1])
  }
}

proof fn same_paper_is_pierced(puzzle: Puzzle, images: [Point], holes: [Point], home: Spot) {
  require puzzle.stack.folds.size > 0, are_images(last_fold(puzzle), puzzle.punches, images)
  require every hole in holes { puzzle.punches.has(hole) or images.has(hole) }
  require every hole in puzzle.punches + images {
    if thickness(puzzle.stack.grid, earlier_folds(puzzle), spot(hole)) > 0 { holes.has(hole) }
  }

  require is_on_sheet(puzzle.stack.grid, home)
  claim is_pierced(puzzle, home)
    == any hole in holes { spot(hole) == landing(earlier_folds(puzzle), home) }

  fold = last_fold(puzzle)
  punches = puzzle.punches
  prove every punch in punches { beyond(fold, spot(punch)) < 0 }
  if punches.find_where(punch => spot(punch) == landing(puzzle.stack.folds, home)) is some(i) {
    clear_means_flat(puzzle.stack.grid, earlier_folds(puzzle), home)
  }
}

proof fn flap_shows_its_holes(puzzle: Puzzle, step: Size, opened: Puzzle) {
  require step < puzzle.stack.folds.size
  require opened.stack.grid == puzzle.stack.grid, opened.stack.folds == puzzle.stack.folds[..step]
  require every home: Spot { is_pierced(opened, home) == is_pierced(puzzle, home) }
  claim fold_matters(puzzle, step)
    == any hole in opened.punches { beyond(puzzle.stack.folds[step], spot(hole)) > 0 }

  if opened.punches.first_where(hole => beyond(puzzle.stack.folds[step], spot(hole)) > 0)
      is some(hole) {
    layers_come_from_sheet(opened.stack.grid, opened.stack.folds, spot(hole))
  }
}
