// Why the whole of a hole misses every crease and edge, and not only its center.
//
// A Spot has whole coordinates, so the places between them are reached by magnifying the sheet and
// its folds.
import ./geometry { Fold, Point }
import ./physics {
  Spot, beyond, clear_means_flat, follows_grid, is_center, is_clear, is_creased, is_on_rim,
  is_on_sheet, landing, reflected, spot, thickness,
}
import ./puzzle { Puzzle }

spec fn is_magnified(fold: Fold, zoom: Int, large: Fold) -> Bool {
  large.flap == fold.flap and large.offset == zoom * fold.offset
}

spec fn are_magnified(folds: [Fold], zoom: Int, large: [Fold]) -> Bool {
  large.size == folds.size and every i in 0..folds.size { is_magnified(folds[i], zoom, large[i]) }
}

// Whether a place on the magnified sheet is inside the cell that has this center on the plain one.
spec fn is_in_cell(center: Spot, zoom: Int, at: Spot) -> Bool {
  -zoom < at.x - zoom * center.x < zoom and -zoom < at.y - zoom * center.y < zoom
}

// At any magnification, no paper that lands in a punch's cell is on a crease or on the sheet's rim.
pub proof fn whole_cell_is_clear(
  puzzle: Puzzle,
  punch: Point,
  zoom: Int,
  large: [Fold],
  home: Spot,
) {
  require puzzle.punches.has(punch), zoom >= 1, are_magnified(puzzle.stack.folds, zoom, large)
  require is_on_sheet(zoom * puzzle.stack.grid, home)
  require is_in_cell(spot(punch), zoom, landing(large, home))
  claim not is_creased(large, home) and not is_on_rim(zoom * puzzle.stack.grid, home)

  grid = puzzle.stack.grid
  cell_is_like_center(grid, puzzle.stack.folds, spot(punch), zoom, large, landing(large, home))
  clear_means_flat(zoom * grid, large, home)
}

proof fn cell_is_like_center(
  grid: Int,
  folds: [Fold],
  center: Spot,
  zoom: Int,
  large: [Fold],
  at: Spot,
) {
  require every fold in folds { follows_grid(grid, fold) }
  require is_center(grid, center), is_clear(grid, folds, center)
  require zoom >= 1, are_magnified(folds, zoom, large), is_in_cell(center, zoom, at)
  claim is_clear(zoom * grid, large, at)
  claim thickness(zoom * grid, large, at) == thickness(grid, folds, center)

  if folds.size > 0 {
    last = folds.size - 1
    crease_misses_cell(grid, folds[last], center, zoom, large[last], at)
    if beyond(folds[last], center) <= 0 {
      cell_is_like_center(grid, folds[..last], center, zoom, large[..last], at)
      cell_is_like_center(
        grid,
        folds[..last],
        reflected(folds[last], center),
        zoom,
        large[..last],
        reflected(large[last], at),
      )
    }
  }
}

// A crease that follows the grid goes through the center of a cell, or else stays out of the cell.
proof fn crease_misses_cell(grid: Int, fold: Fold, center: Spot, zoom: Int, large: Fold, at: Spot) {
  require follows_grid(grid, fold), is_center(grid, center)
  require zoom >= 1, is_magnified(fold, zoom, large), is_in_cell(center, zoom, at)
  claim if beyond(fold, center) > 0 { beyond(large, at) > 0 }
  claim if beyond(fold, center) < 0 { beyond(large, at) < 0 }
  claim is_in_cell(reflected(fold, center), zoom, reflected(large, at))
}
