// How real paper behaves, in terms of single points. Claims hold the code to these definitions,
// which are never built into the program.
import ./geometry { Direction, Fold, Point }

// A Point with no limit on its coordinates.
pub spec data Spot { x: Int, y: Int }

pub spec fn spot(point: Point) -> Spot { Spot { x: point.x, y: point.y } }

pub spec fn along(at: Spot, direction: Direction) -> Int {
  at.x * direction.step().x + at.y * direction.step().y
}

// The result is positive on the flap, and zero on the crease.
pub spec fn beyond(fold: Fold, at: Spot) -> Int { along(at, fold.flap) - fold.offset }

// Goes straight back to the crease, and as far again.
pub spec fn reflected(fold: Fold, at: Spot) -> Spot {
  step = fold.flap.step()
  steps = if step.x == 0 or step.y == 0 { 2 * beyond(fold, at) } else { beyond(fold, at) }
  Spot { x: at.x - steps * step.x, y: at.y - steps * step.y }
}

// Whether a place is on the flat sheet, counting its rim.
pub spec fn is_on_sheet(grid: Int, at: Spot) -> Bool {
  -grid <= at.x <= grid and -grid <= at.y <= grid
}

pub spec fn is_on_rim(grid: Int, at: Spot) -> Bool {
  is_on_sheet(grid, at) and (at.x.abs() == grid or at.y.abs() == grid)
}

// Whether a crease runs along a line of the grid, or diagonally through the corners of its cells.
pub spec fn follows_grid(grid: Int, fold: Fold) -> Bool {
  beyond(fold, Spot { x: grid, y: grid }) % 2 == 0
}

// Whether a place is the center of a cell. The cells go on past the rim of the sheet.
pub spec fn is_center(grid: Int, at: Spot) -> Bool {
  (at.x + grid) % 2 != 0 and (at.y + grid) % 2 != 0
}

pub spec fn is_cell(grid: Int, at: Spot) -> Bool { is_center(grid, at) and is_on_sheet(grid, at) }

// Where the folds carry the paper that started at `home`.
pub spec fn landing(folds: [Fold], home: Spot) -> Spot {
  last = folds.last() else return home
  at = landing(folds[..folds.size - 1], home)
  if beyond(last, at) > 0 { reflected(last, at) } else { at }
}

// Whether any fold bends the paper that started at `home`.
pub spec fn is_creased(folds: [Fold], home: Spot) -> Bool {
  last = folds.last() else return false
  earlier = folds[..folds.size - 1]
  is_creased(earlier, home) or beyond(last, landing(earlier, home)) == 0
}

// Whether the paper that started at `home` is on the flap of the fold at this position.
pub spec fn is_lifted(folds: [Fold], step: Int, home: Spot) -> Bool {
  0 <= step < folds.size and beyond(folds[step], landing(folds[..step], home)) > 0
}

// How many layers of paper lie at a place after the folds.
pub spec fn thickness(grid: Int, folds: [Fold], at: Spot) -> Int {
  claim result >= 0

  last = folds.last() else return Int(is_on_sheet(grid, at) and not is_on_rim(grid, at))
  earlier = folds[..folds.size - 1]
  if beyond(last, at) >= 0 { return 0 }
  thickness(grid, earlier, at) + thickness(grid, earlier, reflected(last, at))
}

// Whether no layer has a crease or an edge at a place after the folds.
pub spec fn is_clear(grid: Int, folds: [Fold], at: Spot) -> Bool {
  last = folds.last() else return not is_on_rim(grid, at)
  earlier = folds[..folds.size - 1]
  if beyond(last, at) > 0 { return true }
  if beyond(last, at) == 0 {
    return is_clear(grid, earlier, at) and thickness(grid, earlier, at) == 0
  }

  is_clear(grid, earlier, at) and is_clear(grid, earlier, reflected(last, at))
}

// Whether a place may be punched after the folds.
pub spec fn is_site(grid: Int, folds: [Fold], at: Spot) -> Bool {
  is_center(grid, at) and thickness(grid, folds, at) > 0 and is_clear(grid, folds, at)
}

// Whether a place is on the part of the sheet that no fold has lifted, counting its edge.
pub spec fn is_on_base(grid: Int, folds: [Fold], at: Spot) -> Bool {
  is_on_sheet(grid, at) and every fold in folds { beyond(fold, at) <= 0 }
}

// Whether each flap lands wholly on the paper that has never been lifted.
pub spec fn has_no_overhang(grid: Int, folds: [Fold]) -> Bool {
  last = folds.last() else return true
  earlier = folds[..folds.size - 1]
  has_no_overhang(grid, earlier) and every at: Spot {
    if is_on_base(grid, earlier, at) and beyond(last, at) > 0 {
      is_on_base(grid, earlier, reflected(last, at))
    }
  }
}

// Whether the base goes just this far in a direction.
pub spec fn is_extent(grid: Int, folds: [Fold], direction: Direction, extent: Int) -> Bool {
  (any at: Spot {
    is_on_base(grid, folds, at) and along(at, direction) == extent
  })
    and every at: Spot {
      if is_on_base(grid, folds, at) { along(at, direction) <= extent }
    }
}

pub spec data Extents { left: Int, right: Int, up: Int, down: Int }

pub spec fn are_extents(grid: Int, folds: [Fold], box: Extents) -> Bool {
  is_extent(grid, folds, :left, box.left)
    and is_extent(grid, folds, :right, box.right)
    and is_extent(grid, folds, :up, box.up)
    and is_extent(grid, folds, :down, box.down)
}

// Whether a line goes through the middle of the smallest upright box that holds the base.
pub spec fn is_middle_line(grid: Int, folds: [Fold], line: Fold) -> Bool {
  any box: Extents {
    are_extents(grid, folds, box)
      and 2 * line.offset
        == along(Spot { x: box.right - box.left, y: box.down - box.up }, line.flap)
  }
}

// Without an overhang, the base is the outline of the folded sheet: all the paper lands on it, and
// there's paper all over it.
pub proof fn base_is_outline(grid: Int, folds: [Fold], home: Spot) {
  require has_no_overhang(grid, folds)
  claim if is_on_sheet(grid, home) { is_on_base(grid, folds, landing(folds, home)) }
  claim if is_on_base(grid, folds, home) { landing(folds, home) == home }

  if folds.size > 0 { base_is_outline(grid, folds[..folds.size - 1], home) }
}

pub proof fn layers_lie_on_base(grid: Int, folds: [Fold], at: Spot) {
  about has_no_overhang(grid, folds), thickness(grid, folds, at)

  require has_no_overhang(grid, folds), thickness(grid, folds, at) > 0

  claim is_on_base(grid, folds, at)
}

pub proof fn earlier_folds_have_no_overhang(grid: Int, folds: [Fold], count: Int) {
  require has_no_overhang(grid, folds), 0 <= count <= folds.size
  claim has_no_overhang(grid, folds[..count])
}

pub proof fn reflection_swaps_sides(fold: Fold, at: Spot) {
  about reflected(fold, at)
  claim beyond(fold, reflected(fold, at)) == -beyond(fold, at)
  claim reflected(fold, reflected(fold, at)) == at
}

// Only flat paper, away from the rim, can end up at a clear place.
pub proof fn clear_means_flat(grid: Int, folds: [Fold], home: Spot) {
  require is_on_sheet(grid, home), is_clear(grid, folds, landing(folds, home))
  claim not is_on_rim(grid, home) and not is_creased(folds, home)
  claim thickness(grid, folds, landing(folds, home)) > 0

  if folds.size > 0 { clear_means_flat(grid, folds[..folds.size - 1], home) }
}

pub proof fn centers_reflect_to_centers(grid: Int, fold: Fold, at: Spot) {
  about follows_grid(grid, fold), reflected(fold, at)

  require follows_grid(grid, fold), is_center(grid, at)

  claim is_center(grid, reflected(fold, at))
}

// Wherever there's a layer, some paper of the flat sheet has landed.
pub proof fn layers_come_from_sheet(grid: Int, folds: [Fold], at: Spot) {
  require thickness(grid, folds, at) > 0
  claim any home: Spot { is_on_sheet(grid, home) and landing(folds, home) == at }

  if folds.last() is some(last) {
    earlier = folds[..folds.size - 1]
    source = if thickness(grid, earlier, at) > 0 { at } else { reflected(last, at) }
    layers_come_from_sheet(grid, earlier, source)
  }
}

// Paper that's neither creased nor on the rim is a layer wherever it lands, after any of the folds.
pub proof fn flat_paper_is_a_layer(grid: Int, folds: [Fold], count: Int, home: Spot) {
  require is_on_sheet(grid, home), not is_on_rim(grid, home), not is_creased(folds, home)
  require 0 <= count <= folds.size
  claim thickness(grid, folds[..count], landing(folds[..count], home)) > 0

  if folds.size > 0 {
    flat_paper_is_a_layer(grid, folds[..folds.size - 1], min(count, folds.size - 1), home)
  }
}

// Paper that one fold has brought together is never parted by a later one.
pub proof fn layers_stay_together(folds: [Fold], count: Int, a: Spot, b: Spot) {
  require 0 <= count <= folds.size, landing(folds[..count], a) == landing(folds[..count], b)
  claim landing(folds, a) == landing(folds, b)

  if count < folds.size { layers_stay_together(folds[..folds.size - 1], count, a, b) }
}
