// A folded stack with holes punched through it, and how it unfolds.
part proofs/puzzle

import ./geometry { Fold, Point }
import ./physics {
  Spot, beyond, clear_means_flat, has_no_overhang, is_cell, is_center, is_clear, is_creased,
  is_lifted, is_on_rim, is_on_sheet, is_site, landing, layers_come_from_sheet, reflected, spot,
  thickness,
}
import ./stack { Grid, Stack }

pub type Puzzle { pub readonly stack: Stack, pub readonly punches: List<Point> }
  claim @punches.all_distinct(punch => punch)
  claim every punch in @punches { is_site(@stack.grid, @stack.folds, spot(punch)) }

// All that has to be kept of a puzzle to recognize it again.
pub data Recipe { grid: Grid, folds: List<Fold>, punches: List<Point> }

pub spec fn recipe_of(puzzle: Puzzle) -> Recipe {
  Recipe { grid: puzzle.stack.grid, folds: puzzle.stack.folds, punches: puzzle.punches }
}

// Whether a punch goes through the paper that started at `home` on the flat sheet.
pub spec fn is_pierced(puzzle: Puzzle, home: Spot) -> Bool {
  is_on_sheet(puzzle.stack.grid, home)
    and any punch in puzzle.punches { spot(punch) == landing(puzzle.stack.folds, home) }
}

// Whether these are just the holes that a real sheet would have.
pub spec fn is_right(puzzle: Puzzle, holes: Set<Point>) -> Bool {
  every point: Point { holes.has(point) == is_pierced(puzzle, spot(point)) }
}

pub proof fn one_set_is_right(puzzle: Puzzle, right: Set<Point>) {
  require is_right(puzzle, right)
  claim every other: Set<Point> { is_right(puzzle, other) == (other == right) }
}

pub spec fn punched_thickness(puzzle: Puzzle) -> Int {
  puzzle.punches.sum(punch => thickness(puzzle.stack.grid, puzzle.stack.folds, spot(punch)))
}

pub spec fn is_of_kind(puzzle: Puzzle, grid: Int, fold_count: Int, punch_count: Int) -> Bool {
  puzzle.stack.grid == grid
    and puzzle.stack.folds.size == fold_count
    and puzzle.punches.size == punch_count
}

pub spec fn is_same(a: Puzzle, b: Puzzle) -> Bool {
  a.stack.grid == b.stack.grid and a.stack.folds == b.stack.folds and a.punches == b.punches
}

// Whether no flap overhangs, so that the folded paper stays within the place of the flat sheet.
pub spec fn no_flap_overhangs(puzzle: Puzzle) -> Bool {
  has_no_overhang(puzzle.stack.grid, puzzle.stack.folds)
}

// Whether a punch goes through the flap of the fold at this position.
pub spec fn fold_matters(puzzle: Puzzle, step: Int) -> Bool {
  any home: Spot {
    is_pierced(puzzle, home) and is_lifted(puzzle.stack.folds, step, home)
  }
}

pub spec fn every_fold_matters(puzzle: Puzzle) -> Bool {
  every step in 0..puzzle.stack.folds.size { fold_matters(puzzle, step) }
}

// No punch goes through paper that any fold has bent, or through the rim of the sheet.
pub proof fn no_crease_is_punched(puzzle: Puzzle, home: Spot) {
  require is_pierced(puzzle, home)
  claim not is_creased(puzzle.stack.folds, home) and not is_on_rim(puzzle.stack.grid, home)

  clear_means_flat(puzzle.stack.grid, puzzle.stack.folds, home)
}

// Returns none if a punch misses the paper or the center of a cell, lands on a crease or an edge,
// or repeats another.
pub fn Puzzle.of(stack: Stack, punches: [Point]) -> Puzzle? {
  claim if result is some(puzzle) { puzzle.stack == stack and puzzle.punches == punches }

  if not punches.all(punch => stack.can_punch(punch)) { return none }
  if Set.of(punches).size != punches.size { return none }
  Puzzle { stack, punches }
}

pub fn Puzzle.fold_count(self) -> Size { @stack.folds.size }

pub fn Puzzle.recipe(self) -> Recipe {
  claim result == recipe_of(self)

  Recipe { grid: @stack.grid, folds: @stack.folds, punches: @punches }
}

pub fn Puzzle.layers_punched(self) -> Int {
  claim result == punched_thickness(self)

  @punches.sum(punch => @stack.layers_at(punch))
}

// Opens the last fold. What's left is a puzzle with one fold less, whose punches are the holes that
// can be seen in it.
pub fn Puzzle.opened(self) -> Puzzle {
  require @fold_count() > 0
  claim result.stack.grid == @stack.grid and result.stack.folds == @stack.folds[..@fold_count() - 1]
  claim every home: Spot { is_pierced(result, home) == is_pierced(self, home) }
  claim punched_thickness(result) == punched_thickness(self)

  last = @fold_count() - 1
  stack = @stack.rewound(last)
  images = @punches.map(punch => @stack.folds[last].mirror(punch))
  spec mirrored = images
  holes = (@punches + images).filter(hole => stack.layers_at(hole) > 0)
  proof opening_is_exact(self, mirrored, holes)
  Puzzle { stack, punches: holes }
}

// Opens folds, from the last one back, until only `count` are left.
pub fn Puzzle.opened_to(self, count: Size) -> Puzzle {
  claim result.stack.grid == @stack.grid and result.fold_count() == min(count, @fold_count())
  claim every home: Spot { is_pierced(result, home) == is_pierced(self, home) }
  claim punched_thickness(result) == punched_thickness(self)

  if @fold_count() <= count { self } else { @opened().opened_to(count) }
}

// A fold whose flap no punch goes through is only decoration, and can be forgotten without harm.
pub fn Puzzle.needs_every_fold(self) -> Bool {
  claim result == every_fold_matters(self)

  var folded = self
  for step, fold in reverse @stack.folds {
    // The folds that have been opened all matter.
    invariant every later in step..@stack.folds.size { fold_matters(self, later) }

    // Opening them changed no hole.
    invariant every home: Spot { is_pierced(folded, home) == is_pierced(self, home) }

    opened = folded.opened()
    proof flap_shows_its_holes(self, step, opened)
    if not opened.punches.any(hole => fold.overshoot(hole) > 0) { return false }
    folded = opened
  }

  true
}

// Returns the holes in the sheet once it's flat again.
pub fn Puzzle.holes(self) -> Set<Point> {
  claim is_right(self, result)
  claim result.size == punched_thickness(self)
  claim every hole in result { is_cell(@stack.grid, spot(hole)) }

  Set.of(@opened_to(0).punches)
}
