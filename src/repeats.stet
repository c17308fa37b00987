// Recognizes a puzzle that has been used before, even if it's rotated or mirrored.
import ./geometry { Direction, Fold, Point }
import ./physics { Spot, beyond, spot }
import ./puzzle { Puzzle, Recipe, is_same, recipe_of }
import ./question { Question }
import ./stack { Grid }

// A way to put the square back on itself: mirror it left to right or don't, and then turn it
// clockwise.
pub data Symmetry { is_mirrored: Bool, quarter_turns: Int where 0 <= it < 4 }

const symmetries: List<Symmetry> =
  List.filled_by(8, at => Symmetry { is_mirrored: at >= 4, quarter_turns: at % 4 })

spec fn turned_clockwise(at: Spot, quarter_turns: Int) -> Spot {
  if quarter_turns <= 0 { return at }
  turned_clockwise(Spot { x: -at.y, y: at.x }, quarter_turns - 1)
}

pub spec fn moved(symmetry: Symmetry, at: Spot) -> Spot {
  turned_clockwise(
    if symmetry.is_mirrored { Spot { x: -at.x, y: at.y } } else { at },
    symmetry.quarter_turns,
  )
}

// Whether the symmetry takes `later`'s folds and punches to `earlier`'s, on the same grid. Punches
// have no order.
pub spec fn is_copy(earlier: Recipe, later: Recipe, symmetry: Symmetry) -> Bool {
  earlier.grid == later.grid
    and earlier.folds == later.folds.map(fold => symmetry.move_fold(fold))
    and earlier.punches.size == later.punches.size
    and every punch in later.punches {
      any other in earlier.punches { spot(other) == moved(symmetry, spot(punch)) }
    }
}

pub spec fn is_alike(earlier: Recipe, later: Recipe) -> Bool {
  any symmetry: Symmetry { is_copy(earlier, later, symmetry) }
}

pub spec fn is_repeat(earlier: Puzzle, later: Puzzle) -> Bool {
  is_alike(recipe_of(earlier), recipe_of(later))
}

pub spec fn has_no_repeat(questions: [Question]) -> Bool {
  every j, later in questions {
    every i in 0..j { not is_repeat(questions[i].puzzle, later.puzzle) }
  }
}

pub spec fn is_used(questions: [Question], puzzle: Puzzle) -> Bool {
  any question in questions { is_repeat(question.puzzle, puzzle) }
}

pub spec fn is_avoided(avoided: [Recipe], puzzle: Puzzle) -> Bool {
  any recipe in avoided { is_alike(recipe, recipe_of(puzzle)) }
}

pub spec fn avoids(avoided: [Recipe], questions: [Question]) -> Bool {
  every question in questions { not is_avoided(avoided, question.puzzle) }
}

pub proof fn same_is_a_repeat(a: Puzzle, b: Puzzle) {
  require is_same(a, b)
  claim is_repeat(a, b)
  claim recipe_of(a) == recipe_of(b)

  prove is_copy(recipe_of(a), recipe_of(b), Symmetry { is_mirrored: false, quarter_turns: 0 })
}

pub fn Symmetry.move_point(self, point: Point) -> Point {
  claim spot(result) == moved(self, spot(point))

  (x, y) = (if @is_mirrored { -point.x } else { point.x }, point.y)
  match @quarter_turns {
    0 => Point { x, y }
    1 => Point { x: -y, y: x }
    2 => Point { x: -x, y: -y }
    else => Point { x: y, y: -x }
  }
}

pub fn Symmetry.move_fold(self, fold: Fold) -> Fold {
  // The crease and the flap move with the paper.
  claim every at: Spot { beyond(result, moved(self, at)) == beyond(fold, at) }

  flap = if @is_mirrored { Direction.left.turned(-Int(fold.flap)) } else { fold.flap }
  Fold { flap: flap.turned(2 * @quarter_turns), offset: fold.offset }
}

// The puzzles that have been used, as the punches that went with each grid and sequence of folds.
pub type Memory { punches_by_folds: Map<(Grid, List<Fold>), List<List<Point>>> }

pub spec fn remembers(memory: Memory, recipe: Recipe) -> Bool {
  memory.punches_by_folds.get((recipe.grid, recipe.folds)) is some(used)
    and used.has(recipe.punches)
}

pub spec fn has_seen(memory: Memory, recipe: Recipe) -> Bool {
  any earlier: Recipe { remembers(memory, earlier) and is_alike(earlier, recipe) }
}

pub fn Memory.of(recipes: [Recipe]) -> Memory {
  claim every recipe: Recipe { remembers(result, recipe) == recipes.has(recipe) }

  var memory = Memory { punches_by_folds: Map() }
  for recipe in recipes { memory.add(recipe) }
  memory
}

pub fn Memory.add(edit self, recipe: Recipe) {
  claim every other: Recipe {
    remembers(self, other) == (remembers(old self, other) or other == recipe)
  }

  @punches_by_folds.get_or_insert((recipe.grid, recipe.folds), []).push(recipe.punches)
}

pub fn Memory.would_repeat(self, recipe: Recipe) -> Bool {
  claim result == has_seen(self, recipe)

  symmetries.any(symmetry => @has_copy(recipe, symmetry))
}

fn Memory.has_copy(self, recipe: Recipe, symmetry: Symmetry) -> Bool {
  claim result == any earlier: Recipe {
    remembers(self, earlier) and is_copy(earlier, recipe, symmetry)
  }

  folds = recipe.folds.map(fold => symmetry.move_fold(fold))
  spec moved_folds = folds
  used = @punches_by_folds.get((recipe.grid, folds)) else return false
  punches = recipe.punches.map(punch => symmetry.move_point(punch))
  found =
    used.first_where(other => other.size == punches.size and punches.all(punch => other.has(punch)))
  prove if found is some(other) {
    earlier = Recipe { grid: recipe.grid, folds: moved_folds, punches: other }
    remembers(self, earlier) and is_copy(earlier, recipe, symmetry)
  }

  found is not none
}

// Counts the recipes, with each one's rotations and mirror images as one.
pub fn count_different(recipes: [Recipe]) -> Size {
  claim result <= recipes.size

  var memory = Memory.of([]), count: Size = 0
  for recipe in recipes {
    if memory.would_repeat(recipe) { continue }
    memory.add(recipe)
    count += 1
  }

  count
}
