// A folded stack with holes punched through it, and how it unfolds.
import ./geometry { Point }
import ./stack { Stack }

pub type Puzzle { pub readonly stack: Stack, pub readonly punches: List<Point> }

// Returns none if a punch misses the paper, lands on a crease or an edge, or repeats another.
pub fn Puzzle.of(stack: Stack, punches: [Point]) -> Puzzle? {
  if not punches.all(punch => stack.can_punch(punch)) { return none }
  if Set.of(punches).size != punches.size { return none }
  Puzzle { stack, punches }
}

pub fn Puzzle.fold_count(self) -> Size { @stack.folds.size }

pub fn Puzzle.layers_punched(self) -> Int { @punches.sum(punch => @stack.layers_at(punch)) }

// Opens the last fold. What's left is a puzzle with one fold less, whose punches are the holes that
// can be seen in it.
pub fn Puzzle.opened(self) -> Puzzle {
  require @fold_count() > 0

  last = @fold_count() - 1
  stack = @stack.rewound(last)
  images = @punches.map(punch => @stack.folds[last].mirror(punch))
  Puzzle { stack, punches: (@punches + images).filter(hole => stack.layers_at(hole) > 0) }
}

// Opens folds, from the last one back, until only `count` are left.
pub fn Puzzle.opened_to(self, count: Size) -> Puzzle {
  if @fold_count() <= count { self } else { @opened().opened_to(count) }
}

// Returns the holes in the sheet once it's flat again.
pub fn Puzzle.holes(self) -> Set<Point> { Set.of(@opened_to(0).punches) }
