// Short ways for tests to write requests, puzzles, mistakes and patterns of holes.
import ./geometry { Direction, Fold, Point }
import ./mistakes { Mistake }
import ./puzzle { Puzzle }
import ./request { Count, Request }
import ./stack { Grid, Stack, cell_centers }

pub fn puzzle_of(grid: Grid, folds: [(Direction, Int)], punches: [(Int, Int)]) -> Puzzle {
  stack = Stack.of(grid, folds.map(((flap, offset)) => Fold { flap, offset }))
  Puzzle.of(stack, punches.map(((x, y)) => Point { x, y }))
    else panic("a sample's punches are good")
}

// The right half is folded over, and then the top left corner is folded in.
pub fn two_folds() -> Puzzle { puzzle_of(4, [(:right, 0), (:up_left, 4)], [(-1, -1)]) }

pub fn forgot(step: Size) -> Mistake { Mistake { step, slip: :forgot } }

pub fn mirrored(step: Size, flap: Direction, offset: Int) -> Mistake {
  Mistake { step, slip: :mirrored_in(Fold { flap, offset }) }
}

// Writes a word for each row of the sheet, from the top down, with an o for each hole.
pub fn sketch(grid: Grid, holes: Set<Point>) -> Text {
  expect Set.of(cell_centers(grid)).has_all(holes)
  var text = ""
  for at, center in cell_centers(grid) {
    if at > 0 and at % grid == 0 { text.add(" ") }
    text.add(if holes.has(center) { "o" } else { "." })
  }

  text
}

// Asks for one paper, of a kind that has 35 questions.
pub fn one_fold_request(questions_per_paper: Count) -> Request {
  Request { paper_count: 1, questions_per_paper, grid: 4, fold_count: 1, punch_count: 2 }
}
