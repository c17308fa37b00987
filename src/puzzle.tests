import ./geometry { Direction, Fold, Point }
import ./samples { puzzle_of, sketch }
import ./stack { Grid, Stack, cell_centers }

test "one punch through a sheet that's folded in quarters makes four holes" {
  puzzle = puzzle_of(4, [(:right, 0), (:up, 0)], [(-3, 1)])
  expect sketch(4, puzzle.holes()) == ".... o..o o..o ...."
  expect puzzle.layers_punched() == 4
}

test "a diagonal fold swaps rows and columns" {
  expect sketch(4, puzzle_of(4, [(:up_right, 0)], [(-3, 1)]).holes()) == "..o. .... o... ...."
}

test "a punch beside a flap isn't copied" {
  puzzle = puzzle_of(4, [(:right, 2)], [(-3, -3), (1, 3)])
  expect sketch(4, puzzle.holes()) == "o... .... .... ..oo"
}

test "a punch through only an overhanging flap makes one hole" {
  expect sketch(4, puzzle_of(4, [(:right, -2)], [(-5, 1)]).holes()) == ".... .... ..o. ...."
}

test "a punch is refused off the paper, on a crease, on an edge or on another punch" {
  stack = Stack.of(4, [Fold { flap: :up_right, offset: 0 }])
  good = Point { x: -3, y: 1 }
  bad = each(Point { x: 3, y: -3 }, Point { x: 1, y: 1 }, Point { x: -4, y: 1 }, good)
  expect Puzzle.of(stack, [good]) is not none
  expect Puzzle.of(stack, [good, bad]) is none
}

test "a punch is refused between the centers of cells, even where its own center is clear" {
  stack = Stack.of(4, [Fold { flap: :up_right, offset: 0 }])
  between = each(Point { x: 0, y: 1 }, Point { x: -3, y: 2 }, Point { x: -2, y: 2 })
  expect stack.layers_at(between) == 2
  expect Puzzle.of(stack, [between]) is none
}

// The model follows one point of the flat sheet forward, and knows nothing of layers or of
// `mirror`. It returns none if a crease runs through the point.
fn follow(folds: [Fold], start: Point) -> Point? {
  var at = start
  for fold in folds {
    step = fold.flap.step()
    beyond = at.x * step.x + at.y * step.y - fold.offset
    if beyond == 0 { return none }
    if beyond > 0 {
      back = 2 * beyond / (step.x * step.x + step.y * step.y)
      at = Point { x: at.x - back * step.x, y: at.y - back * step.y }
    }
  }

  at
}

type Line = Int where -1 <= it <= 4
type Moves = List<(Direction, Line)> where it.size <= 5

test "unfolding agrees with following each cell through the folds" (grid: Grid, moves: Moves) {
  folds = moves.map(((flap, line)) => Fold {
    flap,
    offset: if flap.is_diagonal() { 2 * line } else { 2 * line + grid % 2 },
  })

  stack = Stack.of(grid, folds)
  for site in stack.punch_sites() {
    puzzle = Puzzle.of(stack, [site]) else panic("a site can be punched")
    expected = cell_centers(grid).filter(cell => follow(folds, cell) == site)
    expect puzzle.holes() == Set.of(expected)
    expect puzzle.layers_punched() == expected.size
  }
}
