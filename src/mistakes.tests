import ./puzzle { Puzzle }
import ./samples { forgot, mirrored, puzzle_of, sketch, two_folds }

fn outcome(puzzle: Puzzle, mistakes: [Mistake]) -> Text? {
  sketch(puzzle.stack.grid, (try Unfolder.new(puzzle).choice(mistakes)).holes)
}

test "each fold can be forgotten, or mirrored in any middle line but its own crease" {
  expect Unfolder.new(two_folds()).candidates() == [
    forgot(0),
    mirrored(0, :down_right, 0),
    mirrored(0, :down, 0),
    mirrored(0, :down_left, 0),
    forgot(1),
    mirrored(1, :right, -2),
    mirrored(1, :down_right, -2),
    mirrored(1, :down, 0),
    mirrored(1, :down_left, 2),
  ]
}

test "a forgotten fold isn't mirrored, but the others are" {
  expect sketch(4, two_folds().holes()) == "o..o .oo. .... ...."
  expect outcome(two_folds(), [forgot(0)]) == "o... .o.. .... ...."
  expect outcome(two_folds(), [forgot(1)]) == ".... .oo. .... ...."
}

test "a fold that's mirrored the wrong way puts its copies in the wrong place" {
  expect outcome(two_folds(), [mirrored(0, :down, 0)]) == "o... .o.. .o.. o..."
  expect outcome(two_folds(), [mirrored(1, :right, -2)]) == ".... oooo .... ...."
  expect outcome(two_folds(), [mirrored(1, :down, 0)]) == ".... .oo. .oo. ...."
}

test "only the holes that went through the flap are copied" {
  puzzle = puzzle_of(4, [(:right, 2)], [(-3, -3), (1, -1)])
  expect outcome(puzzle, [mirrored(0, :right, 0)]) == "o... .oo. .... ...."
}

test "a second mistake is made with the holes that the first one left" {
  expect outcome(two_folds(), [forgot(1), forgot(0)]) == ".... .o.. .... ...."
  expect outcome(two_folds(), [forgot(1), mirrored(0, :down, 0)]) == ".... .o.. .o.. ...."
  expect outcome(two_folds(), [mirrored(1, :down, 0), forgot(0)]) == ".... .o.. .o.. ...."
  expect outcome(two_folds(), [mirrored(1, :right, -2), mirrored(0, :down, 0)])
    == ".... oo.. oo.. ...."
  expect outcome(two_folds(), [mirrored(1, :down, 0), mirrored(0, :down, 0)]) is none
}

fn mistakes_behind(puzzle: Puzzle, holes: Str) -> List<List<Mistake>> {
  wrong_choices(puzzle)
    .filter(choice => sketch(puzzle.stack.grid, choice.holes) == holes)
    .map(choice => choice.mistakes)
}

test "two mistakes are offered in the order of unfolding, unless one gives the same holes" {
  expect mistakes_behind(two_folds(), ".... .o.. .... ....") == [[forgot(1), forgot(0)]]

  // Once the second fold is forgotten, no hole goes through the first one's flap.
  puzzle = puzzle_of(4, [(:right, 2), (:right, 0)], [(-1, -3)])
  expect outcome(puzzle, [forgot(1), forgot(0)]) == ".o.. .... .... ...."
  expect mistakes_behind(puzzle, ".o.. .... .... ....") == [[forgot(1)]]
}

test "nobody puts a hole off the paper, between cells or on another hole" {
  low_punch = puzzle_of(4, [(:right, 0), (:up, 0)], [(-1, 3)])
  expect outcome(low_punch, [mirrored(1, :down_right, -2)]) is none
  narrow_paper = puzzle_of(4, [(:right, 2), (:up, 0)], [(-1, 1)])
  expect outcome(narrow_paper, [mirrored(1, :down_right, -1)]) is none
  expect outcome(two_folds(), [mirrored(0, :down_left, 0)]) is none
}
