import ./puzzle { Puzzle }
import ./samples { puzzle_of }
import ./stack { Stack }

fn original() -> Puzzle {
  puzzle_of(6, [(:right, 0), (:up_left, 6)], [(-1, -3), (-5, 5)])
}

fn repeats_original(puzzle: Puzzle) -> Bool {
  Memory.of([original().recipe()]).would_repeat(puzzle.recipe())
}

expect not Memory.of([]).would_repeat(original().recipe())

test "a puzzle is a repeat if it's turned, mirrored or has its punches in another order" {
  expect repeats_original(puzzle_of(6, [(:down, 0), (:up_right, 6)], [(3, -1), (-5, -5)]))
  expect repeats_original(puzzle_of(6, [(:left, 0), (:down_right, 6)], [(1, 3), (5, -5)]))
  expect repeats_original(puzzle_of(6, [(:up, 0), (:down_left, 6)], [(-3, 1), (5, 5)]))
  expect repeats_original(puzzle_of(6, [(:left, 0), (:up_right, 6)], [(1, -3), (5, 5)]))
  expect repeats_original(puzzle_of(6, [(:right, 0), (:up_left, 6)], [(-5, 5), (-1, -3)]))
}

test "a puzzle is new if a punch or a fold differs" {
  expect not repeats_original(puzzle_of(6, [(:right, 0), (:up_left, 6)], [(-1, -3), (-3, 5)]))
  expect not repeats_original(puzzle_of(6, [(:right, 0), (:up_left, 6)], [(-1, -3)]))
  expect not repeats_original(puzzle_of(6, [(:right, 0), (:up_left, 8)], [(-1, -3), (-5, 5)]))
}

test "a puzzle is new on another grid, even with the same folds and punches" {
  expect not repeats_original(puzzle_of(8, [(:right, 0), (:up_left, 6)], [(-1, -3), (-5, 5)]))
}

test "moving a puzzle moves its holes the same way" {
  symmetry = symmetries[each(0..8)]
  stack = Stack.of(6, original().stack.folds.map(fold => symmetry.move_fold(fold)))
  punches = original().punches.map(punch => symmetry.move_point(punch))
  puzzle = Puzzle.of(stack, punches) else panic("the punches moved with the paper")
  expect puzzle.holes() == Set.of(original().holes().map(hole => symmetry.move_point(hole)))
}
