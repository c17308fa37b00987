// Lemmas about the wrong choices.
part of mistakes

proof fn same_mistakes_same_holes(puzzle: Puzzle, a: Choice, b: Choice) {
  require is_explained(puzzle, a), is_explained(puzzle, b), a.mistakes == b.mistakes
  claim a.holes == b.holes
}

proof fn first_ways_are_shortest(puzzle: Puzzle, wrong: [Choice]) {
  require are_all_wrong_choices(puzzle, wrong)
  claim every choice in wrong { has_fewest_mistakes(puzzle, choice) }
}

const forgot_first_fold = Mistake { step: 0, slip: :forgot }

// While `count` folds are left, the holes that show are those in the part that they didn't lift.
proof fn opening_shows_holes(puzzle: Puzzle, count: Size, at: Spot) {
  require no_flap_overhangs(puzzle), count <= puzzle.stack.folds.size
  decreases puzzle.stack.folds.size - count
  claim is_imagined(puzzle, [], count, at)
    == (is_on_base(puzzle.stack.grid, puzzle.stack.folds[..count], at) and is_pierced(puzzle, at))

  (grid, folds) = (puzzle.stack.grid, puzzle.stack.folds)
  earlier_folds_have_no_overhang(grid, folds, count)
  base_is_outline(grid, folds[..count], at)
  if count < folds.size {
    image = reflected(folds[count], at)
    opening_shows_holes(puzzle, count + 1, at)
    opening_shows_holes(puzzle, count + 1, image)
    if is_pierced(puzzle, at) {
      no_crease_is_punched(puzzle, at)
      flat_paper_is_a_layer(grid, folds, count, at)
    }

    if is_on_base(grid, folds[..count], at) and beyond(folds[count], at) > 0 {
      base_is_outline(grid, folds[..count + 1], at)
      base_is_outline(grid, folds[..count + 1], image)
      layers_stay_together(folds, count + 1, at, image)
    }
  }
}

proof fn forgetting_adds_nothing(puzzle: Puzzle, step: Size, count: Size, at: Spot) {
  require is_imagined(puzzle, [Mistake { step, slip: :forgot }], count, at)
  decreases puzzle.stack.folds.size - count
  claim is_imagined(puzzle, [], count, at)

  if count < puzzle.stack.folds.size {
    stayed = is_imagined(puzzle, [Mistake { step, slip: :forgot }], count + 1, at)
    source = if stayed { at } else { reflected(puzzle.stack.folds[count], at) }
    forgetting_adds_nothing(puzzle, step, count + 1, source)
  }
}

// It leaves out the holes in that fold's flap.
proof fn forgetting_first_fold_is_wrong(puzzle: Puzzle, choice: Choice) {
  require no_flap_overhangs(puzzle), fold_matters(puzzle, 0)
  require is_explained(puzzle, choice), choice.mistakes == [forgot_first_fold]
  claim not is_right(puzzle, choice.holes)

  prove every home: Spot {
    if is_pierced(puzzle, home) and beyond(puzzle.stack.folds[0], home) > 0 {
      not is_right(puzzle, choice.holes)
    }
  } by {
    point = Point { x: home.x, y: home.y }
    opening_shows_holes(puzzle, 1, home)
    if is_imagined(puzzle, choice.mistakes, 1, home) { forgetting_adds_nothing(puzzle, 0, 1, home) }
    prove not choice.holes.has(point) and is_pierced(puzzle, spot(point))
  }
}

pub proof fn same_puzzle_same_choices(a: Puzzle, b: Puzzle, choice: Choice) {
  require is_same(a, b)
  claim is_wrong_choice(a, choice) == is_wrong_choice(b, choice)

  prove is_possible(a, choice.mistakes) == is_possible(b, choice.mistakes)
}
