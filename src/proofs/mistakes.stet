// Lemmas about the wrong choices.
part of mistakes

proof fn copies_are_in_cells(paper: Stack, fold: Fold, holes: [Point]) {
  require has_no_overhang(paper.grid, paper.folds), follows_grid(paper.grid, fold)
  require every hole in holes { is_cell(paper.grid, spot(hole)) }
  claim every at: Spot {
    if has_hole(holes, reflected(fold, at)) and thickness(paper.grid, paper.folds, at) > 0 {
      is_cell(paper.grid, at)
    }
  } by {
    centers_reflect_to_centers(paper.grid, fold, reflected(fold, at))
  }
}

proof fn same_mistakes_same_holes(puzzle: Puzzle, a: Choice, b: Choice) {
  require is_explained(puzzle, a), is_explained(puzzle, b), a.mistakes == b.mistakes
  claim a.holes == b.holes

  prove every point: Point { a.holes.has(point) == b.holes.has(point) }
}

proof fn first_ways_are_shortest(puzzle: Puzzle, wrong: [Choice]) {
  require are_all_different(wrong), every choice in wrong { not is_right(puzzle, choice.holes) }
  require every other: Choice {
    if is_explained(puzzle, other) and not is_right(puzzle, other.holes) { is_among(other, wrong) }
  }

  claim every choice in wrong { has_fewest_mistakes(puzzle, choice) }
}
