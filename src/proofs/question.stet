// Why the list of wrong choices tells whether a puzzle is fair.
part of question

spec fn is_single(choice: Choice) -> Bool { choice.mistakes.size == 1 }

spec fn lists_enough(puzzle: Puzzle, wrong: [Choice]) -> Bool {
  wrong.count(choice => is_single(choice)) >= choice_count - 1
    and any choice in wrong { is_single(choice) and is_lookalike(puzzle, choice) }
}

proof fn singles_are_listed(puzzle: Puzzle, wrong: [Choice]) {
  require are_all_wrong_choices(puzzle, wrong)
  claim lists_enough(puzzle, wrong) == any singles: List<Choice> { are_enough(puzzle, singles) }

  if lists_enough(puzzle, wrong) { listed_singles_are_enough(puzzle, wrong) }
  prove every singles: List<Choice> {
    if are_enough(puzzle, singles) { lists_enough(puzzle, wrong) }
  } by {
    enough_singles_are_listed(puzzle, wrong, singles)
  }
}

proof fn listed_singles_are_enough(puzzle: Puzzle, wrong: [Choice]) {
  require are_all_different(wrong), every choice in wrong { is_wrong_choice(puzzle, choice) }
  require lists_enough(puzzle, wrong)
  claim any singles: List<Choice> { are_enough(puzzle, singles) }

  singles = wrong.filter(choice => is_single(choice))
  prove are_all_different(singles)
  if singles.find_where(choice => is_lookalike(puzzle, choice)) is some(at) {
    b = if at == 1 { 0 } else { 1 }
    c = if at == 2 { 0 } else { 2 }
    d = if at == 3 { 0 } else { 3 }
    prove are_enough(puzzle, [singles[at], singles[b], singles[c], singles[d]])
  }
}

proof fn enough_singles_are_listed(puzzle: Puzzle, wrong: [Choice], singles: [Choice]) {
  require are_all_wrong_choices(puzzle, wrong), are_enough(puzzle, singles)
  claim lists_enough(puzzle, wrong)

  listed = wrong.filter(choice => is_single(choice))
  prove every single in singles {
    any choice in listed { choice.holes == single.holes }
  }

  positions =
    singles.map(single => listed.find_where(choice => choice.holes == single.holes) else 0)
  prove every i in 0..singles.size {
    every j in 0..i { positions[i] != positions[j] }
  } by {
    sets_equal_to_one_are_equal(listed[positions[i]].holes, singles[i].holes, singles[j].holes)
  }

  pigeonhole_in_range(positions, at => at, 0, listed.size)
}

proof fn sets_equal_to_one_are_equal(one: Set<Point>, a: Set<Point>, b: Set<Point>) {
  claim if one == a and one == b { a == b }
}

proof fn right_choice_differs(puzzle: Puzzle, wrong: [Choice], right: Choice, at: Size) {
  require are_all_different(wrong), every choice in wrong { not is_right(puzzle, choice.holes) }
  require is_right(puzzle, right.holes), at <= wrong.size
  claim are_all_different(wrong[..at] + [right] + wrong[at..])

  prove every choice in wrong { choice.holes != right.holes and right.holes != choice.holes }
}

pub proof fn same_puzzle_is_as_fair(a: Puzzle, b: Puzzle) {
  require is_same(a, b), is_fair(b)
  claim is_fair(a)

  prove every singles: List<Choice> {
    if are_enough(b, singles) { are_enough(a, singles) }
  } by {
    prove every choice in singles { is_wrong_choice(a, choice) } by {
      same_puzzle_same_choices(a, b, choice)
    }
  }
}
