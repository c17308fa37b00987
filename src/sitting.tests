import ./geometry { Fold }
import ./puzzle { Puzzle }
import ./repeats { count_different }
import ./samples { one_fold_request }

const usual = Request {
  paper_count: 1,
  questions_per_paper: 12,
  grid: 6,
  fold_count: none,
  punch_count: 2,
}

fn fold_counts(questions_per_paper: Count) -> List<Int> {
  sitting = Sitting.compose(Request { ..usual, grid: 4, paper_count: 2, questions_per_paper }, 1)
  sitting.paper(2).map(question => question.puzzle.fold_count())
}

test "each paper rises from one fold to three" {
  expect fold_counts(1) == [1]
  expect fold_counts(2) == [1, 2]
  expect fold_counts(4) == [1, 1, 2, 3]
  expect fold_counts(5) == [1, 1, 2, 2, 3]
  expect fold_counts(6) == [1, 1, 2, 2, 3, 3]
}

test "a seed gives the same papers again, and another gives different ones" {
  request = Request { ..usual, fold_count: 2 }
  expect Sitting.compose(request, 7) == Sitting.compose(request, 7)
  expect Sitting.compose(request, 7).questions != Sitting.compose(request, 8).questions
}

test "every grid has questions with the folds and punches that were asked for" {
  (grid, fold_count, punch_count) = (each(4..=8), each(1, 2), each(1..=3))
  request = Request { paper_count: 1, questions_per_paper: 3, grid, fold_count, punch_count }
  for question in Sitting.compose(request, 1).paper(1) {
    expect question.puzzle.stack.grid == grid
    expect question.puzzle.fold_count() == fold_count
    expect question.puzzle.punches.size == punch_count
  }
}

// Describes a puzzle after some quarter turns, without the code's symmetries.
fn turned(puzzle: Puzzle, quarter_turns: Int) -> (List<Fold>, List<(Int, Int)>) {
  var punches = puzzle.punches.map(punch => (punch.x, punch.y))
  for _ in 0..quarter_turns { punches = punches.map(((x, y)) => (-y, x)) }
  folds = puzzle.stack.folds.map(fold => Fold { ..fold, flap: fold.flap.turned(2 * quarter_turns) })
  (folds, punches.sorted())
}

test "no question is a rotation of another, even when the papers use up all that there are" {
  request = Request { ..usual, paper_count: 5, questions_per_paper: 7, grid: 4, fold_count: 1 }
  seed = each(1, 2, 3)
  var seen = Set<(List<Fold>, List<(Int, Int)>)>()
  sitting = Sitting.compose(request, seed)
  for number in 1..=5 {
    for question in sitting.paper(number) {
      for quarter_turns in 0..4 { expect not seen.has(turned(question.puzzle, quarter_turns)) }
      seen.add(turned(question.puzzle, 0))
    }
  }

  expect seen.size == 35
  too_many = Request {
    ..request,
    paper_count: each(6, Int.max_value()),
    questions_per_paper: each(7, Int.max_value()),
  }

  expect Sitting.compose(too_many, seed) fails TooFewQuestions {
    fold_count: 1,
    available: 35,
    left: 35,
    is_for_example: false,
  }
}

test "a sitting can use all the questions that another left, and none of that one's" {
  first = Sitting.compose(one_fold_request(20), 1)
  second = Sitting.compose(one_fold_request(15), each(1, 2), first.recipes())
  seen = Set.of(first.questions.map(question => turned(question.puzzle, 0)))
  for question in second.questions {
    for quarter_turns in 0..4 { expect not seen.has(turned(question.puzzle, quarter_turns)) }
  }

  expect count_different(first.recipes() + second.recipes()) == 35
  expect Sitting.compose(one_fold_request(16), 2, first.recipes()) fails TooFewQuestions {
    fold_count: 1,
    available: 35,
    left: 15,
    is_for_example: false,
  }
}

test "a question that's avoided twice, in any orientation, is only counted once" {
  avoided = Sitting.compose(one_fold_request(35), 1).recipes()
    + Sitting.compose(one_fold_request(30), 2).recipes()
  expect Sitting.compose(one_fold_request(1), 3, avoided) fails TooFewQuestions {
    fold_count: 1,
    available: 35,
    left: 0,
    is_for_example: false,
  }
}

test "avoiding questions of another kind changes nothing" {
  other = each(
    Request { ..one_fold_request(400), grid: 6 },
    Request { ..one_fold_request(30), punch_count: 3 },
    Request { ..one_fold_request(100), fold_count: 2 },
  )
  avoided = Sitting.compose(other, 1).recipes()
  expect Sitting.compose(one_fold_request(35), 1, avoided)
    == Sitting.compose(one_fold_request(35), 1)
  expect Sitting.compose(one_fold_request(36), 1, avoided) fails TooFewQuestions {
    fold_count: 1,
    available: 35,
    left: 35,
    is_for_example: false,
  }
}

test "papers only have the same code if they have the same questions" {
  var questions_by_code = Map<Text, List<Question>>()
  seed = each(9, 13)
  for grid in 5..=8 {
    for punch_count in 1..=3 {
      for (paper_count, questions_per_paper) in [(1, 1), (1, 2), (2, 1), (1, 12), (2, 6), (3, 4)] {
        request = Request { paper_count, questions_per_paper, grid, fold_count: 1, punch_count }
        sitting = Sitting.compose(request, seed)
        for number in 1..=paper_count {
          (code, questions) = (sitting.paper_code(number), sitting.paper(number))
          is_the_only_paper = questions_by_code.get_or_insert(code, questions) == questions
          expect is_the_only_paper
        }
      }
    }
  }
}

fn with_example(request: Request) -> Request { Request { ..request, has_example: true } }

fn example_of(sitting: Sitting) -> Question { sitting.example else panic("it has an example") }

test "an example has one fold and the run's grid and punches, and changes only the code" {
  (grid, fold_count, punch_count) = (each(4..=8), each(none, 1, 2), each(1..=3))
  request = Request { paper_count: 2, questions_per_paper: 2, grid, fold_count, punch_count }
  (plain, shown) = (Sitting.compose(request, 1), Sitting.compose(with_example(request), 1))
  recipe = example_of(shown).puzzle.recipe()
  expect (recipe.grid, recipe.folds.size, recipe.punches.size) == (grid, 1, punch_count)
  expect plain.example is none and shown.questions == plain.questions
  expect shown.code != plain.code
}

test "a seed gives the same example again, and another gives a different one" {
  request = with_example(one_fold_request(1))
  expect Sitting.compose(request, 7).example == Sitting.compose(request, 7).example
  expect Sitting.compose(request, 7).example != Sitting.compose(request, 8).example
}

test "the example is the one question that no paper has, and that isn't to be avoided" {
  seed = each(1, 2, 0, Int.min_value(), Int.max_value())
  avoided = Sitting.compose(one_fold_request(14), 1).recipes()
  sitting =
    Sitting.compose(with_example(Request { ..one_fold_request(5), paper_count: 4 }), seed, avoided)
  expect sitting.recipes().last() == example_of(sitting).puzzle.recipe()
  expect count_different(avoided + sitting.recipes()) == 35
}

test "a sitting is refused if no question is left for its example" {
  expect Sitting.compose(with_example(one_fold_request(35)), 1) fails TooFewQuestions {
    fold_count: 1,
    available: 35,
    left: 35,
    is_for_example: true,
  }

  avoided = Sitting.compose(with_example(one_fold_request(34)), 1).recipes()
  two_folds = with_example(Request { ..one_fold_request(1), fold_count: 2 })
  expect Sitting.compose(two_folds, 2, avoided) fails TooFewQuestions {
    fold_count: 1,
    available: 35,
    left: 0,
    is_for_example: true,
  }
}

test "the example's letter is no hint to the first question's" {
  request = with_example(one_fold_request(1))
  sittings = List.filled_by(500, seed => Sitting.compose(request, seed))
  matches = sittings.count(sitting => example_of(sitting).answer == sitting.questions[0].answer)

  // Chance gives 100, with a standard deviation of 9.
  expect 70 <= matches <= 130
}
