// Why the questions that were made are all that exist, once a supply runs out.
part of picking

spec fn is_memory_of(memory: Memory, avoided: [Recipe], questions: [Question]) -> Bool {
  every recipe: Recipe {
    remembers(memory, recipe)
      == (avoided.has(recipe) or any question in questions { recipe_of(question.puzzle) == recipe })
  }
}

spec fn are_stocked(request: Request, questions: [Question]) -> Bool {
  every question in questions {
    is_stocked(
      Kind {
        grid: request.grid,
        fold_count: question.puzzle.fold_count(),
        punch_count: request.punch_count,
      },
      question.puzzle,
    )
  }
}

// Whether these could be the numbered questions of all the papers.
spec fn is_full_set(request: Request, avoided: [Recipe], questions: [Question]) -> Bool {
  questions.size == request.paper_count * request.questions_per_paper
    and has_no_repeat(questions)
    and avoids(avoided, questions)
    and are_stocked(request, questions)
    and every at, question in questions {
      is_as_asked(request, at % request.questions_per_paper, question)
    }
}

// Whether each fair puzzle of the supply's kind is still to be dealt, is to be avoided, or
// has been used.
spec fn loses_nothing(supply: Supply, avoided: [Recipe], questions: [Question]) -> Bool {
  every puzzle: Puzzle {
    if is_stocked(supply.kind, puzzle) and is_fair(puzzle) {
      is_left(supply, puzzle) or is_avoided(avoided, puzzle) or is_used(questions, puzzle)
    }
  }
}

proof fn same_puzzles_fare_alike(memory: Memory, puzzle: Puzzle) {
  claim every other: Puzzle {
    if is_same(puzzle, other) and is_fair(other) {
      is_fair(puzzle)
        and is_repeat(puzzle, other)
        and has_seen(memory, recipe_of(puzzle)) == has_seen(memory, recipe_of(other))
    }
  } by {
    same_puzzle_is_as_fair(puzzle, other)
    same_is_a_repeat(puzzle, other)
  }
}

proof fn seen_means_used(memory: Memory, avoided: [Recipe], questions: [Question]) {
  require is_memory_of(memory, avoided, questions)
  claim every puzzle: Puzzle {
    if has_seen(memory, recipe_of(puzzle)) {
      is_avoided(avoided, puzzle) or is_used(questions, puzzle)
    }
  }
}

proof fn nothing_was_lost(
  before: Supply,
  after: Supply,
  memory: Memory,
  avoided: [Recipe],
  questions: [Question],
  question: Question,
) {
  require is_memory_of(memory, avoided, questions),
    loses_nothing(before, avoided, questions),
    after.kind == before.kind
  require every other: Puzzle {
    if is_left(before, other) and is_fair(other) and not has_seen(memory, recipe_of(other)) {
      is_left(after, other) or is_repeat(question.puzzle, other)
    }
  }

  claim loses_nothing(after, avoided, questions + [question])
}

proof fn shortage_is_real(
  request: Request,
  fold_count: FoldCount,
  avoided: [Recipe],
  questions: [Question],
  supply: Supply,
  memory: Memory,
) {
  require has_no_repeat(questions),
    avoids(avoided, questions),
    are_stocked(request, questions),
    is_memory_of(memory, avoided, questions)
  require supply.kind == request.kind(fold_count), loses_nothing(supply, avoided, questions)
  require every other: Puzzle {
    if is_left(supply, other) and is_fair(other) { has_seen(memory, recipe_of(other)) }
  }

  claim is_census(request.kind(fold_count), avoided, with_folds(questions, fold_count))

  seen_means_used(memory, avoided, questions)
}

proof fn more_were_asked(request: Request, fold_count: Int, questions: [Question]) {
  require questions.size < request.paper_count * request.questions_per_paper
  require every at, question in questions {
    is_as_asked(request, at % request.questions_per_paper, question)
  }

  require folds_asked(request, questions.size % request.questions_per_paper) == fold_count
  claim with_folds(questions, fold_count).size < questions_asked(request, fold_count)

  as_many_as_asked(request, fold_count, questions)
}

proof fn as_many_as_asked(request: Request, fold_count: Int, questions: [Question]) {
  require every at, question in questions {
    is_as_asked(request, at % request.questions_per_paper, question)
  }

  claim with_folds(questions, fold_count).size == range_list(0, questions.size)
    .count(at => folds_asked(request, at % request.questions_per_paper) == fold_count)

  if questions.size > 0 {
    as_many_as_asked(request, fold_count, questions[..questions.size - 1])
  }
}
