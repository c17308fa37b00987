// Picks a run's questions from the supplies, so that none repeats another or is to be avoided.
part proofs/picking

import random { Rng }
import ./guessing { keeps_guessing_limit }
import ./puzzle { Puzzle, Recipe, is_of_kind, is_same, recipe_of }
import ./question { Question, is_fair, same_puzzle_is_as_fair, with_folds }
import ./repeats {
  Memory, avoids, has_no_repeat, has_seen, is_avoided, is_repeat, is_used, remembers,
  same_is_a_repeat,
}
import ./request { FoldCount, Request, folds_asked, is_as_asked }
import ./shortages { TooFewQuestions, is_census, is_true_shortage, questions_asked, too_few }
import ./supply { Kind, Supply, is_left, is_stocked }
import ./tricks { Tally, is_guessable }

// Picks the numbered questions of the first paper, then those of the second, and so on.
pub fn pick_numbered(request: Request, seed: Int, avoided: [Recipe]) -> List<Question> {
  claim if succeeds {
    is_full_set(request, avoided, result) and keeps_guessing_limit(request.grid, result)
  }

  claim if fails TooFewQuestions(shortage) {
    is_true_shortage(request, avoided, shortage) and not shortage.is_for_example
  }

  var rng = random.new(seed), memory = Memory.of(avoided), questions = List<Question>()
  var supplies = Map<FoldCount, Supply>(), tallies = Map<FoldCount, Tally>()
  while questions.size / request.questions_per_paper < request.paper_count {
    invariant questions.size <= request.paper_count * request.questions_per_paper
    invariant has_no_repeat(questions) and avoids(avoided, questions)

    // The memory has just the avoided puzzles and those that have been used here.
    invariant is_memory_of(memory, avoided, questions)
    invariant are_stocked(request, questions)
    invariant every at, question in questions {
      is_as_asked(request, at % request.questions_per_paper, question)
    }

    invariant every count, dealer in supplies {
      dealer.kind == request.kind(count) and loses_nothing(dealer, avoided, questions)
    }

    fold_count = request.folds_at(questions.size % request.questions_per_paper)
    edit supply = supplies.get_or_insert_by(fold_count, () => Supply.new(request.kind(fold_count)))
    edit tally = tallies.get_or_insert(fold_count, Tally.new())
    prove loses_nothing(supply, avoided, questions)
    spec stock = supply
    question = next_question(edit supply, memory, tally, edit rng) else {
      proof shortage_is_real(request, fold_count, avoided, questions, stock, memory)
      proof more_were_asked(request, fold_count, questions)
      fail too_few(request, fold_count, avoided, questions, is_for_example: false)
    }

    tally.record(question)
    proof nothing_was_lost(stock, supply, memory, avoided, questions, question)
    memory.add(question.puzzle.recipe())
    questions.push(question)
  }

  // The tallies keep each trick some way under its limit, but nothing proves that they must.
  if is_guessable(request.grid, questions) {
    panic("a guessing trick gets over 30% of these papers")
  }

  questions
}

// Picks a one-fold question that's neither numbered nor to be avoided.
pub fn pick_example(
  request: Request,
  seed: Int,
  avoided: [Recipe],
  numbered: [Question],
) -> Question {
  proved require request.has_example, is_full_set(request, avoided, numbered)
  claim if succeeds {
    is_of_kind(result.puzzle, request.grid, 1, request.punch_count)
      and not is_used(numbered, result.puzzle)
      and not is_avoided(avoided, result.puzzle)
  }

  claim if fails TooFewQuestions(shortage) {
    is_true_shortage(request, avoided, shortage) and shortage.is_for_example
  }

  // With the numbered questions' random numbers, its answer could be a hint to one of theirs.
  var rng = random.stream(seed, 1), supply = Supply.new(request.kind(1))
  memory = Memory.of(avoided + numbered.map(question => question.puzzle.recipe()))
  prove is_memory_of(memory, avoided, numbered)
  spec stock = supply
  next_question(edit supply, memory, Tally.new(), edit rng) else {
    proof shortage_is_real(request, 1, avoided, numbered, stock, memory)
    proof as_many_as_asked(request, 1, numbered)
    fail too_few(request, 1, avoided, numbered, is_for_example: true)
  }
}

fn next_question(
  edit supply: Supply,
  memory: Memory,
  earlier_ranks: Tally,
  edit rng: Rng,
) -> Question? {
  claim supply.kind == old supply.kind
  claim if result is some(question) { is_stocked(supply.kind, question.puzzle) }

  claim if result is some(question) { not has_seen(memory, recipe_of(question.puzzle)) }

  claim every other: Puzzle {
    if is_left(old supply, other) and is_fair(other) and not has_seen(memory, recipe_of(other)) {
      result is some(question) and (is_left(supply, other) or is_repeat(question.puzzle, other))
    }
  }

  loop {
    invariant every other: Puzzle {
      if is_left(old supply, other) and is_fair(other) and not has_seen(memory, recipe_of(other)) {
        is_left(supply, other)
      }
    }

    puzzle = try supply.deal(edit rng)
    proof same_puzzles_fare_alike(memory, puzzle)
    if memory.would_repeat(puzzle.recipe()) { continue }
    if Question.of(puzzle, earlier_ranks, edit rng) is some(question) { return question }
  }
}
