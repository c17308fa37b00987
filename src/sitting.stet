// The papers for one sitting, none of which repeats a question from any of them.
part proofs/sitting

import random { Rng }
import xxh { Xxh32 }
import ./guessing { keeps_guessing_limit }
import ./puzzle { Puzzle, Recipe, is_of_kind, is_same, recipe_of }
import ./question { Question, is_fair, same_puzzle_is_as_fair, with_folds }
import ./repeats {
  Memory, avoids, has_no_repeat, has_seen, is_avoided, is_repeat, is_used, remembers,
  same_is_a_repeat,
}
import ./request { Count, FoldCount, Request, folds_asked, is_as_asked }
import ./shortages { TooFewQuestions, is_census, is_true_shortage, questions_asked, too_few }
import ./supply { Kind, Supply, is_left, is_stocked }
import ./tricks { Tally, is_guessable }

pub type Sitting {
  pub readonly request: Request,
  pub readonly seed: Int,
  // Matches a paper to its key. Papers show this and not the seed, which would give the key away.
  pub readonly code: Text,
  // The questions of the first paper, then those of the second, and so on.
  questions: List<Question>,
  // Every paper shows this one with its answer, before the numbered questions.
  pub readonly example: Question?,
}
  claim has_no_repeat(@questions)
  claim keeps_guessing_limit(@request.grid, @questions)
  claim @questions.size == @request.paper_count * @request.questions_per_paper
  claim every at, question in @questions {
    is_as_asked(@request, at % @request.questions_per_paper, question)
  }

  claim (@example is not none) == @request.has_example
  claim if @example is some(example) {
    is_of_kind(example.puzzle, @request.grid, 1, @request.punch_count)
  }

  // The example doesn't give away a numbered question on any paper.
  claim if @example is some(example) { not is_used(@questions, example.puzzle) }

pub fn Sitting.compose(request: Request, seed: Int, avoided: [Recipe] = []) -> Sitting {
  claim if succeeds {
    result.request == request
      and avoids(avoided, result.questions)
      and if result.example is some(example) { not is_avoided(avoided, example.puzzle) }
  }

  claim if fails TooFewQuestions(shortage) { is_true_shortage(request, avoided, shortage) }

  questions = numbered_questions(Request { ..request, has_example: false }, seed, avoided)
  example = if request.has_example {
    some(pick_example(request, seed, avoided, questions))
  } else {
    none
  }

  Sitting { request, seed, code: code_for(request, questions, example), questions, example }
}

fn numbered_questions(request: Request, seed: Int, avoided: [Recipe]) -> List<Question> {
  claim if succeeds {
    is_full_set(request, avoided, result) and keeps_guessing_limit(request.grid, result)
  }

  claim if fails TooFewQuestions(shortage) {
    is_true_shortage(request, avoided, shortage) and not shortage.is_for_example
  }

  var rng = random.new(seed), memory = Memory.of(avoided), questions = List<Question>()
  var supplies = Map<FoldCount, Supply>(), tallies = Map<FoldCount, Tally>()
  while questions.size / request.questions_per_paper < request.paper_count {
    invariant questions.size <= request.paper_count * request.questions_per_paper
    invariant has_no_repeat(questions) and avoids(avoided, questions)

    // The memory has just the avoided puzzles and those that have been used here.
    invariant is_memory_of(memory, avoided, questions)
    invariant are_stocked(request, questions)
    invariant every at, question in questions {
      is_as_asked(request, at % request.questions_per_paper, question)
    }

    invariant every count, dealer in supplies {
      dealer.kind == request.kind(count) and loses_nothing(dealer, avoided, questions)
    }

    fold_count = request.folds_at(questions.size % request.questions_per_paper)
    edit supply = supplies.get_or_insert_by(fold_count, () => Supply.new(request.kind(fold_count)))
    edit tally = tallies.get_or_insert(fold_count, Tally.new())
    prove loses_nothing(supply, avoided, questions)
    spec stock = supply
    question = next_question(edit supply, memory, tally, edit rng) else {
      proof shortage_is_real(request, fold_count, avoided, questions, stock, memory)
      proof more_were_asked(request, fold_count, questions)
      fail too_few(request, fold_count, avoided, questions, is_for_example: false)
    }

    tally.record(question)
    proof nothing_was_lost(stock, supply, memory, avoided, questions, question)
    memory.add(question.puzzle.recipe())
    questions.push(question)
  }

  // The tallies keep each trick some way under its limit, but nothing proves that they must.
  if is_guessable(request.grid, questions) {
    panic("a guessing trick gets over 30% of these papers")
  }

  questions
}

// Picks a one-fold question that's neither numbered nor to be avoided.
fn pick_example(request: Request, seed: Int, avoided: [Recipe], numbered: [Question]) -> Question {
  proved require request.has_example, is_full_set(request, avoided, numbered)
  claim if succeeds {
    is_of_kind(result.puzzle, request.grid, 1, request.punch_count)
      and not is_used(numbered, result.puzzle)
      and not is_avoided(avoided, result.puzzle)
  }

  claim if fails TooFewQuestions(shortage) {
    is_true_shortage(request, avoided, shortage) and shortage.is_for_example
  }

  // With the numbered questions' random numbers, its answer could be a hint to one of theirs.
  var rng = random.stream(seed, 1), supply = Supply.new(request.kind(1))
  memory = Memory.of(avoided + numbered.map(question => question.puzzle.recipe()))
  prove is_memory_of(memory, avoided, numbered)
  spec stock = supply
  next_question(edit supply, memory, Tally.new(), edit rng) else {
    proof shortage_is_real(request, 1, avoided, numbered, stock, memory)
    proof as_many_as_asked(request, 1, numbered)
    fail too_few(request, 1, avoided, numbered, is_for_example: true)
  }
}

// Returns a checksum of what the candidates see, so it tells them nothing that their papers don't.
fn code_for(request: Request, questions: [Question], example: Question?) -> Text {
  var checksum = Xxh32.new()
  checksum.add("{request.grid} {request.questions_per_paper}")
  for question in questions { checksum.add(appearance(question)) }
  if example is some(shown) { checksum.add("example {appearance(shown)}") }
  (checksum.digest() >> 8).hex(6).upper_ascii()
}

fn appearance(question: Question) -> Text {
  "{question.puzzle.stack.folds}{question.puzzle.punches}{question.patterns()}"
}

fn next_question(
  edit supply: Supply,
  memory: Memory,
  earlier_ranks: Tally,
  edit rng: Rng,
) -> Question? {
  claim supply.kind == old supply.kind
  claim if result is some(question) { is_stocked(supply.kind, question.puzzle) }

  claim if result is some(question) { not has_seen(memory, recipe_of(question.puzzle)) }

  claim every other: Puzzle {
    if is_left(old supply, other) and is_fair(other) and not has_seen(memory, recipe_of(other)) {
      result is some(question) and (is_left(supply, other) or is_repeat(question.puzzle, other))
    }
  }

  loop {
    invariant every other: Puzzle {
      if is_left(old supply, other) and is_fair(other) and not has_seen(memory, recipe_of(other)) {
        is_left(supply, other)
      }
    }

    puzzle = try supply.deal(edit rng)
    proof same_puzzles_fare_alike(memory, puzzle)
    if memory.would_repeat(puzzle.recipe()) { continue }
    if Question.of(puzzle, earlier_ranks, edit rng) is some(question) { return question }
  }
}

// Returns the numbered questions on a paper. Papers are numbered from 1.
pub fn Sitting.paper(self, number: Count) -> [Question] {
  require number <= @request.paper_count
  claim result.size == @request.questions_per_paper and has_no_repeat(result)
  claim every at, question in result { is_as_asked(@request, at, question) }

  @questions[(number - 1) * @request.questions_per_paper..number * @request.questions_per_paper]
}

// Returns what a later sitting needs to avoid this one's questions, and its example.
pub fn Sitting.recipes(self) -> List<Recipe> {
  claim result[..@questions.size] == @questions.map(question => recipe_of(question.puzzle))
  claim result[@questions.size..]
    == if @example is some(example) { [recipe_of(example.puzzle)] } else { [] }

  var recipes = @questions.map(question => question.puzzle.recipe())
  if @example is some(example) { recipes.push(example.puzzle.recipe()) }
  recipes
}

// No question on one paper repeats a question on an earlier one.
pub proof fn papers_share_nothing(sitting: Sitting, earlier: Count, later: Count) {
  require earlier < later <= sitting.request.paper_count
  claim every a in sitting.paper(earlier) {
    every b in sitting.paper(later) { not is_repeat(a.puzzle, b.puzzle) }
  }
}

// With one seed and one history, the example makes no difference to any numbered question.
pub proof fn example_changes_no_question(request: Request, seed: Int, avoided: [Recipe]) {
  spec shown = Request { ..request, has_example: true }
  spec plain = Request { ..request, has_example: false }
  claim if Sitting.compose(shown, seed, avoided) returns a
      and Sitting.compose(plain, seed, avoided) returns b {
    a.questions == b.questions
  }
}

// The example is blamed just when the run works without it, and else it changes no refusal.
pub proof fn example_is_blamed_fairly(request: Request, seed: Int, avoided: [Recipe]) {
  spec plain = Request { ..request, has_example: false }
  claim if Sitting.compose(request, seed, avoided) fails TooFewQuestions(shortage)
      and Sitting.compose(plain, seed, avoided) returns _ {
    shortage.is_for_example
  }

  claim if Sitting.compose(request, seed, avoided) fails TooFewQuestions(shortage)
      and Sitting.compose(plain, seed, avoided) fails TooFewQuestions(without) {
    shortage == without and not shortage.is_for_example
  }
}

// Returns the label that's printed on a paper and on its key.
pub fn Sitting.paper_code(self, number: Count) -> Text { "{@code}-{number}" }
