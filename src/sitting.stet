// The papers for one sitting, none of which repeats a question from any of them.
import xxh { Xxh32 }
import ./guessing { keeps_guessing_limit }
import ./picking { pick_example, pick_numbered }
import ./puzzle { Recipe, is_of_kind, recipe_of }
import ./question { Question }
import ./repeats { avoids, has_no_repeat, is_avoided, is_repeat, is_used }
import ./request { Count, Request, is_as_asked }
import ./shortages { TooFewQuestions, is_true_shortage }

pub type Sitting {
  pub readonly request: Request,
  pub readonly seed: Int,
  // Matches a paper to its key. Papers show this and not the seed, which would give the key away.
  pub readonly code: Text,
  // The questions of the first paper, then those of the second, and so on.
  questions: List<Question>,
  // Every paper shows this one with its answer, before the numbered questions.
  pub readonly example: Question?,
}
  claim has_no_repeat(@questions)
  claim keeps_guessing_limit(@request.grid, @questions)
  claim @questions.size == @request.paper_count * @request.questions_per_paper
  claim every at, question in @questions {
    is_as_asked(@request, at % @request.questions_per_paper, question)
  }

  claim (@example is not none) == @request.has_example
  claim if @example is some(example) {
    is_of_kind(example.puzzle, @request.grid, 1, @request.punch_count)
  }

  // The example doesn't give away a numbered question on any paper.
  claim if @example is some(example) { not is_used(@questions, example.puzzle) }

pub fn Sitting.compose(request: Request, seed: Int, avoided: [Recipe] = []) -> Sitting {
  claim if succeeds {
    result.request == request
      and avoids(avoided, result.questions)
      and if result.example is some(example) { not is_avoided(avoided, example.puzzle) }
  }

  claim if fails TooFewQuestions(shortage) { is_true_shortage(request, avoided, shortage) }

  // The numbered questions are picked as if there were no example. That's why it can't change
  // them, or be blamed when they run out.
  questions = pick_numbered(Request { ..request, has_example: false }, seed, avoided)
  example = if request.has_example {
    some(pick_example(request, seed, avoided, questions))
  } else {
    none
  }

  Sitting { request, seed, code: code_for(request, questions, example), questions, example }
}

// Returns the numbered questions on a paper. Papers are numbered from 1.
pub fn Sitting.paper(self, number: Count) -> [Question] {
  require number <= @request.paper_count
  claim result.size == @request.questions_per_paper and has_no_repeat(result)
  claim every at, question in result { is_as_asked(@request, at, question) }

  @questions[(number - 1) * @request.questions_per_paper..number * @request.questions_per_paper]
}

// Returns what a later sitting needs to avoid this one's questions, and its example.
pub fn Sitting.recipes(self) -> List<Recipe> {
  claim result[..@questions.size] == @questions.map(question => recipe_of(question.puzzle))
  claim result[@questions.size..]
    == if @example is some(example) { [recipe_of(example.puzzle)] } else { [] }

  var recipes = @questions.map(question => question.puzzle.recipe())
  if @example is some(example) { recipes.push(example.puzzle.recipe()) }
  recipes
}

// Returns the label that's printed on a paper and on its key.
pub fn Sitting.paper_code(self, number: Count) -> Text { "{@code}-{number}" }

// Returns a checksum of what the candidates see, so it tells them nothing that their papers don't.
fn code_for(request: Request, questions: [Question], example: Question?) -> Text {
  var checksum = Xxh32.new()
  checksum.add("{request.grid} {request.questions_per_paper}")
  for question in questions { checksum.add(appearance(question)) }
  if example is some(shown) { checksum.add("example {appearance(shown)}") }
  (checksum.digest() >> 8).hex(6).upper_ascii()
}

fn appearance(question: Question) -> Text {
  "{question.puzzle.stack.folds}{question.puzzle.punches}{question.patterns()}"
}

// No question on one paper repeats a question on an earlier one.
pub proof fn papers_share_nothing(sitting: Sitting, earlier: Count, later: Count) {
  require earlier < later <= sitting.request.paper_count
  claim every a in sitting.paper(earlier) {
    every b in sitting.paper(later) { not is_repeat(a.puzzle, b.puzzle) }
  }
}

// With one seed and one history, the example makes no difference to any numbered question.
pub proof fn example_changes_no_question(request: Request, seed: Int, avoided: [Recipe]) {
  spec shown = Request { ..request, has_example: true }
  spec plain = Request { ..request, has_example: false }
  claim if Sitting.compose(shown, seed, avoided) returns a
      and Sitting.compose(plain, seed, avoided) returns b {
    a.questions == b.questions
  }
}

// The example is blamed just when the run works without it, and else it changes no refusal.
pub proof fn example_is_blamed_fairly(request: Request, seed: Int, avoided: [Recipe]) {
  spec plain = Request { ..request, has_example: false }
  claim if Sitting.compose(request, seed, avoided) fails TooFewQuestions(shortage)
      and Sitting.compose(plain, seed, avoided) returns _ {
    shortage.is_for_example
  }

  claim if Sitting.compose(request, seed, avoided) fails TooFewQuestions(shortage)
      and Sitting.compose(plain, seed, avoided) fails TooFewQuestions(without) {
    shortage == without and not shortage.is_for_example
  }
}
