// A puzzle with its choices: the right one, and wrong ones that each come from a mistake or two.
import random { Rng }
import ./geometry { Point }
import ./mistakes { Choice, Mistake }
import ./physics { spot }
import ./puzzle { Puzzle, is_pierced, punched_thickness }
import ./tricks { Pattern, choice_count, pattern }

// Whether these are just the holes that a real sheet would have.
pub spec fn is_right(puzzle: Puzzle, holes: Set<Point>) -> Bool {
  every point: Point { holes.has(point) == is_pierced(puzzle, spot(point)) }
}

proof fn others_are_wrong(puzzle: Puzzle, right: Set<Point>, other: Set<Point>) {
  require is_right(puzzle, right), other != right
  claim not is_right(puzzle, other)
}

pub spec fn are_all_different(choices: [Choice]) -> Bool {
  every i, a in choices {
    every j, b in choices { i == j or a.holes != b.holes }
  }
}

pub type Question {
  pub readonly puzzle: Puzzle,
  pub readonly choices: List<Choice>,
  pub readonly answer: Size,  // The position of the right choice.
}
  claim @choices.size == choice_count and @answer < choice_count
  // Exactly one choice is right, and each of the others has a mistake to explain it.
  claim every at, choice in @choices { is_right(@puzzle, choice.holes) == (at == @answer) }
  claim every at, choice in @choices { choice.mistakes.is_empty() == (at == @answer) }
  // No two choices show the same holes.
  claim are_all_different(@choices)
  // There's a hole for each layer that was punched.
  claim @choices[@answer].holes.size == punched_thickness(@puzzle)

// Returns none if the puzzle wouldn't make a fair question. That doesn't depend on `rng`, which
// only picks among the wrong choices and puts them in order.
pub fn Question.of(puzzle: Puzzle, edit rng: Rng) -> Question? {
  claim if result is some(question) { question.puzzle == puzzle }

  if not needs_every_fold(puzzle) { return none }
  right = puzzle.holes()
  var choices = List<Choice>()
  for proposal in propose_wrong_choices(puzzle, right, edit rng) {
    invariant every choice in choices { not choice.mistakes.is_empty() and choice.holes != right }
    invariant are_all_different(choices) and choices.size < choice_count

    is_new = proposal.holes != right and choices.all(choice => choice.holes != proposal.holes)
    if is_new and choices.size < choice_count - 1 { choices.push(proposal) }
  }

  if choices.size < choice_count - 1 { return none }
  rng.shuffle(edit choices)
  prove every choice in choices { not is_right(puzzle, choice.holes) } by {
    others_are_wrong(puzzle, right, choice.holes)
  }

  answer = rng.below(choice_count)
  choices.insert(answer, Choice { holes: right, mistakes: [] })
  Question { puzzle, choices, answer }
}

// A fold whose flap no punch goes through is only decoration, and can be forgotten without harm.
fn needs_every_fold(puzzle: Puzzle) -> Bool {
  var folded = puzzle
  while folded.fold_count() > 0 {
    opened = folded.opened()
    if opened.punches.size == folded.punches.size { return false }
    folded = opened
  }

  true
}

// Returns the wrong choices in order of preference. The first has as many holes as the right one,
// so that counting holes isn't enough to find it, and the second forgets a fold. It returns nothing
// unless single mistakes alone could make such a question.
fn propose_wrong_choices(puzzle: Puzzle, right: Set<Point>, edit rng: Rng) -> List<Choice> {
  claim every choice in result { not choice.mistakes.is_empty() }

  var wrong = mistakes.wrong_choices(puzzle)
  singles = wrong.filter(choice => choice.mistakes.size == 1)
  if singles.size < choice_count - 1 { return [] }
  if not singles.any(choice => choice.holes.size == right.size) { return [] }

  rng.shuffle(edit wrong)
  lookalike = wrong.first_where(choice => choice.holes.size == right.size) else return []
  forgetful =
    wrong.first_where(choice => choice.mistakes is [Mistake { slip: :forgot, .. }]) else return []
  [lookalike, forgetful] + wrong
}

pub fn Question.patterns(self) -> List<Pattern> {
  @choices.map(choice => pattern(@puzzle.stack.grid, choice.holes))
}

// Says why the choice at this position is right or wrong.
pub fn Question.explanation(self, at: Size) -> Text {
  choice = @choices[at]
  if at != @answer {
    return choice.mistakes.map(mistake => mistake.explanation(@puzzle)).join(" ")
  }

  layers = @puzzle.layers_punched().with_noun("layer", "layers")
  "Right: {layers} punched in all, so {choice.holes.size.with_noun("hole", "holes")}."
}

// Returns the letter that labels the choice at this position.
pub fn letter(at: Int) -> Str { "ABCDE"[at..at + 1] }
