// A puzzle with its choices: the right one, and wrong ones that each come from a mistake or two.
import random { Rng }
import ./geometry { Point }
import ./mistakes { Choice, Mistake, are_all_different, has_fewest_mistakes, is_explained }
import ./patterns { Pattern, are_in_cells, pattern }
import ./puzzle {
  Puzzle, every_fold_matters, is_right, is_tidy, one_set_is_right, punched_thickness,
}
import ./tricks { Tally, choice_count }

pub type Question {
  pub readonly puzzle: Puzzle,
  pub readonly choices: List<Choice>,
  pub readonly answer: Size,  // The position of the right choice.
}
  claim is_tidy(@puzzle) and every_fold_matters(@puzzle)
  claim @choices.size == choice_count and @answer < choice_count
  // Exactly one choice is right, and each of the others shows the holes that its mistakes lead to.
  claim every at, choice in @choices { is_right(@puzzle, choice.holes) == (at == @answer) }
  claim every at, choice in @choices { choice.mistakes.is_empty() == (at == @answer) }
  claim every at, choice in @choices { at == @answer or is_explained(@puzzle, choice) }
  claim every choice in @choices { has_fewest_mistakes(@puzzle, choice) }
  claim every choice in @choices { are_in_cells(@puzzle.stack.grid, choice.holes) }
  // No two choices show the same holes.
  claim are_all_different(@choices)
  // There's a hole for each layer that was punched.
  claim @choices[@answer].holes.size == punched_thickness(@puzzle)

// Returns none if the puzzle wouldn't make a fair question. That doesn't depend on `earlier` or
// `rng`, which only pick among the wrong choices and put them in order.
pub fn Question.of(puzzle: Puzzle, earlier: Tally, edit rng: Rng) -> Question? {
  proved require is_tidy(puzzle)
  claim if result is some(question) { question.puzzle == puzzle }

  if not puzzle.needs_every_fold() { return none }
  right = puzzle.holes()
  proof one_set_is_right(puzzle, right)
  var choices = List<Choice>()
  for proposal in propose_wrong_choices(puzzle, right, earlier, edit rng) {
    invariant every choice in choices { is_explained(puzzle, choice) and choice.holes != right }
    invariant every choice in choices { are_in_cells(puzzle.stack.grid, choice.holes) }
    invariant every choice in choices { has_fewest_mistakes(puzzle, choice) }
    invariant are_all_different(choices) and choices.size < choice_count

    is_new = proposal.holes != right and choices.all(choice => choice.holes != proposal.holes)
    if is_new and choices.size < choice_count - 1 { choices.push(proposal) }
  }

  if choices.size < choice_count - 1 { return none }
  rng.shuffle(edit choices)
  answer = rng.below(choice_count)
  choices.insert(answer, Choice { holes: right, mistakes: [] })
  Question { puzzle, choices, answer }
}

// Returns the four wrong choices that best hide the right one, given where it ranked in the earlier
// questions. It returns nothing unless single mistakes alone could make a question.
fn propose_wrong_choices(
  puzzle: Puzzle,
  right: Set<Point>,
  earlier: Tally,
  edit rng: Rng,
) -> List<Choice> {
  proved require is_tidy(puzzle), are_in_cells(puzzle.stack.grid, right)
  claim every choice in result {
    is_explained(puzzle, choice) and has_fewest_mistakes(puzzle, choice)
  }

  claim every choice in result { are_in_cells(puzzle.stack.grid, choice.holes) }

  wrong = mistakes.wrong_choices(puzzle)
  var lookalikes = List<Size>(), forgetful = List<Size>()
  for at, choice in wrong {
    if choice.holes.size == right.size { lookalikes.push(at) }
    if choice.mistakes is [Mistake { slip: :forgot, .. }] { forgetful.push(at) }
  }

  if wrong.count(choice => choice.mistakes.size == 1) < choice_count - 1 { return [] }
  if not lookalikes.any(at => wrong[at].mistakes.size == 1) { return [] }

  right_pattern = pattern(puzzle.stack.grid, right)
  patterns = wrong.map(choice => pattern(puzzle.stack.grid, choice.holes))
  draws = List.filled_by(
    draws_per_choice * wrong.size,
    _ => draw(wrong.size, lookalikes, forgetful, edit rng),
  )
  best = draws.min_by(((a, b, c, d)) => {
    earlier.unevenness_after(
      [right_pattern, patterns[a], patterns[b], patterns[c], patterns[d]],
      answer: 0,
    )
  }) else panic("there are choices to draw")

  [wrong[best.0], wrong[best.1], wrong[best.2], wrong[best.3]]
}

// Trying every four of the wrong choices would be slow, and more draws than this gain little.
const draws_per_choice = 8

// Draws four different positions below `count`. One is a lookalike, which has as many holes as the
// right choice, so that counting holes isn't enough. Another forgets a fold, and so has fewer.
fn draw(
  count: Size,
  lookalikes: [Size],
  forgetful: [Size],
  edit rng: Rng,
) -> (Size, Size, Size, Size) {
  require count >= 4

  a = rng.choice(lookalikes) else panic("there's a lookalike")
  b = rng.choice(forgetful) else panic("a fold can always be forgotten")
  loop {
    (c, d) = (rng.below(count), rng.below(count))
    if c != a and c != b and d != a and d != b and c != d { return (a, b, c, d) }
  }
}

pub fn Question.patterns(self) -> List<Pattern> {
  @choices.map(choice => pattern(@puzzle.stack.grid, choice.holes))
}

// Says why the choice at this position is right or wrong.
pub fn Question.explanation(self, at: Size) -> Text {
  choice = @choices[at]
  if at != @answer {
    return choice.mistakes.map(mistake => mistake.explanation(@puzzle)).join(" ")
  }

  layers = @puzzle.layers_punched().with_noun("layer", "layers")
  "Right: {layers} punched in all, so {choice.holes.size.with_noun("hole", "holes")}."
}

// Returns the letter that labels the choice at this position.
pub fn letter(at: Int) -> Str { "ABCDE"[at..at + 1] }
