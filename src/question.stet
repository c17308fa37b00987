// A puzzle with its choices: the right one, and wrong ones that each come from a mistake or two.
part proofs/question

import random { Rng }
import ./geometry { Point }
import ./mistakes {
  Choice, Mistake, are_all_different, are_all_wrong_choices, forgetting_loses_holes,
  has_fewest_mistakes, is_explained, is_wrong_choice, only_forgets, same_puzzle_same_choices,
}
import ./patterns { Pattern, are_in_cells, encodes, pattern }
import ./puzzle {
  Puzzle, every_fold_matters, is_right, is_same, no_flap_overhangs, punched_thickness,
}
import ./tricks { Tally }

pub const choice_count = 5

// Whether a choice has as many holes as the right one.
spec fn is_lookalike(puzzle: Puzzle, choice: Choice) -> Bool {
  choice.holes.size == punched_thickness(puzzle)
}

// Whether these are four different wrong choices that come from one mistake each, and the first is
// a lookalike.
spec fn are_enough(puzzle: Puzzle, singles: [Choice]) -> Bool {
  singles.size == choice_count - 1
    and are_all_different(singles)
    and is_lookalike(puzzle, singles[0])
    and every choice in singles {
      is_wrong_choice(puzzle, choice) and choice.mistakes.size == 1
    }
}

// Whether a puzzle is fit to be a question.
pub spec fn is_fair(puzzle: Puzzle) -> Bool {
  opaque

  every_fold_matters(puzzle) and any singles: List<Choice> { are_enough(puzzle, singles) }
}

pub type Question {
  pub readonly puzzle: Puzzle,
  pub readonly choices: List<Choice>,
  pub readonly answer: Size,  // The position of the right choice.
}
  claim no_flap_overhangs(@puzzle) and every_fold_matters(@puzzle) and is_fair(@puzzle)
  claim @choices.size == choice_count and @answer < choice_count
  // Exactly one choice is right, and each of the others shows the holes that its mistakes lead to.
  claim every at, choice in @choices { is_right(@puzzle, choice.holes) == (at == @answer) }
  claim every at, choice in @choices { choice.mistakes.is_empty() == (at == @answer) }
  claim every at, choice in @choices { at == @answer or is_explained(@puzzle, choice) }
  claim every choice in @choices { has_fewest_mistakes(@puzzle, choice) }
  claim every choice in @choices { are_in_cells(@puzzle.stack.grid, choice.holes) }
  // No two choices show the same holes.
  claim are_all_different(@choices)
  // There's a hole for each layer that was punched.
  claim @choices[@answer].holes.size == punched_thickness(@puzzle)
  // One wrong choice has the right number of holes, and one only forgets a fold.
  claim any at, choice in @choices { at != @answer and is_lookalike(@puzzle, choice) }
  claim any choice in @choices { only_forgets(choice) }

// Returns none if the puzzle wouldn't make a fair question. That doesn't depend on `earlier` or
// `rng`, which only pick among the wrong choices and put them in order.
pub fn Question.of(puzzle: Puzzle, earlier: Tally, edit rng: Rng) -> Question? {
  proved require no_flap_overhangs(puzzle)
  claim (result is not none) == is_fair(puzzle)
  claim if result is some(question) { question.puzzle == puzzle }

  if not puzzle.needs_every_fold() { return none }
  (right, wrong) = (puzzle.holes(), mistakes.wrong_choices(puzzle))
  if not has_enough_singles(puzzle, right, wrong) { return none }
  var choices = pick_wrong_choices(puzzle, right, wrong, earlier, edit rng)
  rng.shuffle(edit choices)
  prove every choice in choices {
    is_wrong_choice(puzzle, choice) and has_fewest_mistakes(puzzle, choice)
  }

  prove every choice in choices { not choice.mistakes.is_empty() }
  prove are_all_different(choices)
  answer = rng.below(choice_count)
  right_choice = Choice { holes: right, mistakes: [] }
  proof right_choice_differs(puzzle, choices, right_choice, answer)
  choices.insert(answer, right_choice)
  Question { puzzle, choices, answer }
}

// Whether single mistakes alone could make a question.
fn has_enough_singles(puzzle: Puzzle, right: Set<Point>, wrong: [Choice]) -> Bool {
  proved require right.size == punched_thickness(puzzle), are_all_wrong_choices(puzzle, wrong)
  claim result == any singles: List<Choice> { are_enough(puzzle, singles) }
  claim if result {
    wrong.size >= 4 and any choice in wrong { is_lookalike(puzzle, choice) }
  }

  proof singles_are_listed(puzzle, wrong)
  wrong.count(choice => choice.mistakes.size == 1) >= choice_count - 1
    and wrong.any(choice => choice.mistakes.size == 1 and choice.holes.size == right.size)
}

// Returns the four wrong choices that best hide the right one, given where it ranked in the earlier
// questions.
fn pick_wrong_choices(
  puzzle: Puzzle,
  right: Set<Point>,
  wrong: [Choice],
  earlier: Tally,
  edit rng: Rng,
) -> List<Choice> {
  proved require no_flap_overhangs(puzzle), are_all_wrong_choices(puzzle, wrong)
  proved require is_right(puzzle, right), are_in_cells(puzzle.stack.grid, right)
  proved require wrong.size >= 4, only_forgets(wrong[0])
  proved require any choice in wrong { choice.holes.size == right.size }
  claim result.size == choice_count - 1 and are_all_different(result)
  claim every choice in result {
    any other in wrong { identical(choice, other) }
  }

  claim result[0].holes.size == right.size and only_forgets(result[1])

  var lookalikes = List<Size>(), forgetful = List<Size>()
  for at, choice in wrong {
    invariant every i in lookalikes { i < at and wrong[i].holes.size == right.size }
    invariant every i in forgetful { i < at and only_forgets(wrong[i]) }

    if choice.holes.size == right.size { lookalikes.push(at) }
    if choice.mistakes is [Mistake { slip: :forgot, .. }] { forgetful.push(at) }
  }

  prove every at in forgetful { wrong[at].holes.size < right.size } by {
    forgetting_loses_holes(puzzle, wrong[at], right)
  }

  right_pattern = pattern(puzzle.stack.grid, right)
  patterns = wrong.map(choice => pattern(puzzle.stack.grid, choice.holes))
  draws = List.filled_by(
    draws_per_choice * wrong.size,
    _ => draw(wrong.size, lookalikes, forgetful, edit rng),
  )
  prove every drawn in draws { is_draw(wrong.size, lookalikes, forgetful, drawn) }
  best = draws.min_by(((a, b, c, d)) => {
    earlier.unevenness_after(
      [right_pattern, patterns[a], patterns[b], patterns[c], patterns[d]],
      answer: 0,
    )
  }) else panic("there are choices to draw")

  prove is_draw(wrong.size, lookalikes, forgetful, best)
  prove wrong[best.0].holes.size == right.size and only_forgets(wrong[best.1]) and best.0 != best.1
  [wrong[best.0], wrong[best.1], wrong[best.2], wrong[best.3]]
}

// Trying every four of the wrong choices would be slow, and more draws than this gain little.
const draws_per_choice = 8

spec fn is_draw(
  count: Size,
  lookalikes: [Size],
  forgetful: [Size],
  drawn: (Size, Size, Size, Size),
) -> Bool {
  (a, b, c, d) = drawn
  lookalikes.has(a)
    and forgetful.has(b)
    and c < count
    and d < count
    and c != a
    and c != b
    and d != a
    and d != b
    and c != d
}

// Draws four different positions below `count`. One is a lookalike, which has as many holes as the
// right choice, so that counting holes isn't enough. Another forgets a fold, and so has fewer.
fn draw(
  count: Size,
  lookalikes: [Size],
  forgetful: [Size],
  edit rng: Rng,
) -> (Size, Size, Size, Size) {
  require count >= 4
  proved require lookalikes.size > 0, forgetful.size > 0
  claim is_draw(count, lookalikes, forgetful, result)

  a = rng.choice(lookalikes) else panic("there's a lookalike")
  b = rng.choice(forgetful) else panic("a fold can always be forgotten")
  loop {
    (c, d) = (rng.below(count), rng.below(count))
    if c != a and c != b and d != a and d != b and c != d { return (a, b, c, d) }
  }
}

pub spec fn with_folds(questions: [Question], count: Int) -> [Question] {
  questions.filter(question => question.puzzle.stack.folds.size == count)
}

pub fn Question.patterns(self) -> List<Pattern> {
  claim result.size == @choices.size
  claim every at, choice in @choices { encodes(@puzzle.stack.grid, choice.holes, result[at]) }

  @choices.map(choice => pattern(@puzzle.stack.grid, choice.holes))
}

// Returns the letter that labels the choice at this position.
pub fn letter(at: Int) -> Str { "ABCDE"[at..at + 1] }
