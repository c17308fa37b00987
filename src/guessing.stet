// What the six guessing tricks get, in terms of the holes that a candidate sees, and their limit.
// Claims hold the scoring in tricks.stet to these definitions, so they mustn't use any of it.
import ./geometry { Point }
import ./mistakes { Choice }
import ./question { Question, with_folds }

pub type Score = holes | shared_holes | difference

// A trick picks the choice with the highest score, or the one with the lowest.
pub data Trick { score: Score, picks_highest: Bool }

pub spec fn holes_in_both(a: Set<Point>, b: Set<Point>) -> Int { a.count(hole => b.has(hole)) }

pub spec fn holes_in_just_one(a: Set<Point>, b: Set<Point>) -> Int {
  a.count(hole => not b.has(hole)) + b.count(hole => not a.has(hole))
}

pub spec fn score_of(score: Score, choices: [Choice], at: Int) -> Int {
  own = choices.get(at) else return 0
  others = choices.without(at)
  match score {
    :holes => own.holes.size
    :shared_holes => others.sum(other => holes_in_both(own.holes, other.holes))
    :difference => others.sum(other => holes_in_just_one(own.holes, other.holes))
  }
}

// A tie among k choices that includes the right one counts as 1/k. Up to five, that's a whole
// number of sixtieths.
pub spec fn sixtieths_for(picks_highest: Bool, scores: [Int], answer: Int) -> Int {
  right = scores.get(answer) else return 0
  is_beaten = any score in scores {
    if picks_highest { score > right } else { score < right }
  }

  if is_beaten { 0 } else { 60 / scores.count_of(right) }
}

// What a trick gets for a question, in sixtieths.
pub spec fn winnings(trick: Trick, question: Question) -> Int {
  opaque

  scores =
    range_list(0, question.choices.size).map(at => score_of(trick.score, question.choices, at))
  sixtieths_for(trick.picks_highest, scores, question.answer)
}

pub spec fn total_winnings(trick: Trick, questions: [Question]) -> Int {
  opaque

  questions.sum(question => winnings(trick, question))
}

// Whether no trick gets over 30% of these questions.
pub spec fn resists_tricks(questions: [Question]) -> Bool {
  every trick: Trick {
    100 * total_winnings(trick, questions) <= 30 * 60 * questions.size
  }
}

// No trick may get over 30% of a long run on a large grid, unless all its questions have one fold.
// The run is judged as a whole, and so is each number of folds above one, since a candidate can
// tell them apart.
pub spec fn keeps_guessing_limit(grid: Int, questions: [Question]) -> Bool {
  is_covered = grid >= 6
    and questions.size >= 1000
    and any question in questions { question.puzzle.stack.folds.size > 1 }
  if not is_covered { return true }
  resists_tricks(questions)
    and every count in 2..=4 { resists_tricks(with_folds(questions, count)) }
}
