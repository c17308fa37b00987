// The tricks that pick a choice without looking at any fold, and how well they do.
//
// A trick scores each choice by one measure, and picks the highest or the lowest.
part proofs/tricks

import ./guessing {
  Score, Trick, holes_in_both, holes_in_just_one, keeps_guessing_limit, resists_tricks, score_of,
  sixtieths_for, total_winnings, winnings,
}
import ./mistakes { Choice }
import ./patterns { Pattern, bits_count_holes, encodes }
import ./question { Question, choice_count, with_folds }
import ./stack { Grid }

// The tricks of the first three have to stay within a limit. The last is only worked against, since
// a choice that forgets a fold always lies inside the right one.
table Measure       | has_limit: Bool {
  holes             | true
  shared_holes      | true
  difference        | true
  choices_contained | false
}

const measure_count = 4

fn Measure.score(self, choices: [Pattern], at: Size) -> Int {
  own = choices[at]
  match self {
    :holes => own.count_ones()
    :shared_holes => choices.sum(other => (own & other).count_ones()) - own.count_ones()
    :difference => choices.sum(other => (own ^ other).count_ones())
    :choices_contained => choices.count(other => other != own and (own & other) == other)
  }
}

fn Measure.scores(self, choices: [Pattern]) -> [Int; choice_count] {
  require choices.size == choice_count

  var scores = [0; choice_count]
  for at in 0..choice_count { scores[at] = @score(choices, at) }
  scores
}

// What a question is worth. Any number of tied choices can share it evenly.
const full_marks = 60

// Where the right choices of some questions ranked among their wrong ones.
pub type Tally {
  question_count: Size,
  // For each measure, the marks for always picking the lowest score, the next lowest, and so on.
  marks: [[Int; choice_count]; measure_count],
}

// Whether a tally has what each trick gets for these questions.
spec fn is_tally_of(tally: Tally, questions: [Question]) -> Bool {
  tally.question_count == questions.size
    and every trick: Trick { marks_won(tally, trick) == total_winnings(trick, questions) }
}

pub fn Tally.new() -> Tally {
  claim is_tally_of(result, [])

  Tally { question_count: 0, marks: [[0; choice_count]; measure_count] }
}

pub fn Tally.add(edit self, choices: [Pattern], answer: Size) {
  require choices.size == choice_count, answer < choice_count
  claim @question_count == old @question_count + 1
  claim every trick: Trick {
    marks_won(self, trick)
      == marks_won(old self, trick)
        + sixtieths_for(trick.picks_highest, measure_for(trick.score).scores(choices), answer)
  }

  @question_count += 1
  for measure in Measure.all {
    share_marks(edit @marks[Int(measure)], measure.scores(choices), answer)
  }
}

// Shares a question's marks among the ranks of the choices that tie with the right one.
fn share_marks(edit by_rank: [Int; choice_count], scores: [Int; choice_count], answer: Size) {
  require answer < choice_count
  claim by_rank[0] == old by_rank[0] + sixtieths_for(false, scores, answer)
  claim by_rank[choice_count - 1]
    == old by_rank[choice_count - 1] + sixtieths_for(true, scores, answer)

  lower = scores.count(score => score < scores[answer])
  tied = scores.count(score => score == scores[answer])
  for rank in lower..lower + tied { by_rank[rank] += full_marks / tied }
}

spec fn counted(questions: [Question], fold_count: Size?) -> [Question] {
  if fold_count is some(count) { with_folds(questions, count) } else { questions }
}

fn Tally.of(questions: [Question], fold_count: Size?) -> Tally {
  claim is_tally_of(result, counted(questions, fold_count))

  var tally = Tally.new()
  for at, question in questions {
    invariant is_tally_of(tally, counted(questions[..at], fold_count))

    proof total_grows(counted(questions[..at], fold_count), question)
    if fold_count is none or fold_count == question.puzzle.fold_count() { tally.record(question) }
  }

  tally
}

pub fn Tally.record(edit self, question: Question) {
  claim @question_count == old @question_count + 1
  claim every trick: Trick {
    marks_won(self, trick) == marks_won(old self, trick) + winnings(trick, question)
  }

  patterns = question.patterns()
  prove every trick: Trick {
    winnings(trick, question) == sixtieths_for(
      trick.picks_highest,
      measure_for(trick.score).scores(patterns),
      question.answer,
    )
  } by {
    patterns_score_like_holes(trick.score, question.puzzle.stack.grid, question.choices, patterns)
  }

  @add(patterns, question.answer)
}

// Measures how unevenly the marks would be spread after one more question. Keeping this low puts
// the right choice at every rank about as often. If it only kept away from the ends, a candidate
// could rule those out, or pick from the middle.
pub fn Tally.unevenness_after(self, choices: [Pattern], answer: Size) -> i128 {
  var after = self
  after.add(choices, answer)
  after.marks.sum(by_rank => by_rank.sum(marks => i128(marks) * marks))
}

// Whether a run breaks the guessing limit.
pub fn is_guessable(grid: Grid, questions: [Question]) -> Bool {
  claim result == not keeps_guessing_limit(grid, questions)

  if grid < 6 or questions.size < 1000 { return false }
  if questions.all(question => question.puzzle.fold_count() <= 1) { return false }
  if has_winning_trick(questions, none) { return true }
  [2, 3, 4].any(count => has_winning_trick(questions, count))
}

// Whether any of the six tricks gets over 30% of the questions that have this many folds, or of all
// of them if it's none.
fn has_winning_trick(questions: [Question], fold_count: Size?) -> Bool {
  claim result == not resists_tricks(counted(questions, fold_count))

  Tally.of(questions, fold_count).exceeds_limit()
}

// Whether any trick that has a limit gets over 30% of the questions.
fn Tally.exceeds_limit(self) -> Bool {
  claim result == any trick: Trick { is_over_limit(self, trick) }

  proof there_are_six_tricks(self)
  limit = @question_count * full_marks * 30 / 100
  Measure.all.any(measure => {
    by_rank = @marks[Int(measure)]
    measure.has_limit and max(by_rank[0], by_rank[choice_count - 1]) > limit
  })
}
