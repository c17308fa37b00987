import ./patterns { Pattern }
import ./request { Request }
import ./sitting { Sitting }

const sample: [Pattern; 5] = [0b00111, 0b00011, 0b01011, 0b10101, 0b11110]

fn scores(measure: Measure) -> List<Int> { List.filled_by(5, at => measure.score(sample, at)) }

expect scores(:holes) == [3, 2, 3, 3, 4]
expect scores(:shared_holes) == [8, 6, 7, 6, 7]
expect scores(:difference) == [8, 9, 10, 12, 13]
expect scores(:choices_contained) == [1, 0, 1, 0, 0]

test "tied choices share a question's marks" {
  var tally = Tally.new()
  tally.add(sample, 3)
  expect tally.marks
    == [[0, 20, 20, 20, 0], [30, 30, 0, 0, 0], [0, 0, 0, 60, 0], [20, 20, 20, 0, 0]]
}

test "a trick may get 30%, and no more" {
  // Choice 2 is the pick of no trick that has a limit, and each of these is the only pick of one.
  picked = each(0, 1, 4)
  var tally = Tally.new()
  for at in 0..100 {
    tally.add(sample, if at < 30 { picked } else { 2 })
  }

  expect not tally.exceeds_limit()
  tally.add(sample, picked)
  expect tally.exceeds_limit()
}

test "a rank that the right choice has had is worse than a fresh one" {
  var tally = Tally.new()
  used = each(0..5)
  tally.add(sample, used)
  expect [0, 1, 2, 3, 4].max_by(answer => tally.unevenness_after(sample, answer)) == used
}

test "a long run on a large grid is guessable if its right choices stand out" {
  request = Request {
    paper_count: 1,
    questions_per_paper: 12,
    grid: 6,
    fold_count: 3,
    punch_count: 2,
  }

  questions = Sitting.compose(request, 1).questions
  obvious = questions.first_where(question => {
    question.choices.count(choice => choice.holes.size >= question.puzzle.layers_punched()) <= 3
  }) else panic("in some question, the most holes is a good guess")

  expect is_guessable(6, List.filled(1000, obvious))
  expect not is_guessable(6, List.filled(999, obvious))
  expect not is_guessable(5, List.filled(1000, obvious))
}
