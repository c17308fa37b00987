// The tricks that pick a choice without looking at any fold, and how well they do.
//
// A trick scores each choice by one measure, and picks the highest or the lowest.
import ./patterns { Pattern }

pub const choice_count = 5

// The tricks of the first three have to stay within a limit. The last is only worked against, since
// a choice that forgets a fold always lies inside the right one.
table Measure       | has_limit: Bool {
  holes             | true
  shared_holes      | true
  difference        | true
  choices_contained | false
}

const measure_count = 4

fn Measure.score(self, choices: [Pattern], at: Size) -> Int {
  own = choices[at]
  match self {
    :holes => own.count_ones()
    :shared_holes => choices.sum(other => (own & other).count_ones()) - own.count_ones()
    :difference => choices.sum(other => (own ^ other).count_ones())
    :choices_contained => choices.count(other => other != own and (own & other) == other)
  }
}

// What a question is worth. Any number of tied choices can share it evenly.
const full_marks = 60

// Where the right choices of some questions ranked among their wrong ones.
pub type Tally {
  question_count: Int,
  // For each measure, the marks for always picking the lowest score, the next lowest, and so on.
  marks: [[Int; choice_count]; measure_count],
}

pub fn Tally.new() -> Tally {
  Tally { question_count: 0, marks: [[0; choice_count]; measure_count] }
}

pub fn Tally.add(edit self, choices: [Pattern], answer: Size) {
  require choices.size == choice_count, answer < choice_count

  @question_count += 1
  for measure in Measure.all {
    right = measure.score(choices, answer)
    var lower = 0, tied = 0
    for at in 0..choice_count {
      score = measure.score(choices, at)
      lower += Int(score < right)
      tied += Int(score == right)
    }

    for rank in lower..lower + tied { @marks[Int(measure)][rank] += full_marks / tied }
  }
}

// Measures how unevenly the marks would be spread after one more question. Keeping this low puts
// the right choice at every rank about as often. If it only kept away from the ends, a candidate
// could rule those out, or pick from the middle.
pub fn Tally.unevenness_after(self, choices: [Pattern], answer: Size) -> i128 {
  var after = self
  after.add(choices, answer)
  after.marks.sum(by_rank => by_rank.sum(marks => i128(marks) * marks))
}

// Whether any trick that has a limit gets over 30% of the questions.
pub fn Tally.rewards_a_trick(self) -> Bool {
  limit = @question_count * full_marks * 30 / 100
  Measure.all.any(measure => {
    by_rank = @marks[Int(measure)]
    measure.has_limit and max(by_rank[0], by_rank[choice_count - 1]) > limit
  })
}
