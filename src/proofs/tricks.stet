// How a tally stands for the tricks that guessing.stet defines.
part of tricks

spec fn measure_for(score: Score) -> Measure {
  match score {
    :holes => :holes
    :shared_holes => :shared_holes
    :difference => :difference
  }
}

spec fn marks_won(tally: Tally, trick: Trick) -> Int {
  tally.marks[Int(measure_for(trick.score))][if trick.picks_highest { choice_count - 1 } else { 0 }]
}

proof fn patterns_score_like_holes(
  score: Score,
  grid: Grid,
  choices: [Choice],
  patterns: [Pattern],
) {
  require choices.size == choice_count, patterns.size == choice_count
  require every at, choice in choices { encodes(grid, choice.holes, patterns[at]) }
  claim measure_for(score).scores(patterns)
    == range_list(0, choice_count).map(at => score_of(score, choices, at))

  prove every at in 0..choice_count {
    measure_for(score).score(patterns, at) == score_of(score, choices, at)
  } by {
    pattern_scores_like_holes(score, grid, choices, patterns, at)
  }
}

proof fn pattern_scores_like_holes(
  score: Score,
  grid: Grid,
  choices: [Choice],
  patterns: [Pattern],
  at: Size,
) {
  require choices.size == choice_count, patterns.size == choice_count, at < choice_count
  require every i, choice in choices { encodes(grid, choice.holes, patterns[i]) }
  claim measure_for(score).score(patterns, at) == score_of(score, choices, at) by { cases at }

  own = choices[at].holes
  prove every i in 0..choice_count {
    patterns[at].count_ones() == own.size
      and (patterns[at] & patterns[i]).count_ones() == holes_in_both(own, choices[i].holes)
      and (patterns[at] ^ patterns[i]).count_ones() == holes_in_just_one(own, choices[i].holes)
  } by {
    bits_count_holes(grid, own, patterns[at], choices[i].holes, patterns[i])
  }
}

spec fn is_over_limit(tally: Tally, trick: Trick) -> Bool {
  100 * marks_won(tally, trick) > 30 * 60 * tally.question_count
}

proof fn there_are_six_tricks(tally: Tally) {
  claim (any trick: Trick { is_over_limit(tally, trick) }) == any score in Score.all {
    is_over_limit(tally, Trick { score, picks_highest: true })
      or is_over_limit(tally, Trick { score, picks_highest: false })
  }
}

proof fn total_grows(earlier: [Question], question: Question) {
  claim every trick: Trick {
    total_winnings(trick, earlier + [question])
      == total_winnings(trick, earlier) + winnings(trick, question)
  }
}
