// The refusal for too few questions, and what it takes for one to be true.
import ./puzzle { Puzzle, Recipe }
import ./question { Question, is_fair }
import ./repeats { avoids, count_different, has_no_repeat, is_avoided, is_used }
import ./request { FoldCount, Request, folds_asked }
import ./supply { Kind, is_stocked }

// There are only `available` different questions with that many folds, and only `left` of those
// aren't to be avoided.
pub data TooFewQuestions {
  fold_count: FoldCount,
  available: Size,
  left: Size,
  // Whether there were enough for the numbered questions.
  is_for_example: Bool,
}

// Describes a shortage, once `made` has all that were left with this many folds.
pub fn too_few(
  request: Request,
  fold_count: FoldCount,
  avoided: [Recipe],
  made: [Question],
  is_for_example: Bool,
) -> TooFewQuestions {
  left = made.count(question => question.puzzle.fold_count() == fold_count)
  used = count_different(avoided.filter(recipe => request.kind(fold_count).includes(recipe)))
  TooFewQuestions { fold_count, available: left + used, left, is_for_example }
}

// How many questions with this many folds are on all the papers together.
pub spec fn questions_asked(request: Request, fold_count: Int) -> Int {
  range_list(0, request.paper_count * request.questions_per_paper)
    .count(at => folds_asked(request, at % request.questions_per_paper) == fold_count)
}

// The example takes one more of the questions that have one fold.
spec fn questions_needed(request: Request, fold_count: Int) -> Int {
  questions_asked(request, fold_count) + if request.has_example and fold_count == 1 { 1 } else { 0 }
}

// Whether these are all the different questions of a kind that aren't to be avoided: every other
// fair puzzle repeats one of them, and none repeats another.
pub spec fn is_census(kind: Kind, avoided: [Recipe], questions: [Question]) -> Bool {
  has_no_repeat(questions)
    and avoids(avoided, questions)
    and (every question in questions { is_stocked(kind, question.puzzle) })
    and every puzzle: Puzzle {
      if is_stocked(kind, puzzle) and is_fair(puzzle) {
        is_avoided(avoided, puzzle) or is_used(questions, puzzle)
      }
    }
}

spec fn is_count(kind: Kind, avoided: [Recipe], count: Int) -> Bool {
  any all: List<Question> { all.size == count and is_census(kind, avoided, all) }
}

// Whether the request needs more questions than are left, and the refusal says how many are.
pub spec fn is_true_shortage(
  request: Request,
  avoided: [Recipe],
  shortage: TooFewQuestions,
) -> Bool {
  shortage.left < questions_needed(request, shortage.fold_count)
    and is_count(request.kind(shortage.fold_count), avoided, shortage.left)
    and if avoided.is_empty() { shortage.available == shortage.left }
}
