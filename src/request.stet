// What a run asks for, and which question that puts at each position on a paper.
import ./puzzle { is_of_kind }
import ./question { Question }
import ./stack { Grid }
import ./supply { Kind }

pub type Count = Int where it >= 1

// A question's pictures share one printed row, which has room for four folds.
pub type FoldCount = Int where 1 <= it <= 4
pub type PunchCount = Int where 1 <= it <= 3

pub data Request {
  paper_count: Count,
  questions_per_paper: Count,
  grid: Grid,
  // If it's none, each paper rises from one fold to three.
  fold_count: FoldCount?,
  punch_count: PunchCount,
  has_example: Bool = false,
}

// All that a run is told about the sitting that it's to make.
pub data Plan {
  request: Request,
  seed: Int,
  title: Text,
  // How many of a history's last sittings to avoid. If it's none, they're all avoided.
  recent: Count?,
}

// A question of a rising paper has a fold for each third of the paper that has begun.
pub spec fn folds_asked(request: Request, at: Int) -> Int {
  request.fold_count else (1 + 3 * at / request.questions_per_paper)
}

// Whether the question at this position on a paper has the grid, folds and punches of the request.
pub spec fn is_as_asked(request: Request, at: Int, question: Question) -> Bool {
  is_of_kind(question.puzzle, request.grid, folds_asked(request, at), request.punch_count)
}

// Returns how many folds the question at this position on a paper has.
pub fn Request.folds_at(self, at: Size) -> FoldCount {
  claim if at < @questions_per_paper { result == folds_asked(self, at) }

  if @fold_count is some(count) { return count }
  if 3 * at < @questions_per_paper { 1 } else if 3 * at / 2 < @questions_per_paper { 2 } else { 3 }
}

pub fn Request.kind(self, fold_count: FoldCount) -> Kind {
  Kind { grid: @grid, fold_count, punch_count: @punch_count }
}
