// Words a run's summary, and its refusal when there are too few questions.
import ./history { Record }
import ./remains { Entry }
import ./request { Count, Plan, Request }
import ./shortages { TooFewQuestions }

pub fn made(plan: Plan, entry: Entry) -> Text {
  wrote = summary(plan.request.paper_count, plan.request.questions_per_paper, plan.seed)
  if entry is :recorded(number) { "{wrote}Recorded as sitting {number}\n" } else { wrote }
}

pub fn reprinted(record: Record, number: Int) -> Text {
  wrote = summary(record.paper_count, record.questions_per_paper, record.seed)
  "{wrote}Reprinted sitting {number}\n"
}

fn summary(paper_count: Count, questions_per_paper: Count, seed: Int) -> Text {
  "Wrote {paper_count.with_noun("paper", "papers")} of "
    + "{questions_per_paper.with_noun("question", "questions")}, with --seed {seed}\n"
}

pub fn too_few_questions(request: Request, shortage: TooFewQuestions, has_history: Bool) -> Text {
  counts = "too few different questions: the {request.grid} by {request.grid} grid has {shortage.available} with "
    + "{shortage.fold_count.with_noun("fold", "folds")} and {request.punch_count.with_noun("punch", "punches")}"
  advice = if shortage.is_for_example {
    "The example needs one of its own. Leave out --example, ask for fewer"
  } else {
    "Ask for fewer"
  }

  if not has_history {
    return "{counts}. {advice}, or change --grid, --folds or --punches"
  }

  "{counts}, with {shortage.left} left. {advice}, or change --grid, --folds, --punches or --recent"
}
