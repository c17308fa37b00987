// Reads the command line, composes a sitting and saves its files.
import cli
import file_trees { TreeWriter }
import io
import system
import ./command_line { Options }
import ./folder
import ./history { Record }
import ./history_file { Unusable }
import ./pages
import ./remains { Remains }
import ./sitting { Count, Plan, Request, Sitting, TooFewQuestions }

fn main() -> u8 {
  // A print that's lost ends the run without a word about what it left.
  claim never uses Console except [cli.read, cli.report, finish]

  options = command_line.read_options() catch e { return cli.report(e) }
  (some(file), some(number)) = (options.history, options.reprint) else return make_sitting(options)
  reprint(options.folder.path(), file.path(), number)
}

fn reprint(to: Path, file: Path, number: Int) -> u8 {
  record = history_file.read_sitting(file, number) catch e { return report(e.message) }
  var left = Remains {}
  folder.fill(to, edit left.pages, add => {
    left.entry = :recorded(number)
    record.pages.each_file(add)
  }) catch e {
    return report_remains("can't make {to}: {e}", to, left)
  }

  wrote = summary(record.paper_count, record.questions_per_paper, record.seed)
  finish("{wrote}Reprinted sitting {number}\n", to, left)
}

fn make_sitting(options: Options) -> u8 {
  request = options.request()
  seed = options.seed else Random.below(Int.max_value())
  to = options.folder.path()
  var left = Remains {}
  {
    if options.history is some(file) {
      plan = Plan { request, seed, title: options.title, recent: options.recent }
      save_and_record(to, edit left, file.path(), plan)
    } else {
      save(to, edit left, Sitting.compose(request, seed), options.title)
    }
  } catch e {
    message = match e {
      TooFewQuestions(shortage) => shortage_message(request, shortage, options.history is not none)
      Unusable(unusable) => unusable.message
      else => "can't make {to}: {e}"
    }

    return report_remains(message, to, left)
  }

  var output = summary(request.paper_count, request.questions_per_paper, seed)
  if left.entry is :recorded(number) { output.add("Recorded as sitting {number}\n") }
  finish(output, to, left)
}

fn summary(paper_count: Count, questions_per_paper: Count, seed: Int) -> Text {
  "Wrote {paper_count.with_noun("paper", "papers")} of "
    + "{questions_per_paper.with_noun("question", "questions")}, with --seed {seed}\n"
}

fn finish(output: Str, to: Path, left: Remains) -> u8 {
  io.write_stdout(output) catch e {
    return report_remains("can't write to standard output: {e.reason}", to, left)
  }

  0
}

// The sitting is recorded after the folder has been accepted, so that a refusal records nothing,
// and before any page is written, so that no paper goes unrecorded.
fn save_and_record(to: Path, edit left: Remains, file: Path, plan: Plan) {
  claim before TreeWriter.add_file(_, _, _, _) { history_file.add_sitting returned _ }

  // There, it would be cleared out with the pages.
  if history_file.is_in(file, to) {
    fail history_file.unusable(file, "it's in the output folder")
  }

  var recorded: Record? = none
  folder.fill(to, edit left.pages, add => {
    if recorded is none {
      recorded = history_file.add_sitting(file, edit left.entry, plan)
    }

    if recorded is some(record) { record.pages.each_file(add) }
  })
}

fn save(to: Path, edit left: Remains, sitting: Sitting, title: Str) {
  folder.fill(to, edit left.pages, add => pages.each_file(sitting, title, add))
}

fn shortage_message(request: Request, shortage: TooFewQuestions, has_history: Bool) -> Text {
  counts = "too few different questions: the {request.grid} by {request.grid} grid has {shortage.available} with "
    + "{shortage.fold_count.with_noun("fold", "folds")} and {request.punch_count.with_noun("punch", "punches")}"
  advice = if shortage.is_for_example {
    "The example needs one of its own. Leave out --example, ask for fewer"
  } else {
    "Ask for fewer"
  }

  if not has_history {
    return "{counts}. {advice}, or change --grid, --folds or --punches"
  }

  "{counts}, with {shortage.left} left. {advice}, or change --grid, --folds, --punches or --recent"
}

fn report(message: Str) -> u8 { io.report(1, "foldpunch: {system.unquoted_line(message)}") }

fn report_remains(message: Str, to: Path, left: Remains) -> u8 {
  exit_code = report(message)
  for line in left.lines(to.display()) { _ = report(line) }
  exit_code
}
