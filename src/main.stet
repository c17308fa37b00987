// Reads the command line, composes a sitting and saves its files.
import cli
import file_trees { TreeWriter }
import io
import system
import ./folder
import ./history { Record }
import ./history_file { Unusable }
import ./pages
import ./sitting { Count, FoldCount, PunchCount, Request, Sitting, TooFewQuestions }
import ./stack { Grid }

// Writes fold-and-punch question papers and their keys to a new folder.
data Options {
  folder: cli.File,  // the folder to make, or an empty one to fill
  papers: Count = 1,  // how many papers, none of which share a question
  questions: Count = 12,  // how many questions on each paper
  folds: FoldCount?,  // folds in each question; without it, a paper rises from 1 to 3
  punches: PunchCount = 2,  // punches in each question
  grid: Grid = 6,  // cells along each side of the sheet
  seed: Int?,  // make the same papers as an earlier run; without it, they're fresh
  title: Text = "Paper Folding Test",  // the heading of each paper
  example: Bool,  // show a worked example before question 1
  history: cli.File?,  // use no question that this file records, and record the run in it
  recent: Count?,  // avoid only the last N sittings of the history
  reprint: Int?,  // write the pages of the history's sitting N again
}
  where recent is none or history is not none, "--recent needs --history",
    reprint is none or history is not none, "--reprint needs --history"

Options is cli.Cli { folder as "FOLDER" }

// All that a reprint may be given. Options can't show whether a default was given or left out.
data ReprintOptions { folder: Text, history: Text, reprint: Int }

ReprintOptions is cli.Cli { folder as "FOLDER" }

fn main() -> u8 {
  options = cli.read<Options>("foldpunch", reject_repeats: true) catch e { return cli.report(e) }
  arguments = Env.args()
  words = arguments.map(word => word[..])

  // `reject_repeats` only covers the options that take a value.
  if words[..words.find("--") else words.size].count(word => word == "--example") > 1 {
    return cli.report(cli.invalid("foldpunch", "--example was given twice"))
  }

  (some(file), some(number)) = (options.history, options.reprint) else return make_sitting(options)
  _ = cli.parse<ReprintOptions>("foldpunch", words) catch _ {
    return cli.report(cli.invalid("foldpunch", "--reprint takes no option but --history"))
  }

  reprint(options.folder.path(), file.path(), number)
}

fn reprint(to: Path, file: Path, number: Int) -> u8 {
  record = history_file.read_sitting(file, number) catch e { return report(e.message) }
  folder.fill(to, (edit tree) => add_recorded_pages(edit tree, record)) catch e {
    return report("can't make {to}: {e}")
  }

  print_summary(record.paper_count, record.questions_per_paper, record.seed)
  Console.print("Reprinted sitting {number}")
  0
}

fn make_sitting(options: Options) -> u8 {
  request = Request {
    paper_count: options.papers,
    questions_per_paper: options.questions,
    grid: options.grid,
    fold_count: options.folds,
    punch_count: options.punches,
    has_example: options.example,
  }

  seed = options.seed else Random.below(Int.max_value())
  to = options.folder.path()
  {
    if options.history is some(file) {
      number = save_and_record(to, file.path(), request, seed, options.title, options.recent)
      print_summary(request.paper_count, request.questions_per_paper, seed)
      Console.print("Recorded as sitting {number}")
    } else {
      save(to, Sitting.compose(request, seed), options.title)
      print_summary(request.paper_count, request.questions_per_paper, seed)
    }
  } catch e {
    return report(match e {
      TooFewQuestions(shortage) => shortage_message(request, shortage, options.history is not none)
      Unusable(unusable) => unusable.message
      else => "can't make {to}: {e}"
    })
  }

  0
}

fn print_summary(paper_count: Count, questions_per_paper: Count, seed: Int) {
  Console.print(
    "Wrote {paper_count.with_noun("paper", "papers")} of "
      + "{questions_per_paper.with_noun("question", "questions")}, with --seed {seed}"
  )
}

// Returns the sitting's number. It's recorded after the folder has been accepted, so that a refusal
// records nothing, and before any page is written, so that no paper goes unrecorded.
fn save_and_record(
  to: Path,
  file: Path,
  request: Request,
  seed: Int,
  title: Str,
  recent: Count?,
) -> Int {
  claim before add_file(_, _, _) { history_file.add_sitting returned _ }

  // There, it would be cleared out with the pages.
  if history_file.is_in(file, to) {
    fail history_file.unusable(file, "it's in the output folder")
  }

  var sitting_number = 0
  folder.fill(to, (edit tree) => {
    recorded = history_file.add_sitting(file, request, seed, title, recent)
    sitting_number = recorded.records.size
    add_recorded_pages(edit tree, recorded.records[sitting_number - 1])
  }) catch e {
    if sitting_number > 0 {
      Log.line("foldpunch: the sitting is recorded, and --reprint {sitting_number} can write it")
    }

    fail e
  }

  sitting_number
}

fn add_recorded_pages(edit tree: TreeWriter, record: Record) {
  record.pages.each_file((name, contents) => add_file(edit tree, name, contents))
}

fn save(to: Path, sitting: Sitting, title: Str) {
  folder.fill(to, (edit tree) => add_pages(edit tree, sitting, title))
}

fn add_pages(edit tree: TreeWriter, sitting: Sitting, title: Str) {
  pages.each_file(sitting, title, (name, contents) => add_file(edit tree, name, contents))
}

fn add_file(edit tree: TreeWriter, name: Str, contents: Str) {
  tree.add_file(name, fill: add => add(contents))
}

fn shortage_message(request: Request, shortage: TooFewQuestions, has_history: Bool) -> Text {
  counts = "too few different questions: the {request.grid} by {request.grid} grid has {shortage.available} with "
    + "{shortage.fold_count.with_noun("fold", "folds")} and {request.punch_count.with_noun("punch", "punches")}"
  advice = if request.has_example and shortage.fold_count == 1 {
    "The example needs one of its own. Leave out --example, ask for fewer"
  } else {
    "Ask for fewer"
  }

  if not has_history {
    return "{counts}. {advice}, or change --grid, --folds or --punches"
  }

  "{counts}, with {shortage.left} left. {advice}, or change --grid, --folds, --punches or --recent"
}

fn report(message: Str) -> u8 { io.report(1, "foldpunch: {system.unquoted_line(message)}") }
