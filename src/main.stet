// Reads the command line, composes a sitting and saves its files.
import cli
import file_trees { TreeWriter }
import io
import system
import ./folder
import ./pages
import ./sitting { Count, FoldCount, PunchCount, Request, Sitting, TooFewQuestions }
import ./stack { Grid }

// Writes fold-and-punch question papers and their keys to a new folder.
data Options {
  folder: cli.File,  // the folder to make, or an empty one to fill
  papers: Count = 1,  // how many papers, none of which share a question
  questions: Count = 12,  // how many questions on each paper
  folds: FoldCount?,  // folds in each question; without it, a paper rises from 1 to 3
  punches: PunchCount = 2,  // punches in each question
  grid: Grid = 6,  // cells along each side of the sheet
  seed: Int?,  // make the same papers as an earlier run; without it, they're fresh
  title: Text = "Paper Folding Test",  // the heading of each paper
}

Options is cli.Cli { folder as "FOLDER" }

fn main() -> u8 {
  options = cli.read<Options>("foldpunch") catch e { return cli.report(e) }
  request = Request {
    paper_count: options.papers,
    questions_per_paper: options.questions,
    grid: options.grid,
    fold_count: options.folds,
    punch_count: options.punches,
  }

  seed = options.seed else Random.below(Int.max_value())
  sitting = Sitting.compose(request, seed) catch shortage {
    return report(shortage_message(request, shortage))
  }

  save(options.folder.path(), sitting, options.title) catch e {
    return report("can't make {options.folder.path()}: {e}")
  }

  Console.print(
    "Wrote {request.paper_count.with_noun("paper", "papers")} of "
      + "{request.questions_per_paper.with_noun("question", "questions")}, with --seed {seed}"
  )
  0
}

fn save(to: Path, sitting: Sitting, title: Str) {
  folder.fill(to, (edit tree) => add_pages(edit tree, sitting, title))
}

fn add_pages(edit tree: TreeWriter, sitting: Sitting, title: Str) {
  pages.each_file(sitting, title, (name, contents) => add_file(edit tree, name, contents))
}

fn add_file(edit tree: TreeWriter, name: Str, contents: [u8]) {
  tree.add_file(name, fill: add => add(contents))
}

fn shortage_message(request: Request, shortage: TooFewQuestions) -> Text {
  "too few different questions: the {request.grid} by {request.grid} grid has {shortage.available} with "
    + "{shortage.fold_count.with_noun("fold", "folds")} and {request.punch_count.with_noun("punch", "punches")}. "
    + "Ask for fewer, or change --grid, --folds or --punches"
}

fn report(message: Str) -> u8 { io.report(1, "foldpunch: {system.unquoted_line(message)}") }
