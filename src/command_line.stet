// Reads the options, and refuses any that are wrong or don't go together.
import cli
import ./request { Count, FoldCount, PunchCount, Request }
import ./stack { Grid }

// Writes fold-and-punch question papers and their keys to a new folder.
pub data Options {
  folder: cli.File,  // the folder to make, or an empty one to fill
  papers: Count = 1,  // how many papers, none of which share a question
  questions: Count = 12,  // how many questions on each paper
  folds: FoldCount?,  // folds in each question; without it, a paper rises from 1 to 3
  punches: PunchCount = 2,  // punches in each question
  grid: Grid = 6,  // cells along each side of the sheet
  seed: Int?,  // make the same papers as an earlier run; without it, they're fresh
  title: Text = "Paper Folding Test",  // the heading of each paper
  example: Bool,  // show a worked example before question 1
  history: cli.File?,  // use no question that this file records, and record the run in it
  recent: Count?,  // avoid only the last N sittings of the history
  reprint: Int?,  // write the pages of the history's sitting N again
}
  where recent is none or history is not none, "--recent needs --history",
    reprint is none or history is not none, "--reprint needs --history"

Options is cli.Cli { folder as "FOLDER" }

pub fn Options.request(self) -> Request {
  Request {
    paper_count: @papers,
    questions_per_paper: @questions,
    grid: @grid,
    fold_count: @folds,
    punch_count: @punches,
    has_example: @example,
  }
}

pub fn read_options() -> Options {
  options = cli.read<Options>("foldpunch", reject_repeats: true)

  // Two rules are about what was typed, which Options can't show.
  arguments = Env.args()
  words = arguments.map(word => word[..])
  if repeats_example(words) { fail cli.invalid("foldpunch", "--example was given twice") }
  if options.reprint is not none and not is_just_a_reprint(words) {
    fail cli.invalid("foldpunch", "--reprint takes no option but --history")
  }

  options
}

// `reject_repeats` only covers the options that take a value.
fn repeats_example(words: [Str]) -> Bool {
  end_of_options = words.find("--") else words.size
  words[..end_of_options].count(word => word == "--example") > 1
}

// All that a reprint may be given. Any other option is refused, even with its default value.
data ReprintOptions { folder: Text, history: Text, reprint: Int }

ReprintOptions is cli.Cli { folder as "FOLDER" }

fn is_just_a_reprint(words: [Str]) -> Bool {
  _ = cli.parse<ReprintOptions>("foldpunch", words) catch _ { return false }
  true
}
