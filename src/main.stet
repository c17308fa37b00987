// Runs the command that was given, and says what it did or why it failed.
import cli
import io
import system
import ./command_line { Options }
import ./history_file { Unusable }
import ./messages
import ./remains { Remains }
import ./request { Plan }
import ./saving
import ./shortages { TooFewQuestions }

fn main() -> u8 {
  // A print that's lost ends the run without a word about what it left.
  claim never uses Console except [cli.read, cli.report, finish]

  options = command_line.read_options() catch e { return cli.report(e) }
  to = options.folder.path()
  var left = Remains {}
  output = write_pages(to, edit left, options) catch e {
    message = match e {
      TooFewQuestions(shortage) =>
        messages.too_few_questions(options.request(), shortage, options.history is not none)
      Unusable(unusable) => unusable.message
      else => "can't make {to}: {e}"
    }

    return report_failure(message, to, left)
  }

  finish(output, to, left)
}

// Fills the output folder as the options ask, and returns the summary to print.
fn write_pages(to: Path, edit left: Remains, options: Options) -> Text {
  if options.history is some(file) and options.reprint is some(number) {
    record = saving.reprint(to, edit left, file.path(), number)
    return messages.reprinted(record, number)
  }

  seed = options.seed else Random.below(Int.max_value())
  plan = Plan { request: options.request(), seed, title: options.title, recent: options.recent }
  if options.history is some(file) {
    saving.save_and_record(to, edit left, file.path(), plan)
  } else {
    saving.save(to, edit left, plan)
  }

  messages.made(plan, left.entry)
}

fn finish(output: Str, to: Path, left: Remains) -> u8 {
  io.write_stdout(output) catch e {
    return report_failure("can't write to standard output: {e.reason}", to, left)
  }

  0
}

fn report(message: Str) -> u8 { io.report(1, "foldpunch: {system.unquoted_line(message)}") }

fn report_failure(message: Str, to: Path, left: Remains) -> u8 {
  exit_code = report(message)
  for line in left.lines(to.display()) { _ = report(line) }
  exit_code
}
