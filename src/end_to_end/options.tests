// Which command lines are refused.
import server/scenarios { CommandResult, read_file_bytes, run_command }
import ./machine { files_in, refusal, with_tool }

test "any option that's given twice is refused by name, even with the same value" with scenarios {
  with_tool(() => {
    (name, options) = each(
      ("papers", "--papers 2 --papers 3"),
      ("questions", "--questions 1 --questions 1"),
      ("folds", "--folds=1 --folds 2"),
      ("punches", "--punches 2 --seed 1 --punches 2"),
      ("grid", "--grid 4 --grid=5"),
      ("seed", "--seed 1 --seed 2"),
      ("title", "--title A --title B"),
      ("example", "--example --example"),
      ("history", "--history=log"),
      ("recent", "--recent 1 --recent 2"),
      ("reprint", "--reprint 1 --reprint 1"),
    )
    expect run_command("out --history log {options}")
      == refusal(2, "--{name} was given twice (see --help)")
    expect files_in("out").is_empty() and read_file_bytes("log") is none
  })
}

test "a second history is refused, and doesn't hide the first" with scenarios {
  with_tool(() => {
    expect run_command("a --history north --seed 1").exit_code == 0
    before = read_file_bytes("north")
    expect run_command("b --history north --history south {each("--seed 1", "--reprint 1")}")
      == refusal(2, "--history was given twice (see --help)")
    expect files_in("b").is_empty()
    expect read_file_bytes("north") == before and read_file_bytes("south") is none
    expect run_command("b --history south --seed 1") == CommandResult {
      stdout: "Wrote 1 paper of 12 questions, with --seed 1\nRecorded as sitting 1\n",
    }
  })
}

test "a title or a folder that's named --example doesn't repeat that option" with scenarios {
  with_tool(() => {
    expect run_command("--example --title=--example --questions 1 -- --example").exit_code == 0
  })
}

test "--example takes no value" with scenarios {
  with_tool(() => {
    expect run_command("out {each("--example=yes", "--example yes")}").exit_code == 2
  })
}

test "--recent needs a history, and at least one sitting" with scenarios {
  with_tool(() => {
    expect run_command("fri --recent 2 --seed 5")
      == refusal(2, "--recent needs --history (see --help)")
    expect run_command("fri --history log --recent 0")
      == refusal(2, "--recent must be at least 1 (see --help)")
  })
}

test "a reprint needs --history and takes no other option, even at its default" with scenarios {
  with_tool(() => {
    expect run_command("out --reprint 1") == refusal(2, "--reprint needs --history (see --help)")
    for option in [
      "example",
      "papers 1",
      "questions 12",
      "folds 1",
      "punches 2",
      "grid 6",
      "seed 1",
      "recent 1",
      "title 'Paper Folding Test'",
    ] {
      expect run_command("out --history log --reprint 1 --{option}")
        == refusal(2, "--reprint takes no option but --history (see --help)")
    }
  })
}
