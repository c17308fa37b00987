// What a run says when there are too few questions, and when it blames the example.
import server/scenarios { read_file_bytes, run_command }
import ./machine { files_in, one_fold_options, refusal, with_tool }

test "the default options don't have enough for 105 papers" with scenarios {
  with_tool(() => {
    expect run_command("over --papers 105 --seed 6") == refusal(
      1,
      "too few different questions: the 6 by 6 grid has 418 with 1 fold and 2 punches. "
        + "Ask for fewer, or change --grid, --folds or --punches",
    )
  })
}

test "a run with no question left for its example says so, and writes and records nothing"
    with scenarios {
  with_tool(() => {
    counts = "too few different questions: the 4 by 4 grid has 35 with 1 fold and 2 punches"
    advice =
      "The example needs one of its own. Leave out --example, ask for fewer, or change --grid"
    expect run_command("out {one_fold_options} --questions 35 --example")
      == refusal(1, "{counts}. {advice}, --folds or --punches")
    expect run_command("mon --history log {one_fold_options} --questions 34 --example").exit_code
      == 0
    before = read_file_bytes("log")
    expect run_command("out --history log --grid 4 --folds 2 --example")
      == refusal(1, "{counts}, with 0 left. {advice}, --folds, --punches or --recent")
    expect files_in("out").is_empty() and read_file_bytes("log") == before
  })
}

test "the example isn't blamed for too few questions with two folds" with scenarios {
  with_tool(() => {
    command = "out --grid 4 --folds 2 --punches 1 --questions 1000"
    refused = run_command(command)
    expect refused.exit_code == 1 and run_command("{command} --example") == refused
  })
}

test "the example isn't blamed for a run that's refused without it too" with scenarios {
  with_tool(() => {
    expect run_command("over --papers 105 --example --seed 6") == refusal(
      1,
      "too few different questions: the 6 by 6 grid has 418 with 1 fold and 2 punches. "
        + "Ask for fewer, or change --grid, --folds or --punches",
    )
    expect run_command("over --folds 1 --questions 418 --example --seed 6").stderr
      .contains("Leave out --example")

    // These use every one-fold question too, but the first to run out have two folds.
    expect run_command("a --history north --grid 4 --folds 2 --questions 143 --seed 1").exit_code
      == 0
    expect run_command("c --history north --grid 4 --questions 105 --example --seed 2") == refusal(
      1,
      "too few different questions: the 4 by 4 grid has 143 with 2 folds and 2 punches, with 0 left. "
        + "Ask for fewer, or change --grid, --folds, --punches or --recent",
    )
  })
}

test "leaving out the example is advised just when that works, and else it changes no refusal"
    with scenarios {
  with_tool(() => {
    // There are 9 of these with one fold, and 36 with two.
    kind = "--grid 4 --punches 1"
    spent =
      each("", "--folds 1 --questions 5", "--folds 1 --questions 9", "--folds 2 --questions 35")
    if spent != "" {
      expect run_command("mon --history log {kind} {spent}").exit_code == 0
    }

    history = if spent == "" { "" } else { "--history log" }
    size =
      "{each("", "--folds 1", "--folds 2")} --questions {each(1, 4, 5, 9, 10, 12, 13, 27, 28, 99)}"
    shown = run_command("shown {history} {kind} {size} --example --seed 1")
    if shown.exit_code == 0 { return }
    plain = run_command("plain {history} {kind} {size} --seed 1")
    if plain.exit_code == 0 {
      expect shown.exit_code == 1 and shown.stderr.contains("Leave out --example")
    } else {
      expect shown == plain and not shown.stderr.contains("example")
    }
  })
}
