// How sittings are recorded in a history, and reprinted from it.
import file_details
import server/scenarios {
  CommandResult, check_concurrent, main_host, read_file, read_file_bytes, run_command, write_file,
}
import ./machine {
  contents, files_in, identity, markers, one_fold_options, one_paper, records_in, refusal,
  two_papers, with_empty_folder, with_tool,
}

test "each run with a history is its next sitting, until too few questions are left"
    with scenarios {
  with_tool(() => {
    expect run_command("mon --history log {one_fold_options} --questions 30 --seed 1")
      == CommandResult {
        stdout: "Wrote 1 paper of 30 questions, with --seed 1\nRecorded as sitting 1\n",
      }

    expect run_command("tue --history log {one_fold_options} --questions 6") == refusal(
      1,
      "too few different questions: the 4 by 4 grid has 35 with 1 fold and 2 punches, with 5 left. "
        + "Ask for fewer, or change --grid, --folds, --punches or --recent",
    )
    expect run_command("tue --history log {one_fold_options} --questions 5").stdout
      .ends_with("sitting 2\n")
    expect run_command("wed --history log {one_fold_options} --questions 30 --recent 1").stdout
      .ends_with("sitting 3\n")
    expect records_in("log").size == 3
  })
}

test "a new history makes the same pages as none" with scenarios {
  with_tool(() => {
    expect run_command("a --papers 2 --seed 5 --title Finals").exit_code == 0
    expect run_command("b --papers 2 --seed 5 --title Finals --history log").exit_code == 0
    expect files_in("b") == two_papers
    for name in two_papers { expect contents("a/{name}") == contents("b/{name}") }
  })
}

test "a new history is private, and an existing one keeps its group and permissions"
    with scenarios {
  with_tool(() => {
    main_host().run_function(() => file_details.make_symlink("log", "link"))
    options = "--history {each("log", "link")} {one_fold_options} --papers 2 --questions 1 --seed 1"
    expect run_command("mon {options}").stdout.ends_with("Recorded as sitting 1\n")
    (_, _, _, first_mode) = main_host().run_function(() => identity("log"))
    expect first_mode == 0o600

    mode = each(0o600, 0o640, 0o664)
    main_host().run_function(() => {
      file_details.chown("log", none, markers)
      file_details.chmod("log", mode)
    })

    expect run_command("tue {options}").stdout.ends_with("Recorded as sitting 2\n")
    (_, _, group, kept_mode) = main_host().run_function(() => identity("log"))
    expect group == markers and kept_mode == mode
  })
}

test "a file that isn't a whole history is refused by name, and left as it is" with scenarios {
  with_empty_folder(() => {
    expect run_command("mon --history log --questions 1").exit_code == 0
    whole = read_file_bytes("log") else panic("it was recorded")
    (saved, reason) = each(
      (List<u8>(), "it isn't a history"),
      (copy "Monday, room 4\n".bytes, "it isn't a history"),
      (copy whole[..whole.size - 1], "it's damaged or cut short"),
    )
    write_file("rooms.txt", saved)
    expect run_command("{each("fri", "out")} --history rooms.txt --seed 5")
      == refusal(1, "can't use the history rooms.txt: {reason}")
    expect read_file_bytes("rooms.txt") == saved
    expect files_in("fri").is_empty() and files_in("out").is_empty()
  })
}

test "a run that's refused records nothing" with scenarios {
  with_empty_folder(() => {
    if each(false, true) {
      expect run_command("mon --history log --questions 1").exit_code == 0
    }

    before = read_file_bytes("log")
    arguments =
      each("used", "used/notes", "nowhere/tue", "log", "out {one_fold_options} --questions 36")
    expect run_command("{arguments} --history log").exit_code == 1
    expect read_file_bytes("log") == before and files_in("out").is_empty()
  })
}

test "a refused run takes no sitting's number, and a reprint can't replace its pages"
    with scenarios {
  with_tool(() => {
    expect run_command("used --history log --seed 1")
      == refusal(1, "can't make used: it already exists")
    expect run_command("tue --history log --folds 2 --questions 1000 --seed 1") == CommandResult {
      stdout: "Wrote 1 paper of 1,000 questions, with --seed 1\nRecorded as sitting 1\n",
    }

    expect run_command("tue --history log --reprint 1")
      == refusal(1, "can't make tue: it already exists")
  })
}

test "whatever fails, no page goes unrecorded and no sitting is harmed" with scenarios {
  set_time_limit(120s)
  with_empty_folder(() => {
    options = "--history log --questions 1 --grid 4 --seed 1"
    if each(false, true) { expect run_command("mon {options}").exit_code == 0 }
    before = records_in("log")
    to = each("new", "out")
    exit_code = simulate(() => run_command("{to} {options}").exit_code)
    after = records_in("log")
    expect after.first_items(before.size) == before and after.size <= before.size + 1
    arrived = files_in(to).filter(name => name.ends_with(".html"))
    if exit_code == 0 { expect arrived == one_paper }
    if not arrived.is_empty() { expect after.size == before.size + 1 }

    // These are read now, since a power cut may yet take away what a killed run hadn't synced.
    first_written = Map.of(arrived, name => (copy name, contents("{to}/{name}")))
    expect run_command("next {options}").stdout.ends_with("sitting {after.size + 1}\n")
    if after.size > before.size {
      expect run_command("again --history log --reprint {after.size}").exit_code == 0
      for name in one_paper {
        page = contents("again/{name}")
        if first_written.get(name) is some(first) { expect page == first }
      }
    }
  })
}

test "two runs with one history take turns, even to start it" with scenarios {
  with_tool(() => {
    options = "--history log --questions 1 --grid 4 --seed 1"
    if each(false, true) { expect run_command("mon {options}").exit_code == 0 }
    check_concurrent("tue {options}", "wed {options}")
  })
}

test "a reprint is what was first written, whatever has been recorded since" with scenarios {
  with_empty_folder(() => {
    expect run_command("mon --history log {one_fold_options} --questions 20").exit_code == 0
    first =
      run_command("tue --history log {one_fold_options} --papers 2 --questions 5 --title Finals")
    expect run_command("wed --history log {one_fold_options} --questions 25 --recent 1").exit_code
      == 0
    before = read_file_bytes("log")
    to = each("new", "out")
    expect run_command("{to} --history log --reprint 2")
      == CommandResult { stdout: first.stdout.replace("Recorded as", "Reprinted") }
    expect files_in(to) == two_papers and read_file_bytes("log") == before
    for name in two_papers { expect contents("{to}/{name}") == contents("tue/{name}") }
  })
}

test "a reprint has its sitting's example" with scenarios {
  with_tool(() => {
    wrote = "Wrote 2 papers of 12 questions, with --seed 7\n"
    expect run_command("tue --history log --folds 2 --papers 2 --example --seed 7")
      == CommandResult { stdout: "{wrote}Recorded as sitting 1\n" }
    expect run_command("again --history log --reprint 1")
      == CommandResult { stdout: "{wrote}Reprinted sitting 1\n" }
    for name in two_papers {
      expect contents("again/{name}") == contents("tue/{name}")
      expect contents("again/{name}").contains("<h2>Example")
    }
  })
}

test "a reprint needs a recorded sitting and a folder that's free" with scenarios {
  with_tool(() => {
    expect run_command("mon --history log --questions 1").exit_code == 0
    for number in [2, 0, Int.min_value()] {
      expect run_command("out --history log --reprint={number}")
        == refusal(1, "can't use the history log: it has no sitting {number}")
    }

    expect run_command("out --history gone --reprint 1")
      == refusal(1, "can't use the history gone: no such file or folder")
    expect run_command("out --history used/notes --reprint 1")
      == refusal(1, "can't use the history used/notes: it isn't a history")
    expect run_command("used --history log --reprint 1")
      == refusal(1, "can't make used: it already exists")
    expect files_in("out").is_empty() and read_file("gone") is none
  })
}
