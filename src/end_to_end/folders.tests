// The output folder is filled whole or not at all, and nobody else's files are touched. Some of
// these tests save to a fake disk without running main.
import file_details
import io
import sim
import system { FakeDisk }
import unix { FakeProcess }
import server/scenarios {
  CommandResult, becomes_true, check_all_or_nothing, check_concurrent, main_host, read_file,
  read_file_bytes, run_command, set_disk_fault, start_command, write_file,
}
import ../folder
import ../pages
import ../remains { Remains }
import ../request { Request }
import ../sitting { Sitting }
import ./machine {
  contents, files_in, identity, markers, most_calls, one_paper, records_in, refusal, two_papers,
  with_empty_folder, with_tool,
}

fn small_sitting() -> Sitting {
  Sitting.compose(
    Request { paper_count: 2, questions_per_paper: 1, grid: 4, fold_count: 1, punch_count: 1 },
    1,
  )
}

fn save_small(to: Path) {
  var left = Remains {}
  folder.fill(to, edit left.pages, add => pages.each_file(small_sitting(), "Test", add))
}

// Which folders are accepted, and what they keep.

test "a run that's refused writes nothing" with scenarios {
  with_tool(() => {
    expect run_command("used --questions 1") == refusal(1, "can't make used: it already exists")
    expect run_command("out --grid 9") == refusal(2, "--grid must be 4 to 8 (see --help)")
    expect run_command("out --questions 0")
      == refusal(2, "--questions must be at least 1 (see --help)")
    expect run_command("out --grid 4 --folds 1 --questions 36") == refusal(
      1,
      "too few different questions: the 4 by 4 grid has 35 with 1 fold and 2 punches. "
        + "Ask for fewer, or change --grid, --folds or --punches",
    )
    expect contents("used/notes") == "mine"
    expect read_file("used/paper-1.html") is none and read_file("out/paper-1.html") is none
  })
}

test "a folder that has only a crashed run's UNFINISHED.txt is filled, and loses it"
    with scenarios {
  with_empty_folder(() => {
    write_file(
      "out/UNFINISHED.txt",
      "The run that was filling this folder hasn't finished, so papers or keys may be missing.\n"
        + "Print nothing from it. If the run has stopped, empty the folder before you use it again.\n",
    )
    expect run_command("out --seed 5")
      == CommandResult { stdout: "Wrote 1 paper of 12 questions, with --seed 5\n" }
    expect files_in("out") == one_paper
  })
}

test "someone else's UNFINISHED.txt is left alone" with scenarios {
  with_empty_folder(() => {
    write_file("out/UNFINISHED.txt", "Book room 4")
    expect run_command("out --questions 1") == refusal(1, "can't make out: it already exists")
    expect contents("out/UNFINISHED.txt") == "Book room 4"
  })
}

test "keys in a folder for the markers' group aren't opened to another group"
    with Fs, Disk, FileInfo, FileControl = FakeDisk.new(), Process = FakeProcess.new() {
  file_details.make_folder("out", 0o750)
  file_details.chown("out", none, markers)
  save_small("out")
  expect io.exists("out/key-1.html")
  expect file_details.metadata("out", follow: true)?.group == markers
}

test "an empty folder is filled and not replaced, whoever it's for and however it's named"
    with Fs, Disk, FileInfo, FileControl = FakeDisk.new(), Process = FakeProcess.new() {
  file_details.make_folder("out", 0o700)
  file_details.make_symlink("out", "link")
  file_details.chown("out", each(0, 1000), each(0, markers))
  file_details.chmod("out", each(0o700, 0o750, 0o755, 0o2770, 0o1777))
  before = identity("out")
  names: List<Path> = ["out", "out/", "out/.", "link"]
  save_small(names[each(0..4)])
  expect identity("out") == before
  expect io.list_names("out") == two_papers
}

// When the disk fails or the run is killed.

test "whatever fails, the folder is whole or missing" with scenarios {
  with_tool(() => check_all_or_nothing("out --papers 2 --questions 1 --grid 4 --seed 1"))
}

test "whatever fails in an empty folder, it has all its pages, none, or a warning" with scenarios {
  with_empty_folder(() => {
    options = "--papers 2 --questions 1 --grid 4 --seed 1"
    expect run_command("model {options}").exit_code == 0
    exit_code = simulate(() => run_command("out {options}").exit_code)
    saved = two_papers.filter(name => read_file("out/{name}") is not none)
    for name in saved { expect contents("out/{name}") == contents("model/{name}") }
    is_warned = read_file("out/UNFINISHED.txt") is not none
    expect saved.is_empty() or saved == two_papers or is_warned
    if exit_code == 0 { expect saved == two_papers and not is_warned }
    expect run_command("out {options}").exit_code == if saved.is_empty() { 0 } else { 1 }
  })
}

test "a run that fails without a crash leaves an empty folder empty, unless it only can't print"
    with scenarios {
  with_empty_folder(() => {
    command = "out --papers 2 --questions 1 --grid 4 --seed 1"
    run = simulate(except: [:crash, :power_loss], () => run_command(command))
    left = files_in("out")
    if run.stderr.contains("can't clear up") {
      // A second fault stopped it from taking its pages back.
      pages_left = two_papers.filter(name => left.has(name))
      expect pages_left.is_empty() or pages_left == two_papers or left.has("UNFINISHED.txt")
    } else if run.stderr.contains("can't write to standard output") {
      expect run.stderr.contains("the pages are all written to out")
      expect two_papers.all(name => left.has(name)) and not left.has("UNFINISHED.txt")
    } else if run.exit_code != 0 {
      expect left.is_empty()
    }
  })
}

test "whichever change to the disk fails, the folder ends up full or empty"
    with Fs, Disk, FileInfo, FileControl = FakeDisk.new(), Process = FakeProcess.new() {
  io.make_folders("out")
  Fs.failing_changes = [each(0..60)]
  save_small("out") catch _ {
    expect io.list_names("out").is_empty()
    return
  }

  expect io.list_names("out").filter(name => not name.starts_with(".")) == two_papers
}

test "an empty folder stays empty if the disk has no room for every file"
    with Fs, Disk, FileInfo, FileControl = FakeDisk.new(), Process = FakeProcess.new() {
  io.make_folders("out")
  Fs.free_bytes = each(0, 10_000, 20_000)
  expect save_small("out") fails _
  expect io.list_names("out").is_empty()
}

// When someone else uses the folder during the run.

test "two runs at once never mix their files" with scenarios {
  with_empty_folder(() => {
    command = "{each("new", "out")} --papers 2 --questions 1 --grid 4"
    check_concurrent("{command} --seed 1", "{command} --seed 2", busy: ["busy"])
  })
}

test "a run that fails doesn't take back a key that someone else has just put there"
    with Fs, Disk, FileInfo, FileControl = FakeDisk.new(), Process = FakeProcess.new() {
  io.make_folders("out")
  var left = Remains {}
  expect folder.fill("out", edit left.pages, add => {
    pages.each_file(small_sitting(), "Test", add)
    io.save("out/key-2.html", "theirs")
  }) fails _

  expect io.list_names("out") == ["key-2.html"] and io.read_text("out/key-2.html") == "theirs"
  expect left.pages is :absent
}

test "an empty folder that's made after the sitting is recorded is filled" with scenarios {
  with_tool(() => {
    process = start_command("mon --history log --papers 2 --seed 1")
    set_disk_fault(:slow(1s))
    expect becomes_true(1m, () => read_file_bytes("log") is not none)
    main_host().run_function(() => file_details.make_folder("mon", 0o750, durable: false))
    set_disk_fault(:ok)
    expect process.wait_for_exit(1m) == 0
    expect files_in("mon") == two_papers and records_in("log").size == 1
  })
}

test "whenever its folder is made, a run fills it if it's empty and else leaves it alone"
    with scenarios {
  set_time_limit(120s)
  with_tool(() => {
    options = "--questions 1 --grid 4 --seed 1"
    expect run_command("mon --history log {options}").exit_code == 0
    arguments = each(options, "--history log {options}", "--history log --reprint 1")
    is_empty = each(true, false)
    operation = each(1..=most_calls)
    (run, paused) = sim.pause_at_file_operation(
      operation,
      1m,
      () => run_command("tue {arguments}"),
      _ => main_host().run_function(() => {
        // It's too late if the run has made it.
        if io.exists("tue") { return none }
        file_details.make_folder("tue", 0o750)
        if not is_empty { io.save("tue/key-1.html", "theirs") }
        some(identity("tue"))
      }),
    )

    if operation == most_calls { expect paused is none }  // So no operation was left out.
    some(some(made)) = paused else return
    expect main_host().run_function(() => identity("tue")) == made
    added = records_in("log").size - 1
    if is_empty {
      expect run.exit_code == 0 and run.stderr == "" and files_in("tue") == one_paper
      expect added == if run.stdout.ends_with("Recorded as sitting 2\n") { 1 } else { 0 }
    } else {
      expect run.exit_code == 1 and run.stderr.starts_with("foldpunch: can't make tue: it already")
      expect files_in("tue") == ["key-1.html"] and contents("tue/key-1.html") == "theirs"
      expect not run.stderr.contains("pages")
      expect added == run.stderr.count("sitting 2 is recorded, and --reprint 2 can write it")
    }
  })
}
