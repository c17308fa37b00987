// These tests run the real main on a simulated machine, or its saving on a fake disk.
import file_details
import system { FakeDisk }
import unix { FakeProcess }
import server/scenarios {
  CommandResult, check_all_or_nothing, check_concurrent, main_host, read_file, run_command,
}

fn with_tool(scene: fn()) {
  scenarios.run(main, autostart: false, files: [("used/notes", "mine")], scene)
}

fn contents(path: Str) -> Text { read_file(path) else panic("{path} is missing") }

fn refusal(exit_code: Int, message: Str) -> CommandResult {
  CommandResult { exit_code, stderr: "foldpunch: {message}\n" }
}

test "it writes the papers that were asked for" with scenarios {
  with_tool(() => {
    expect run_command("out --papers 2 --questions 3 --folds 2 --grid 4 --seed 5")
      == CommandResult { stdout: "Wrote 2 papers of 3 questions, with --seed 5\n" }
    expect contents("out/paper-2.html").count("<section>") == 3
    expect contents("out/paper-2.html").count(">Fold 2<") == 3
    expect read_file("out/paper-3.html") is none
  })
}

test "each run is fresh, unless it's given the seed that another printed" with scenarios {
  with_tool(() => {
    (_, some(seed)) = run_command("a --folds 1").stdout.trim().cut_last(' ') else panic("no seed")
    expect run_command("b --folds 1").exit_code == 0
    expect run_command("c --folds 1 --seed {seed}").exit_code == 0
    expect contents("a/paper-1.html") != contents("b/paper-1.html")
    expect contents("a/paper-1.html") == contents("c/paper-1.html")
    expect not contents("a/paper-1.html").contains(seed)
  })
}

test "the title is escaped" with scenarios {
  with_tool(() => {
    expect run_command("out --questions 1 --title '<R&D>'").exit_code == 0
    expect contents("out/paper-1.html").contains("<h1>&lt;R&amp;D&gt;</h1>")
  })
}

test "a run that's refused writes nothing" with scenarios {
  with_tool(() => {
    expect run_command("used --questions 1") == refusal(1, "can't make used: it already exists")
    expect run_command("out --grid 9") == refusal(2, "--grid must be 4 to 8 (see --help)")
    expect run_command("out --questions 0")
      == refusal(2, "--questions must be at least 1 (see --help)")
    expect run_command("out --grid 4 --folds 1 --questions 36") == refusal(
      1,
      "too few different questions: the 4 by 4 grid has 35 with 1 fold and 2 punches. "
        + "Ask for fewer, or change --grid, --folds or --punches",
    )
    expect contents("used/notes") == "mine"
    expect read_file("used/paper-1.html") is none and read_file("out/paper-1.html") is none
  })
}

test "the default options don't have enough for 105 papers" with scenarios {
  with_tool(() => {
    expect run_command("over --papers 105 --seed 6") == refusal(
      1,
      "too few different questions: the 6 by 6 grid has 418 with 1 fold and 2 punches. "
        + "Ask for fewer, or change --grid, --folds or --punches",
    )
  })
}

test "whatever fails, the folder is whole or missing" with scenarios {
  with_tool(() => check_all_or_nothing("out --papers 2 --questions 1 --grid 4 --seed 1"))
}

fn with_empty_folder(scene: fn()) {
  with_tool(() => {
    main_host().edit_disk(disk => { disk.folders["out"] = true })
    scene()
  })
}

test "whatever fails in an empty folder, each file is whole, and success means all" with scenarios {
  with_empty_folder(() => {
    options = "--papers 2 --questions 1 --grid 4 --seed 1"
    expect run_command("model {options}").exit_code == 0
    exit_code = simulate(() => run_command("out {options}").exit_code)
    saved = small_sitting_files.filter(name => read_file("out/{name}") is not none)
    for name in saved { expect contents("out/{name}") == contents("model/{name}") }
    if exit_code == 0 { expect saved == small_sitting_files }
    expect run_command("out {options}").exit_code == if saved.is_empty() { 0 } else { 1 }
  })
}

test "two runs at once never mix their files" with scenarios {
  with_empty_folder(() => {
    command = "{each("new", "out")} --papers 2 --questions 1 --grid 4"
    check_concurrent("{command} --seed 1", "{command} --seed 2", busy: ["busy"])
  })
}

// Returns the code that's printed at the top of a paper or a key.
fn code_on(path: Str) -> Text {
  page = contents(path)
  (_, some(rest)) = page.cut_text("<p>Paper ") else panic("{path} has no code")
  rest.cut(',').0
}

test "a paper doesn't have the code of another paper's key" with scenarios {
  with_tool(() => {
    expect run_command("a --seed 28 --grid 6 --punches 1").exit_code == 0
    expect run_command("b --seed 28 --grid 7 --punches 2").exit_code == 0
    expect code_on("a/paper-1.html") == code_on("a/key-1.html")
    expect code_on("a/paper-1.html") != code_on("b/key-1.html")
  })
}

fn small_sitting() -> Sitting {
  Sitting.compose(
    Request { paper_count: 2, questions_per_paper: 1, grid: 4, fold_count: 1, punch_count: 1 },
    1,
  )
}

const markers = 50

test "keys in a folder for the markers' group aren't opened to another group"
    with Fs, Disk, FileInfo, FileControl = FakeDisk.new(), Process = FakeProcess.new() {
  file_details.make_folder("out", 0o750)
  file_details.chown("out", none, markers)
  save("out", small_sitting(), "Test")
  expect io.exists("out/key-1.html")
  expect file_details.metadata("out", follow: true)?.group == markers
}

// Returns what makes a folder the one that its owner set up.
fn identity(folder: Path) -> (Int, Int, Int, Int) {
  found = file_details.metadata(folder, follow: true) else panic("the folder is missing")
  (found.inode, found.user, found.group, found.mode)
}

const small_sitting_files: List<Text> = ["key-1.html", "key-2.html", "paper-1.html", "paper-2.html"]

test "an empty folder is filled and not replaced, whoever it's for and however it's named"
    with Fs, Disk, FileInfo, FileControl = FakeDisk.new(), Process = FakeProcess.new() {
  file_details.make_folder("out", 0o700)
  file_details.make_symlink("out", "link")
  file_details.chown("out", each(0, 1000), each(0, markers))
  file_details.chmod("out", each(0o700, 0o750, 0o755, 0o2770, 0o1777))
  before = identity("out")
  names: List<Path> = ["out", "out/", "out/.", "link"]
  save(names[each(0..4)], small_sitting(), "Test")
  expect identity("out") == before
  expect io.list_names("out") == small_sitting_files
}

test "an empty folder stays empty if the disk has no room for every file"
    with Fs, Disk, FileInfo, FileControl = FakeDisk.new(), Process = FakeProcess.new() {
  io.make_folders("out")
  Fs.free_bytes = each(0, 10_000, 20_000)
  expect save("out", small_sitting(), "Test") fails _
  expect io.list_names("out").is_empty()
}
