// What the tests in this folder share. They run the real main on a simulated machine.
import file_details
import server/scenarios { CommandResult, main_host, read_file, read_file_bytes }
import ../history { History, Record }
import ../main

// The files that a run writes, sorted by name.
pub const one_paper: List<Text> = ["key-1.html", "paper-1.html"]
pub const two_papers: List<Text> = ["key-1.html", "key-2.html", "paper-1.html", "paper-2.html"]

// There are 35 questions of this kind.
pub const one_fold_options = "--grid 4 --folds 1"

// A run with one paper makes fewer calls to the disk than this.
pub const most_calls = 450

// The id of a group that may read the keys.
pub const markers = 50

// The machine starts with one folder, `used`, which has a file in it.
pub fn with_tool(scene: fn()) {
  scenarios.run(main.main, autostart: false, files: [("used/notes", "mine")], scene)
}

// This machine also has an empty folder, `out`.
pub fn with_empty_folder(scene: fn()) {
  with_tool(() => {
    main_host().edit_disk(disk => { disk.folders["out"] = true })
    scene()
  })
}

pub fn refusal(exit_code: Int, message: Str) -> CommandResult {
  CommandResult { exit_code, stderr: "foldpunch: {message}\n" }
}

pub fn contents(path: Str) -> Text { read_file(path) else panic("{path} is missing") }

// Returns the files in a folder and below it, hidden or not.
pub fn files_in(name: Str) -> List<Text> {
  var paths = List<Text>()
  main_host().edit_disk(disk => { paths = disk.files.keys() })
  paths.filter_map(path => Text(try path.strip_prefix("{name}/"))).sorted()
}

pub fn records_in(path: Str) -> List<Record> {
  saved = read_file_bytes(path) else return []
  History.decode(saved).records
}

// Returns what makes a file or a folder the one that its owner set up.
pub fn identity(path: Path) -> (Int, Int, Int, Int) {
  found = file_details.metadata(path, follow: true) else panic("it's missing")
  (found.inode, found.user, found.group, found.mode)
}
