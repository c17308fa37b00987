// Puts a sitting's pages in the output folder, whole or not at all.
import error
import file_trees { TreeWriter }
import io
import system { FsError }
import ./remains { PagesLeft }

const tree_options = system.TreeOptions {
  max_total_bytes: Size.largest(),
  max_entries: Size.largest(),
  mode: 0o666,
}

const warning_name = "UNFINISHED.txt"
const warning = """
  The run that was filling this folder hasn't finished, so papers or keys may be missing.
  Print nothing from it. If the run has stopped, empty the folder before you use it again.

  """

// Saves pages in a folder that's new or empty, and sets `left` to what's there of them, even if it
// fails. `each_page` gives their names and contents. It's first called once the folder has been
// accepted, and has to give the same pages if it's called again.
pub fn fill<E>(
  folder: Path,
  edit left: PagesLeft,
  each_page: fn(fn(Str, Str) fails error.Error) fails E | error.Error,
) {
  var is_staged = false
  save_tree(folder, (edit tree) => {
    each_page((name, contents) => tree.add_file(name, fill: add => add(contents)))
    is_staged = true
  }) catch e {
    // A failure doesn't say how far a faulty disk got.
    if is_staged {
      left = look_for_pages(folder, each_page) catch _ { :unknown }
    }

    fail e
  }

  left = :whole
}

fn save_tree<E>(folder: Path, add_pages: fn(edit TreeWriter) fails E | error.Error) {
  if is_folder(folder) { return fill_in_place(folder, add_pages) }
  file_trees.save_tree_with(
    folder, tree_options, add_pages,
  ) catch error.Error { code: "exists", .. } {
    // Someone may have made it since, and the run's questions may be used up by now.
    if not is_folder(folder) { fail FsError.exists }
    fill_in_place(folder, add_pages)
  }
}

fn is_folder(path: Path) -> Bool { io.stat(path)?.kind == :folder }

fn look_for_pages<E>(
  path: Path,
  each_page: fn(fn(Str, Str) fails error.Error) fails E | error.Error,
) -> PagesLeft {
  if not is_folder(path) { return :absent }
  folder = io.Folder.open_to_read(path)
  var are_there = List<Bool>()
  each_page((name, contents) => {
    are_there.push(has_page(folder, name, contents) catch e { fail e.error() })
  })

  if not are_there.has(true) { :absent } else if are_there.has(false) { :partial } else { :whole }
}

// Another run's page may have the same name.
fn has_page(folder: io.Folder, name: Str, contents: Str) -> Bool {
  folder.stat(name)?.kind == :file and folder.read(name) == contents.bytes
}

// A folder that's there already is never replaced, since its group and its access list say who may
// read the keys. So its pages arrive one by one, and a warning stands there until they all have.
fn fill_in_place<E>(path: Path, add_pages: fn(edit TreeWriter) fails E | error.Error) {
  // Any files in it may be the keys to papers that are already printed. The lock keeps another
  // run's files from being mixed with these.
  folder = io.Folder.open_to_edit(path)
  _lock = folder.lock(0s)
  if not folder.list_names().all(name => is_left_by_crash(folder, name)) { fail FsError.exists }

  var page_names = List<Text>()
  {
    folder.save(warning_name, warning)
    _ = file_trees.save_tree_into(path, tree_options, :fail, none, (staging, name, _) => {
      file_trees.save_tree_in_with(staging, name, tree_options, add_pages)

      // A file that someone else has put here meanwhile isn't this run's to take back.
      page_names = staging.list_names(name).filter(page => not folder.exists(page))
      []
    })

    folder.remove(warning_name)
  } catch e {
    take_back(folder, page_names) catch also { Log.line("foldpunch: can't clear up: {also}") }
    fail e
  }
}

// Whether a run that was killed before any page arrived could have left this.
fn is_left_by_crash(folder: io.Folder, name: Str) -> Bool {
  file_trees.is_unfinished(name) or (name == warning_name and folder.read(name) == warning.bytes)
}

// Empties the folder again. The warning goes last, so it stays if any page does.
fn take_back(folder: io.Folder, page_names: [Text]) {
  // The failure may have come just after the warning was removed.
  if not page_names.is_empty() and not folder.exists(warning_name) {
    folder.save(warning_name, warning, durable: false)
  }

  for name in page_names { folder.remove(name, durable: false) }
  _ = file_trees.remove_stale_trees_in(folder)
  for name in folder.list_names() {
    if file_trees.is_unfinished(name) { folder.remove(name, durable: false) }
  }

  // A disk that can't sync may be why the run failed, and its folder has to be emptied too.
  folder.sync() catch _ {}
  folder.remove(warning_name)
}
