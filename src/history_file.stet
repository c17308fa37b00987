// Keeps a history in a file, which is only ever replaced whole.
import io
import ./history { Flaw, History, Record }
import ./links
import ./remains { Entry }
import ./sitting { Count, Request, TooFewQuestions }

pub data Unusable { message: Text }

pub fn unusable(path: Path, reason: Str) -> Unusable {
  Unusable { message: "can't use the history {path}: {reason}" }
}

// Whether the file is in this folder, or would be once it's started.
pub fn is_in(path: Path, folder: Path) -> Bool {
  if io.is_within(path, folder) { return true }

  // That doesn't follow a link to a missing file, but a save does.
  links.leads_into(path, folder) catch e { fail unusable(path, "{e.reason}") }
}

// Another run started the file while this one waited for its turn.
type Overtaken {}

// Makes the next sitting, and returns it once it's safely in the file. It sets `entry` to what the
// file has of it, even if it fails.
pub fn add_sitting(
  path: Path,
  edit entry: Entry,
  request: Request,
  seed: Int,
  title: Str,
  recent: Count?,
) -> Record {
  var changed: List<u8>? = none
  update(path, edit changed, saved => {
    var history = if saved is some(bytes) { History.decode(bytes) } else { History.new() }
    history.add_sitting(request, seed, title, recent)
    history.encode()
  }) catch e {
    // A save can fail after it has replaced the file.
    if changed is some(bytes) {
      (number, record) = last_sitting(bytes)
      if may_have(path, number, record) { entry = :possible(number) }
    }

    match e {
      io.Error(failure) => fail unusable(path, "{failure.reason}")
      Flaw(flaw) => fail unusable(path, flaw.message)
      TooFewQuestions(shortage) => fail shortage
    }
  }

  (number, record) = last_sitting(changed else panic("the file was changed"))
  entry = :recorded(number)
  record
}

fn last_sitting(encoded: [u8]) -> (Int, Record) {
  history = History.decode(encoded) catch _ { panic("a history reads back") }
  (history.records.size, history.records[history.records.size - 1])
}

// It's only false if the file is seen not to have this sitting.
fn may_have(path: Path, number: Int, record: Record) -> Bool {
  (io.exists(path) and History.decode(io.read(path)).sitting(number) == record) catch _ { true }
}

// Returns a recorded sitting. It needs no turn, since it sees the file from before a change or
// after.
pub fn read_sitting(path: Path, number: Int) -> Record {
  history = load(path) catch e {
    match e {
      io.Error(failure) => fail unusable(path, "{failure.reason}")
      Flaw(flaw) => fail unusable(path, flaw.message)
    }
  }

  history.sitting(number) else fail unusable(path, "it has no sitting {number}")
}

fn load(path: Path) -> History {
  // A pipe or a device might never end.
  if io.stat(path) is some(found) and found.kind != :file { fail Flaw.not_a_history }
  saved = io.read(path)

  // The run that saved it may have been killed first, and papers mustn't outlast their record.
  io.sync_parent(path)
  History.decode(saved)
}

// Changes the file in its turn, and sets `changed` to what it tried to save. A new file is private,
// and an existing one keeps its group and permissions.
fn update(
  path: Path,
  edit changed: List<u8>?,
  change: pure fn([u8]?) -> List<u8> fails Flaw | TooFewQuestions,
) {
  if io.stat(path) is none {
    {
      io.update_private(path, f: saved => {
        if saved is not none { fail Overtaken {} }
        bytes = change(none)
        changed = bytes
        bytes
      })

      return
    } catch Overtaken {} {}
  }

  io.update(path, f: saved => {
    if saved is none { fail io.error(path, :missing) }
    bytes = change(saved)
    changed = bytes
    bytes
  })
}
