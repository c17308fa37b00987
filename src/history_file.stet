// Keeps a history in a file, which is only ever replaced whole.
import io
import ./history { Flaw, History, Record }
import ./links
import ./remains { Entry }
import ./request { Plan }

pub data Unusable { message: Text }

fn unusable(path: Path, reason: Str) -> Unusable {
  Unusable { message: "can't use the history {path}: {reason}" }
}

// Runs `work`, and puts any fault of the disk or of the file's contents down to the history.
fn using_history<T, E>(path: Path, work: fn() -> T fails E | io.Error | Flaw) -> T {
  {
    work() catch Flaw(flaw) { fail unusable(path, flaw.message) }
  } catch io.Error(failure) {
    fail unusable(path, "{failure.reason}")
  }
}

// Refuses a file that's in the output folder, or would be once it's started. There, it would be
// cleared out with the pages.
pub fn check_outside(path: Path, output: Path) {
  // `is_within` doesn't follow a link to a missing file, but a save does.
  if io.is_within(path, output) or using_history(path, () => links.leads_into(path, output)) {
    fail unusable(path, "it's in the output folder")
  }
}

// A sitting that a run has made, and has saved or tried to.
type NewSitting { number: Int, record: Record }

// Makes the next sitting, and returns it once it's safely in the file. It sets `entry` to what the
// file has of it, even if it fails.
pub fn add_sitting(path: Path, edit entry: Entry, plan: Plan) -> Record {
  var made: NewSitting? = none
  using_history(path, () => add_in_turn(path, plan, edit made)) catch e {
    // A save can fail after it has replaced the file.
    if made is some(sitting) and may_have(path, sitting) { entry = :possible(sitting.number) }
    fail e
  }

  sitting = made.take() else panic("a sitting was saved")
  entry = :recorded(sitting.number)
  sitting.record
}

// It's only false if the file is seen not to have this sitting.
fn may_have(path: Path, sitting: NewSitting) -> Bool {
  {
    io.exists(path) and History.decode(io.read(path)).sitting(sitting.number) == sitting.record
  } catch _ {
    true
  }
}

// Another run started the file while this one waited for its turn.
type Overtaken {}

// A sitting depends on those before it, so it can only be made during this run's turn at the file.
// It's handed out through `made`, since it's needed even if the save then fails.
fn add_in_turn(path: Path, plan: Plan, edit made: NewSitting?) {
  // A new file is private.
  if io.stat(path) is none {
    {
      return io.update_private(path, f: saved => {
        if saved is not none { fail Overtaken {} }
        encode_with_next(History.new(), plan, edit made)
      })
    } catch Overtaken {} {}
  }

  // An existing one keeps its group and permissions.
  io.update(path, f: saved => {
    bytes = saved else fail io.error(path, :missing)
    encode_with_next(History.decode(bytes), plan, edit made)
  })
}

// Makes the history's next sitting, and returns the bytes to save.
fn encode_with_next(take history: History, plan: Plan, edit made: NewSitting?) -> List<u8> {
  history.add_sitting(plan.request, plan.seed, plan.title, plan.recent)
  number = history.records.size
  made = NewSitting { number, record: history.records[number - 1] }
  history.encode()
}

// Returns a recorded sitting. It needs no turn, since it sees the file from before a change or
// after.
pub fn read_sitting(path: Path, number: Int) -> Record {
  history = using_history(path, () => load(path))
  history.sitting(number) else fail unusable(path, "it has no sitting {number}")
}

fn load(path: Path) -> History {
  // A pipe or a device might never end.
  if io.stat(path) is some(found) and found.kind != :file { fail Flaw.not_a_history }
  saved = io.read(path)

  // The run that saved it may have been killed first, and papers mustn't outlast their record.
  io.sync_parent(path)
  History.decode(saved)
}
