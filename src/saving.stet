// The three ways to fill an output folder. Each keeps `left` up to date, even if it fails.
import file_trees { TreeWriter }
import ./folder
import ./history { Record }
import ./history_file
import ./pages
import ./remains { Remains }
import ./request { Plan }
import ./sitting { Sitting }

// Makes a sitting without a history.
pub fn save(to: Path, edit left: Remains, plan: Plan) {
  sitting = Sitting.compose(plan.request, plan.seed)
  folder.fill(to, edit left.pages, add => pages.each_file(sitting, plan.title, add))
}

// The sitting is recorded after the folder has been accepted, so that a refusal records nothing,
// and before any page is written, so that no paper goes unrecorded.
pub fn save_and_record(to: Path, edit left: Remains, file: Path, plan: Plan) {
  claim before TreeWriter.add_file(_, _, _, _) { history_file.add_sitting returned _ }

  history_file.check_outside(file, to)

  // `fill` asks for the pages again if someone makes the folder meanwhile, or to see what a failure
  // left. Only its first request may add a sitting, so the record is kept for the others.
  var recorded: Record? = none
  folder.fill(to, edit left.pages, add => {
    if recorded is none {
      recorded = history_file.add_sitting(file, edit left.entry, plan)
    }

    record = recorded else panic("the sitting is recorded")
    record.pages.each_file(add)
  })
}

// Writes a recorded sitting's pages again, and returns its record.
pub fn reprint(to: Path, edit left: Remains, file: Path, number: Int) -> Record {
  record = history_file.read_sitting(file, number)
  folder.fill(to, edit left.pages, add => {
    // A reprint that's refused for its folder has left nothing, so it doesn't name its sitting.
    left.entry = :recorded(number)
    record.pages.each_file(add)
  })

  record
}
