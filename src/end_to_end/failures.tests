// A run that fails says what it left of its pages and its sitting.
import server/scenarios { CommandResult, main_host, run_command, start_command }
import ./machine { files_in, most_calls, one_paper, records_in, with_empty_folder, with_tool }

// A run with one paper makes fewer changes to the disk than this.
const most_changes = 100

type Fault = one_call_fails | disk_stops | disk_turns_read_only

// Runs the command with the fault starting at each call in turn.
fn run_on_faulty_disk(command: Str, fault: Fault) -> CommandResult {
  last = if fault is :disk_turns_read_only { most_changes } else { most_calls }
  passed = each(0..=last)

  // Each entry lets that many calls through, and then fails one.
  failing = [passed] + List.filled(if fault is :one_call_fails { 0 } else { 1000 }, 0)
  main_host().edit_disk(disk => match fault {
    :one_call_fails | :disk_stops => disk.failing_calls = failing
    :disk_turns_read_only => disk.failing_changes = failing
  })

  run = run_command(command)
  unused = main_host().edit_disk(disk => {
    replace(edit disk.failing_changes, []) + replace(edit disk.failing_calls, [])
  })

  if passed == last { expect unused.size == failing.size }  // So no call was left out.
  run
}

// Runs a command of each kind with this fault, and compares what it says with what it
// left. It may only be unsure of something that isn't so if a second fault kept it from looking.
fn check_what_is_told(fault: Fault) {
  options = "--questions 1 --grid 4 --seed 1"
  expect run_command("mon --history log {options}").exit_code == 0
  (arguments, file, number) = each(
    (options, "no-history", 1),
    ("--history first {options}", "first", 1),
    ("--history log {options}", "log", 2),
    ("--history log --reprint 1", "log", 1),
  )
  to = each("new", "out")
  run = run_on_faulty_disk("{to} {arguments}", fault)
  arrived = files_in(to).filter(name => one_paper.has(name))
  is_whole = arrived == one_paper
  if run.exit_code == 0 {
    expect is_whole
    return
  }

  told = run.stderr
  expect run.exit_code == 1 and run.stdout == ""
  if fault is :one_call_fails or not told.contains("there may be pages in {to}") {
    expect told.contains("the pages are all written to {to}") == is_whole
    expect told.contains("some pages are left in {to}") == (not is_whole and not arrived.is_empty())
  }

  if not is_whole and not arrived.is_empty() { expect files_in(to).has("UNFINISHED.txt") }

  is_recorded = records_in(file).size == number
  is_said = told.contains("sitting {number} is recorded")
  is_named = is_said or told.contains("sitting {number} may be recorded")
  if is_said or (is_named and fault is :one_call_fails) { expect is_recorded }

  // A reprint that fails before it starts on the pages has left nothing.
  if is_recorded and (not arguments.contains("--reprint") or not arrived.is_empty()) {
    expect is_named
  }

  expect told.contains("--reprint {number}")
    == (is_named and not told.contains("the pages are all written"))
}

test "a run that's recorded but has no room for its pages says how to get them" with scenarios {
  with_empty_folder(() => {
    main_host().edit_disk(disk => { disk.free_bytes = 50_000 })
    run = run_command("out --history log --seed 1")
    expect run.exit_code == 1 and run.stderr.contains("--reprint 1 can write it")
    expect files_in("out").is_empty() and records_in("log").size == 1
  })
}

test "a run that can't print says that its pages are written, and which sitting they are"
    with scenarios {
  with_tool(() => {
    expect run_command("mon --history log --questions 1").exit_code == 0
    (options, sitting_line) = each(
      ("--questions 1", ""),
      ("--questions 1 --history log", "foldpunch: sitting 2 is recorded\n"),
      ("--history log --reprint 1", "foldpunch: sitting 1 is recorded\n"),
    )
    process = start_command("out {options}")
    process.close_output()
    expect process.wait_for_exit(1m) == 1
    expect process.stderr().ends_with("foldpunch: the pages are all written to out\n{sitting_line}")
    expect files_in("out") == one_paper
  })
}

test "whichever call to the disk fails, a run says just what it left" with scenarios {
  set_time_limit(120s)
  with_empty_folder(() => check_what_is_told(:one_call_fails))
}

test "if the disk stops working at any call, a run says what it may have left" with scenarios {
  set_time_limit(120s)
  with_empty_folder(() => check_what_is_told(each(Fault.disk_stops, :disk_turns_read_only)))
}
