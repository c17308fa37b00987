// A history is never kept in the output folder, whatever links lead there.
import file_details
import io
import sim
import system
import server/scenarios { main_host, read_file_bytes, run_command }
import ./machine { files_in, one_paper, records_in, refusal, with_empty_folder, with_tool }

fn make_link(at: Str, target: Str) {
  main_host().run_function(() => {
    file_details.make_symlink(system.any_path(target), system.any_path(at))
  })
}

// The ways for a link in links/ to name a path in the working folder.
table Route          | prefix: Str {
  relative           | "../"
  absolute           | "/here/"
  by_a_folder_link   | "../top/"
  through_the_output | "../out/../"
}

test "a history has to be in a folder that exists, and not in the output folder" with scenarios {
  with_empty_folder(() => {
    (file, reason) = each(
      ("nowhere/log", "no such file or folder"),
      ("out/key-1.html", "it's in the output folder"),
    )
    expect run_command("out --history {file}")
      == refusal(1, "can't use the history {file}: {reason}")
    expect files_in("out").is_empty() and read_file_bytes(file) is none
  })
}

test "a history can't be in an output folder that isn't made yet" with scenarios {
  with_tool(() => {
    expect run_command("wed --history wed/used --seed 1")
      == refusal(1, "can't use the history wed/used: it's in the output folder")
    expect files_in("wed").is_empty()
  })
}

test "a link doesn't get a history into the output folder, even one that isn't made yet"
    with scenarios {
  with_empty_folder(() => {
    to = each("out", "new")
    (file, target) =
      each(("log", "{to}/log"), ("used/log", "../{to}/log"), ("used/log", "/here/{to}/log"))
    make_link(file, target)
    expect run_command("{to} --history {file} --seed 1")
      == refusal(1, "can't use the history {file}: it's in the output folder")
    expect files_in(to).is_empty()
  })
}

test "longer ways into an output folder that isn't made yet are refused too" with scenarios {
  with_tool(() => {
    make_link("first", "second")
    make_link("second", "new/log")
    make_link("door", "new")
    (file, reason) = each(("first", "access is denied"), ("door/log", "no such file or folder"))
    run = run_command("new --history {file}")
    expect run.exit_code == 1 and run.stderr.ends_with("can't use the history {file}: {reason}\n")
    expect files_in("new").is_empty()
  })
}

test "whatever links lead to a history, it's refused just when it would be in the output folder"
    with scenarios {
  with_empty_folder(() => {
    main_host().edit_disk(disk => { disk.folders["links"] = true })
    make_link("top", ".")
    make_link("door", "out")
    (place, is_inside) =
      each(("out/log", true), ("door/log", true), ("outside", false), ("used/log", false))
    route = each(Route.all)
    var file = Text(place)
    for at in 0..each(0, 1, 3) {
      make_link("links/{at}", "{route.prefix}{file}")
      file = "links/{at}"
    }

    run = run_command("{each("out", "door")} --history {file} --questions 1 --grid 4")
    if is_inside {
      expect run == refusal(1, "can't use the history {file}: it's in the output folder")
      expect files_in("out").is_empty()
    } else {
      expect run.exit_code == 0 and records_in(place).size == 1
      expect files_in("out") == one_paper
    }
  })
}

test "a history stays out of an output folder that's made at any moment, whatever leads there"
    with scenarios {
  with_tool(() => {
    make_link("door", "new")
    make_link("link", "new/log")
    file = each("new/log", "door/log", "link")
    operation = each(1..=60)
    (run, paused) = sim.pause_at_file_operation(
      operation,
      1m,
      () => run_command("new --history {file} --questions 1 --grid 4"),
      _ => main_host().run_function(() => io.make_folders("new")),
    )

    expect run.exit_code == 1 and files_in("new").is_empty()
    if operation == 60 { expect paused is none }  // So no operation was left out.
  })
}
