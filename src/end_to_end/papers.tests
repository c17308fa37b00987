// The papers and keys that a run writes.
import server/scenarios { CommandResult, read_file, run_command }
import ./machine { contents, with_tool }

// Returns the code that's printed at the top of a paper or a key.
fn code_on(path: Str) -> Text {
  page = contents(path)
  (_, some(rest)) = page.cut_text("<p>Paper ") else panic("{path} has no code")
  rest.cut(',').0
}

// Returns the example, if there is one, and then the numbered questions.
fn sections_in(path: Str) -> List<Text> {
  page = contents(path)
  page.split_text("<section>").filter_map(part => {
    (inside, rest) = part.cut_text("</section>")
    if rest is none { none } else { some(Text(inside)) }
  })
}

test "it writes the papers that were asked for" with scenarios {
  with_tool(() => {
    expect run_command("out --papers 2 --questions 3 --folds 2 --grid 4 --seed 5")
      == CommandResult { stdout: "Wrote 2 papers of 3 questions, with --seed 5\n" }
    expect contents("out/paper-2.html").count("<section>") == 3
    expect contents("out/paper-2.html").count(">Fold 2<") == 3
    expect read_file("out/paper-3.html") is none
  })
}

test "each run is fresh, unless it's given the seed that another printed" with scenarios {
  with_tool(() => {
    (_, some(seed)) = run_command("a --folds 1").stdout.trim().cut_last(' ') else panic("no seed")
    expect run_command("b --folds 1").exit_code == 0
    expect run_command("c --folds 1 --seed {seed}").exit_code == 0
    expect contents("a/paper-1.html") != contents("b/paper-1.html")
    expect contents("a/paper-1.html") == contents("c/paper-1.html")
    expect not contents("a/paper-1.html").contains(seed)
  })
}

test "a seed may be negative, and a paper may have just one question" with scenarios {
  with_tool(() => {
    expect run_command("one --questions 1 --title 'R&D intake' --seed=-3")
      == CommandResult { stdout: "Wrote 1 paper of 1 question, with --seed -3\n" }
  })
}

test "the title is escaped" with scenarios {
  with_tool(() => {
    expect run_command("out --questions 1 --title '<R&D>'").exit_code == 0
    expect contents("out/paper-1.html").contains("<h1>&lt;R&amp;D&gt;</h1>")
  })
}

test "a paper doesn't have the code of another paper's key" with scenarios {
  with_tool(() => {
    expect run_command("a --seed 28 --grid 6 --punches 1").exit_code == 0
    expect run_command("b --seed 28 --grid 7 --punches 2").exit_code == 0
    expect code_on("a/paper-1.html") == code_on("a/key-1.html")
    expect code_on("a/paper-1.html") != code_on("b/key-1.html")
  })
}

test "--example adds an example to the same twelve questions" with scenarios {
  with_tool(() => {
    wrote = CommandResult { stdout: "Wrote 1 paper of 12 questions, with --seed 5\n" }
    expect run_command("mon --example --seed 5") == wrote
    expect run_command("plain --seed 5") == wrote
    for name in ["paper-1.html", "key-1.html"] {
      shown = sections_in("mon/{name}")
      expect shown.size == 13 and shown[0].contains("<h2>Example")
      expect shown[1..] == sections_in("plain/{name}")
      expect not contents("plain/{name}").contains("Example")
    }
  })
}
