// The marker's key, and all its wording.
part of pages

// Returns the marker's key to a paper, which unfolds each sheet and explains each choice.
pub fn key(sitting: Sitting, number: Count, title: Str) -> Html {
  var answers = List<Html>(), sections = List<Html>()
  if sitting.example is some(example) { sections.push(key_section("Example", example)) }
  for at, question in sitting.paper(number) {
    answers.push("<span class=\"answer\">{at + 1}. <b>{letter(question.answer)}</b></span> ")
    sections.push(key_section("Question {at + 1}", question))
  }

  code = sitting.paper_code(number)
  document(
    "Key to {title}, paper {code}",
    """
      <header>
      <h1>Key to {title}</h1>
      <p>Paper {code}, made with seed {sitting.seed}. <b>Keep this and the seed from candidates.</b></p>
      <p>{answers}</p>
      <p>Each sheet is unfolded below, last fold first. In a wrong choice, a red dot is a hole that
      shouldn't be there, a ring is a hole that's missing, and a red line was mistaken for a crease.
      Two mistakes in one choice are given in the order of unfolding.</p>
      </header>
      {sections}
      """,
  )
}

fn key_section(heading: Str, question: Question) -> Html {
  var sheets = List<Picture>(), reasons = List<Html>()
  for at, choice in question.choices {
    caption = "{letter(at)} is {if at == question.answer { "right" } else { "wrong" }}"
    sheets.push(Picture { shapes: marked_choice(question, choice), caption })
    reasons.push("<li><b>{letter(at)}</b> {explain_choice(question, at)}</li>\n")
  }

  """
    <section>
    <h2>{heading}: {letter(question.answer)}</h2>
    {unfolding_row(question.puzzle)}
    {drawing.row(sheets, "The choices, with their errors marked")}
    <ul>
    {reasons}</ul>
    </section>

    """
}

fn marked_choice(question: Question, choice: Choice) -> Html {
  stack = question.puzzle.stack
  right = question.choices[question.answer].holes
  var shapes: List<Html> = [drawing.flat_sheet(stack.grid, choice.holes.intersection(right))]
  for mistake in choice.mistakes {
    if mistake.slip is :mirrored_in(line) {
      shapes.push(drawing.line_across(stack.rewound(mistake.step), line, "wrong-line"))
    }
  }

  shapes.push(drawing.circles(stack.grid, choice.holes.difference(right), "extra"))
  shapes.push(drawing.circles(stack.grid, right.difference(choice.holes), "missing"))
  "{shapes}"
}

// Says why the choice at this position is right or wrong.
fn explain_choice(question: Question, at: Size) -> Text {
  choice = question.choices[at]
  if at != question.answer {
    return choice.mistakes.map(mistake => explain_mistake(question.puzzle, mistake)).join(" ")
  }

  layers = question.puzzle.layers_punched().with_noun("layer", "layers")
  "Right: {layers} punched in all, so {choice.holes.size.with_noun("hole", "holes")}."
}

fn explain_mistake(puzzle: Puzzle, mistake: Mistake) -> Text {
  number = mistake.step + 1
  crease = line_name(puzzle.stack.folds[mistake.step].flap)
  :mirrored_in(line) = mistake.slip
    else return "Forgot fold {number}: the holes were not copied across its {crease} crease."

  mirror = line_name(line.flap)
  "Mirrored fold {number} the wrong way: the holes were copied across the paper's {mirror} middle "
    + "line, instead of across the {if mirror == crease { "off-center" } else { crease }} crease."
}

// Names the line that's at right angles to a direction.
table line_name(across: Direction) -> Str {
  :left or :right         => "vertical"
  :up or :down            => "horizontal"
  :up_left or :down_right => "rising diagonal"
  :up_right or :down_left => "falling diagonal"
}
