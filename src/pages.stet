// The printable pages, as HTML files that need nothing else.
part key

import markup
import ./drawing { Picture }
import ./geometry { Direction, Point }
import ./mistakes { Choice, Mistake }
import ./puzzle { Puzzle }
import ./question { Question, letter }
import ./request { Count }
import ./sitting { Sitting }

const style: Html = embed "style.html"

// Calls `add` with the name and the contents of each paper and each key.
pub fn each_file<E>(sitting: Sitting, title: Str, add: fn(Str, Str) fails E) {
  for number in 1..=sitting.request.paper_count {
    add("paper-{number}.html", paper(sitting, number, title).text())
    add("key-{number}.html", key(sitting, number, title).text())
  }
}

// Returns the paper that a candidate is given.
pub fn paper(sitting: Sitting, number: Count, title: Str) -> Html {
  var sections = List<Html>()
  for at, question in sitting.paper(number) {
    sections.push(
      question_section(at + 1, question.puzzle, question.choices.map(choice => choice.holes))
    )
  }

  example: Html = if sitting.example is some(shown) { example_section(shown) } else { "" }
  code = sitting.paper_code(number)
  document(
    "{title}, paper {code}",
    """
      <header>
      <h1>{title}</h1>
      <p>Paper {code}, {sections.size.with_noun("question", "questions")}. Name: <span class="blank"></span></p>
      <p>A square sheet is folded along each dashed line in turn, as the arrow shows. The back of the
      sheet is darker than its front. Holes are then punched through every layer, at the black dots.
      The sheet is never turned or moved, and the faint grid shows where it lay when it was flat.</p>
      <p><b>Circle the letter of the one picture that shows the sheet when it is unfolded again.</b></p>
      </header>
      {example}{sections}
      """,
  )
}

// This isn't told which choice is right, so the paper can't mark it by accident.
fn question_section(number: Int, puzzle: Puzzle, choices: [Set<Point>]) -> Html {
  """
    <section>
    <h2>Question {number}</h2>
    {question_rows(puzzle, choices)}
    </section>

    """
}

fn example_section(example: Question) -> Html {
  """
    <section>
    <h2>Example</h2>
    {question_rows(example.puzzle, example.choices.map(choice => choice.holes))}
    {unfolding_row(example.puzzle)}
    <p>The answer is {letter(example.answer)}.</p>
    </section>

    """
}

fn question_rows(puzzle: Puzzle, choices: [Set<Point>]) -> Html {
  var steps = List<Picture>()
  for step, fold in puzzle.stack.folds {
    steps.push(Picture {
      shapes: drawing.folding(puzzle.stack.rewound(step), fold),
      caption: "Fold {step + 1}",
    })
  }

  steps.push(Picture { shapes: drawing.punched(puzzle), caption: "Punch" })
  sheets = List.filled_by(choices.size, at => Picture {
    shapes: drawing.flat_sheet(puzzle.stack.grid, choices[at]),
    caption: letter(at),
  })

  """
    {drawing.row(steps, "The folds and punches")}
    {drawing.row(sheets, "The choices")}
    """
}

fn unfolding_row(puzzle: Puzzle) -> Html {
  var steps: List<Picture> = [Picture { shapes: drawing.punched(puzzle), caption: "Punched" }]
  for step, fold in reverse puzzle.stack.folds {
    opened = puzzle.opened_to(step)
    steps.push(Picture {
      shapes: "{drawing.punched(opened)}{drawing.crease(opened.stack, fold)}",
      caption: "Open fold {step + 1}",
    })
  }

  drawing.row(steps, "The sheet as it is unfolded")
}

fn document(title: Str, body: Html) -> Html {
  """
    <!doctype html>
    <html lang="en">
    <head><meta charset="utf-8"><meta name="viewport" content="width=device-width"><title>{title}</title>
    {style}</head>
    <body>
    {body}</body>
    </html>

    """
}
