import random
import ./geometry { Fold }
import ./mistakes { Choice, Mistake }
import ./question { Question, letter }
import ./request { Request }
import ./samples { puzzle_of }
import ./sitting { Sitting }
import ./tricks { Tally }

fn folded_in_half() -> Question {
  var rng = random.new(1)
  Question.of(puzzle_of(4, [(:right, 0)], [(-3, -1)]), Tally.new(), edit rng)
    else panic("it's fair")
}

test "the key names the answer, and gives each choice its own reason" {
  question = folded_in_half()
  section = key_section("Question 7", question).into_text()
  right = letter(question.answer)
  expect section.contains("<h2>Question 7: {right}</h2>")
  expect section.contains("<li><b>{right}</b> Right: 2 layers punched in all, so 2 holes.</li>")
  forgetful =
    question.choices.find_where(choice => choice.holes.size == 1) else panic("none forgets")
  expect section.contains("<li><b>{letter(forgetful)}</b> Forgot fold 1:")
  expect section.count("Mirrored fold 1 the wrong way") == 3
}

test "the key marks the extra holes, the missing ones and the wrong lines" {
  section = key_section("Question 1", folded_in_half()).into_text()
  expect [`"extra"`, `"missing"`, `"wrong-line"`].map(class => section.count(class)) == [3, 4, 3]
}

test "the key draws both wrong lines of a choice, in the order of unfolding" {
  var rng = random.new(1)
  puzzle = puzzle_of(4, [(:right, 0), (:up_left, 4)], [(-1, -1)])
  question = Question.of(puzzle, Tally.new(), edit rng) else panic("it's fair")
  choice = Choice {
    holes: Set(),
    mistakes: [
      Mistake { step: 1, slip: :mirrored_in(Fold { flap: :right, offset: -2 }) },
      Mistake { step: 0, slip: :mirrored_in(Fold { flap: :down, offset: 0 }) },
    ],
  }

  expect marked_choice(question, choice)
    .text()
    .contains(
      `<line class="wrong-line" x1="-420" y1="840" x2="-420" y2="-840"/>`
        + `<line class="wrong-line" x1="840" y1="0" x2="-840" y2="0"/>`
    )
}

test "a paper has its key's code, and none of its marks" {
  request = Request {
    paper_count: 2,
    questions_per_paper: 2,
    grid: 4,
    fold_count: 2,
    punch_count: 1,
  }

  sitting = Sitting.compose(request, 123456789)
  (given, kept) = (paper(sitting, 2, "Test").into_text(), key(sitting, 2, "Test").into_text())
  expect given.contains("Paper {sitting.code}-2,") and kept.contains("Paper {sitting.code}-2,")
  secret = each("123456789", `"extra"`, `"missing"`, "is right", "Forgot")
  expect kept.contains(secret) and not given.contains(secret)
}

test "the example is drawn like a question, then unfolded as in its key, and then answered" {
  question = folded_in_half()
  asked = question_section(1, question.puzzle, question.choices.map(choice => choice.holes))
  unfolding = unfolding_row(question.puzzle).into_text()
  expect key_section("Example", question).text().contains(unfolding)
  expect example_section(question).text() == asked.text()
    .replace("Question 1", "Example")
    .replace(
      "</section>",
      "{unfolding}\n<p>The answer is {letter(question.answer)}.</p>\n</section>",
    )
}

test "an example comes before question 1 on each paper and key, and adds nothing else" {
  request = Request {
    paper_count: 2,
    questions_per_paper: 2,
    grid: 4,
    fold_count: 2,
    punch_count: 1,
  }

  plain = Sitting.compose(request, 1)
  shown = Sitting.compose(Request { ..request, has_example: true }, 1)
  example = shown.example else panic("it has an example")
  number = each(1, 2)
  (without, within, section) = each(
    (paper(plain, number, "Test"), paper(shown, number, "Test"), example_section(example)),
    (key(plain, number, "Test"), key(shown, number, "Test"), key_section("Example", example)),
  )
  expect within.text() == without.text()
    .replace(plain.code, shown.code)
    .replace("</header>\n", "</header>\n{section.text()}")
}
