import random
import ./question { Question, letter }
import ./request { Request }
import ./samples { puzzle_of }
import ./sitting { Sitting }
import ./tricks { Tally }

fn folded_in_half() -> Question {
  var rng = random.new(1)
  Question.of(puzzle_of(4, [(:right, 0)], [(-3, -1)]), Tally.new(), edit rng)
    else panic("it's fair")
}

test "a paper has its key's code, and none of its marks" {
  request = Request {
    paper_count: 2,
    questions_per_paper: 2,
    grid: 4,
    fold_count: 2,
    punch_count: 1,
  }

  sitting = Sitting.compose(request, 123456789)
  (given, kept) = (paper(sitting, 2, "Test").into_text(), key(sitting, 2, "Test").into_text())
  expect given.contains("Paper {sitting.code}-2,") and kept.contains("Paper {sitting.code}-2,")
  secret = each("123456789", `"extra"`, `"missing"`, "is right", "Forgot")
  expect kept.contains(secret) and not given.contains(secret)
}

test "the example is drawn like a question, then unfolded as in its key, and then answered" {
  question = folded_in_half()
  asked = question_section(1, question.puzzle, question.choices.map(choice => choice.holes))
  unfolding = unfolding_row(question.puzzle).into_text()
  expect key_section("Example", question).text().contains(unfolding)
  expect example_section(question).text() == asked.text()
    .replace("Question 1", "Example")
    .replace(
      "</section>",
      "{unfolding}\n<p>The answer is {letter(question.answer)}.</p>\n</section>",
    )
}

test "an example comes before question 1 on each paper and key, and adds nothing else" {
  request = Request {
    paper_count: 2,
    questions_per_paper: 2,
    grid: 4,
    fold_count: 2,
    punch_count: 1,
  }

  plain = Sitting.compose(request, 1)
  shown = Sitting.compose(Request { ..request, has_example: true }, 1)
  example = shown.example else panic("it has an example")
  number = each(1, 2)
  (without, within, section) = each(
    (paper(plain, number, "Test"), paper(shown, number, "Test"), example_section(example)),
    (key(plain, number, "Test"), key(shown, number, "Test"), key_section("Example", example)),
  )
  expect within.text() == without.text()
    .replace(plain.code, shown.code)
    .replace("</header>\n", "</header>\n{section.text()}")
}
