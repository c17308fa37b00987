import random
import ./geometry { Fold }
import ./samples { forgot, mirrored, puzzle_of, two_folds }
import ./tricks { Tally }

test "the key names the answer, and gives each choice its own reason" {
  question = folded_in_half()
  section = key_section("Question 7", question).into_text()
  right = letter(question.answer)
  expect section.contains("<h2>Question 7: {right}</h2>")
  expect section.contains("<li><b>{right}</b> Right: 2 layers punched in all, so 2 holes.</li>")
  forgetful =
    question.choices.find_where(choice => choice.holes.size == 1) else panic("none forgets")
  expect section.contains("<li><b>{letter(forgetful)}</b> Forgot fold 1:")
  expect section.count("Mirrored fold 1 the wrong way") == 3
}

test "the key marks the extra holes, the missing ones and the wrong lines" {
  section = key_section("Question 1", folded_in_half()).into_text()
  expect [`"extra"`, `"missing"`, `"wrong-line"`].map(class => section.count(class)) == [3, 4, 3]
}

test "the key draws both wrong lines of a choice, in the order of unfolding" {
  var rng = random.new(1)
  puzzle = puzzle_of(4, [(:right, 0), (:up_left, 4)], [(-1, -1)])
  question = Question.of(puzzle, Tally.new(), edit rng) else panic("it's fair")
  choice = Choice {
    holes: Set(),
    mistakes: [
      Mistake { step: 1, slip: :mirrored_in(Fold { flap: :right, offset: -2 }) },
      Mistake { step: 0, slip: :mirrored_in(Fold { flap: :down, offset: 0 }) },
    ],
  }

  expect marked_choice(question, choice)
    .text()
    .contains(
      `<line class="wrong-line" x1="-420" y1="840" x2="-420" y2="-840"/>`
        + `<line class="wrong-line" x1="840" y1="0" x2="-840" y2="0"/>`
    )
}

test "an explanation names the fold and the lines" {
  expect explain_mistake(two_folds(), forgot(1))
    == "Forgot fold 2: the holes were not copied across its rising diagonal crease."
  expect explain_mistake(two_folds(), mirrored(0, :down, 0))
    == "Mirrored fold 1 the wrong way: the holes were copied across the paper's horizontal middle "
      + "line, instead of across the vertical crease."
}

test "an explanation tells a crease from a middle line that runs the same way" {
  expect explain_mistake(puzzle_of(4, [(:left, 2)], [(-1, 1)]), mirrored(0, :right, 0))
    .ends_with("vertical middle line, instead of across the off-center crease.")
}
