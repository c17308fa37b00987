import random
import ./folding
import ./mistakes
import ./puzzle { Puzzle }
import ./samples { puzzle_of, sketch }
import ./stack { Stack }
import ./tricks { Tally }

fn question_of(puzzle: Puzzle, seed: Int) -> Question? {
  var rng = random.new(seed)
  Question.of(puzzle, Tally.new(), edit rng)
}

test "a sheet that's folded in half has just these five choices" (seed: Int) {
  question = question_of(puzzle_of(4, [(:right, 0)], [(-3, -1)]), seed) else panic("it's fair")
  sketches = question.choices.map(choice => sketch(4, choice.holes))
  expect sketches[question.answer] == ".... o..o .... ...."
  expect sketches.sorted() == [
    ".... o... .... ....",
    ".... o... .... ..o.",
    ".... o... o... ....",
    ".... o..o .... ....",
    ".o.. o... .... ....",
  ]
}

test "a puzzle is dropped if a fold makes no difference" {
  expect question_of(puzzle_of(6, [(:right, 0), (:up, 4)], [(-5, 3)]), 1) is none
}

test "a puzzle is dropped if too many mistakes look alike" {
  expect question_of(puzzle_of(4, [(:right, 0)], [(-3, -3)]), 1) is none
}

test "the answer is equally likely to have any letter" {
  puzzle = puzzle_of(4, [(:right, 0)], [(-3, -1)])
  answers = List.filled_by(1000, seed => question_of(puzzle, seed)?.answer)
  for at in 0..5 { expect 160 <= answers.count(answer => answer == at) <= 240 }
}

test "every question with two folds and a punch on a small sheet keeps the rules" {
  var made = 0, tally = Tally.new(), rng = random.new(1)
  for seed, folds in folding.sequences(4, 2) {
    stack = Stack.of(4, folds)
    for site in stack.punch_sites() {
      puzzle = Puzzle.of(stack, [site]) else panic("a site can be punched")
      expect (question_of(puzzle, seed) is none) == (question_of(puzzle, seed + 1) is none)
      expect (question_of(puzzle, seed) is none) == (Question.of(puzzle, tally, edit rng) is none)
      question = Question.of(puzzle, tally, edit rng) else continue
      tally.add(question.patterns(), question.answer)
      made += 1
      expect Set.of(question.choices.map(choice => sketch(4, choice.holes))).size == 5
      expect question.choices.count(choice => choice.holes.size == puzzle.layers_punched()) >= 2
      for at, choice in question.choices {
        expect (choice.holes == puzzle.holes()) == (at == question.answer)
        if at != question.answer { expect mistakes.wrong_choices(puzzle).has(choice) }
      }
    }
  }

  expect made > 100
}
