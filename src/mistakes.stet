// The mistakes that a candidate can make while unfolding, and the holes that each one leads to.
part proofs/mistakes

import ./geometry { Fold, Point }
import ./patterns { PatternSet, are_in_cells, includes }
import ./physics {
  Spot, base_is_outline, beyond, earlier_folds_have_no_overhang, flat_paper_is_a_layer, is_cell,
  is_middle_line, is_on_base, is_site, layers_stay_together, reflected, spot, thickness,
}
import ./puzzle {
  Puzzle, fold_matters, is_pierced, is_right, is_same, no_flap_overhangs, no_crease_is_punched,
  one_set_is_right,
}
import ./stack { Stack, is_canonical_line }

// What goes wrong with one fold: its holes aren't mirrored at all, or are mirrored in another line.
pub type Slip = forgot | mirrored_in(Fold)

// `step` is the position of that fold, from 0.
pub data Mistake { step: Size, slip: Slip }

// The holes that someone draws after these mistakes, which are in the order of unfolding. They open
// the other folds correctly, so the right choice is the one with no mistakes.
pub data Choice { holes: Set<Point>, mistakes: List<Mistake> }

// Whether someone who makes these mistakes imagines a hole at a place, once only `count` folds are
// left. As a fold is opened, each hole stays, and those that went through its flap are copied.
spec fn is_imagined(puzzle: Puzzle, mistakes: [Mistake], count: Size, at: Spot) -> Bool {
  decreases puzzle.stack.folds.size - count

  folds = puzzle.stack.folds
  if count >= folds.size { return has_hole(puzzle.punches, at) }
  if is_imagined(puzzle, mistakes, count + 1, at) { return true }
  line = match slip_at(mistakes, count) {
    none => folds[count]
    some(:mirrored_in(wrong_line)) => wrong_line
    some(:forgot) => return false
  }

  original = reflected(line, at)
  is_imagined(puzzle, mistakes, count + 1, original)
    and thickness(puzzle.stack.grid, folds[..count], reflected(folds[count], original)) > 0
}

spec fn is_same_line(a: Fold, b: Fold) -> Bool {
  a == b or (a.offset == -b.offset and (Int(a.flap) - Int(b.flap)).abs() == 4)
}

// Whether a mistake forgets one of the folds, or takes another line for its crease. That line goes
// through the middle of the paper as it was before the fold.
spec fn is_plausible(puzzle: Puzzle, mistake: Mistake) -> Bool {
  folds = puzzle.stack.folds
  if mistake.step >= folds.size { return false }
  :mirrored_in(line) = mistake.slip else return true
  is_canonical_line(line)
    and is_middle_line(puzzle.stack.grid, folds[..mistake.step], line)
    and not is_same_line(line, folds[mistake.step])
}

// Whether each hole that's wrongly mirrored at this step lands in a free cell that could be
// punched.
spec fn has_room(puzzle: Puzzle, mistakes: [Mistake], step: Size) -> Bool {
  require step < puzzle.stack.folds.size

  some(:mirrored_in(line)) = slip_at(mistakes, step) else return true
  (grid, folds) = (puzzle.stack.grid, puzzle.stack.folds)
  every at: Spot {
    if is_imagined(puzzle, mistakes, step + 1, reflected(line, at))
        and thickness(grid, folds[..step], reflected(folds[step], reflected(line, at))) > 0 {
      is_site(grid, folds[..step], at) and not is_imagined(puzzle, mistakes, step + 1, at)
    }
  }
}

spec fn is_possible(puzzle: Puzzle, mistakes: [Mistake]) -> Bool {
  every step in 0..puzzle.stack.folds.size { has_room(puzzle, mistakes, step) }
}

// Whether this is one mistake, or two on different folds in the order of unfolding.
spec fn is_one_or_two(puzzle: Puzzle, mistakes: [Mistake]) -> Bool {
  match mistakes {
    [only] => is_plausible(puzzle, only)
    [first, second] =>
      is_plausible(puzzle, first) and is_plausible(puzzle, second) and second.step < first.step
    else => false
  }
}

// Whether someone could make a choice's mistakes, and it shows just the holes that they lead to.
pub spec fn is_explained(puzzle: Puzzle, choice: Choice) -> Bool {
  opaque

  is_one_or_two(puzzle, choice.mistakes)
    and is_possible(puzzle, choice.mistakes)
    and every point: Point {
      choice.holes.has(point) == is_imagined(puzzle, choice.mistakes, 0, spot(point))
    }
}

pub spec fn is_wrong_choice(puzzle: Puzzle, choice: Choice) -> Bool {
  is_explained(puzzle, choice)
    and not is_right(puzzle, choice.holes)
    and are_in_cells(puzzle.stack.grid, choice.holes)
}

// Whether a choice has two mistakes only if no single one leads to the same holes.
pub spec fn has_fewest_mistakes(puzzle: Puzzle, choice: Choice) -> Bool {
  every other: Choice {
    if is_explained(puzzle, other) and other.holes == choice.holes {
      choice.mistakes.size <= other.mistakes.size
    }
  }
}

pub spec fn are_all_different(choices: [Choice]) -> Bool {
  every i, a in choices {
    every j, b in choices { i == j or a.holes != b.holes }
  }
}

// Whether one of the choices has the same holes, with no more mistakes.
pub spec fn is_among(other: Choice, choices: [Choice]) -> Bool {
  any choice in choices {
    choice.holes == other.holes and choice.mistakes.size <= other.mistakes.size
  }
}

// Whether the list has each wrong set of holes once, and nothing else.
pub spec fn are_all_wrong_choices(puzzle: Puzzle, choices: [Choice]) -> Bool {
  are_all_different(choices)
    and (every choice in choices { is_wrong_choice(puzzle, choice) })
    and every other: Choice {
      if is_explained(puzzle, other) and not is_right(puzzle, other.holes) {
        is_among(other, choices)
      }
    }
}

pub spec fn only_forgets(choice: Choice) -> Bool {
  choice.mistakes is [Mistake { slip: :forgot, .. }]
}

// Someone who makes no mistake imagines just the holes that a real sheet has.
pub proof fn no_mistakes_is_right(puzzle: Puzzle, at: Spot) {
  require no_flap_overhangs(puzzle)
  claim is_imagined(puzzle, [], 0, at) == is_pierced(puzzle, at)

  opening_shows_holes(puzzle, 0, at)
}

// Forgetting a fold leaves out some of the right holes, and adds none.
pub proof fn forgetting_loses_holes(puzzle: Puzzle, choice: Choice, right: Set<Point>) {
  require no_flap_overhangs(puzzle), is_right(puzzle, right)
  require is_wrong_choice(puzzle, choice), only_forgets(choice)
  claim right.has_all(choice.holes) and choice.holes.size < right.size

  prove every hole in choice.holes { right.has(hole) } by {
    forgetting_adds_nothing(puzzle, choice.mistakes[0].step, 0, spot(hole))
    no_mistakes_is_right(puzzle, spot(hole))
  }

  prove choice.holes != right
}

spec fn has_hole(holes: [Point], at: Spot) -> Bool {
  any hole in holes { spot(hole) == at }
}

fn slip_at(mistakes: [Mistake], step: Size) -> Slip? {
  claim match result {
    some(slip) => mistakes.has(Mistake { step, slip })
    none => every mistake in mistakes { mistake.step != step }
  }

  mistakes.first_where(mistake => mistake.step == step)?.slip
}

// A puzzle is unfolded in many ways, so this keeps the paper as it was before each fold.
type Unfolder { puzzle: Puzzle, papers: List<Stack> }
  claim no_flap_overhangs(@puzzle)
  claim @papers.size == @puzzle.fold_count()
  claim every step, paper in @papers {
    paper.grid == @puzzle.stack.grid and paper.folds == @puzzle.stack.folds[..step]
  }

fn Unfolder.new(puzzle: Puzzle) -> Unfolder {
  proved require no_flap_overhangs(puzzle)

  Unfolder {
    puzzle,
    papers: List.filled_by(puzzle.fold_count(), step => puzzle.stack.rewound(step)),
  }
}

// Returns each wrong set of holes that one mistake leads to, or two on different folds. If there
// are several ways to reach one, it has the first that was tried.
pub fn wrong_choices(puzzle: Puzzle) -> List<Choice> {
  proved require no_flap_overhangs(puzzle)
  claim are_all_wrong_choices(puzzle, result)
  claim every choice in result { has_fewest_mistakes(puzzle, choice) }
  claim if fold_matters(puzzle, 0) { result.size > 0 and only_forgets(result[0]) }

  unfolder = Unfolder.new(puzzle)
  (right, attempts) = (puzzle.holes(), unfolder.attempts())
  var seen = PatternSet.new(puzzle.stack.grid), wrong = List<Choice>()
  _ = seen.add(right)
  proof one_set_is_right(puzzle, right)
  for at, mistakes in attempts {
    invariant every holes: Set<Point> {
      includes(seen, holes) == (holes == right or any choice in wrong { choice.holes == holes })
    }

    invariant every choice in wrong { is_wrong_choice(puzzle, choice) }
    invariant are_all_different(wrong)
    invariant if at > 0 and fold_matters(puzzle, 0) { wrong.size > 0 and only_forgets(wrong[0]) }
    invariant every other: Choice {
      if attempts[..at].has(other.mistakes)
          and is_explained(puzzle, other)
          and other.holes != right {
        is_among(other, wrong)
      }
    }

    choice = unfolder.choice(mistakes) else continue
    prove every other: Choice {
      if other.mistakes == mistakes and is_explained(puzzle, other) { other.holes == choice.holes }
    } by {
      same_mistakes_same_holes(puzzle, other, choice)
    }

    prove if at == 0 and fold_matters(puzzle, 0) { choice.holes != right } by {
      forgetting_first_fold_is_wrong(puzzle, choice)
    }

    prove every earlier in wrong { earlier.mistakes.size <= mistakes.size }
    if seen.add(choice.holes) { wrong.push(choice) }
  }

  proof first_ways_are_shortest(puzzle, wrong)
  wrong
}

// Returns each mistake by itself, and then each pair. That order keeps the key from giving two
// mistakes where one would do.
fn Unfolder.attempts(self) -> List<List<Mistake>> {
  claim every mistakes: List<Mistake> { result.has(mistakes) == is_one_or_two(@puzzle, mistakes) }
  claim every j in 0..result.size {
    every i in 0..j { result[i].size <= result[j].size }
  }

  claim if @papers.size > 0 {
    result.first() is some([first]) and first == forgot_first_fold
  }

  candidates = @candidates()
  singles: List<List<Mistake>> = candidates.map(mistake => [mistake])
  singles + pairs_of(candidates)
}

fn pairs_of(candidates: [Mistake]) -> List<List<Mistake>> {
  claim every pair: List<Mistake> {
    result.has(pair)
      == (pair is [first, second]
        and candidates.has(first)
        and candidates.has(second)
        and second.step < first.step)
  }

  var pairs = List<List<Mistake>>()
  for at, first in candidates {
    invariant every pair: List<Mistake> {
      pairs.has(pair)
        == (pair is [a, b] and candidates[..at].has(a) and candidates.has(b) and b.step < a.step)
    }

    pairs.append(candidates
      .filter(second => second.step < first.step)
      .map(second => [first, second]))
  }

  pairs
}

// Returns the mistakes to try. Some of them may turn out to be impossible, or harmless.
fn Unfolder.candidates(self) -> List<Mistake> {
  claim every mistake: Mistake { result.has(mistake) == is_plausible(@puzzle, mistake) }

  claim if @papers.size > 0 { result.first() == forgot_first_fold }

  var mistakes = List<Mistake>()
  for step in 0..@papers.size {
    invariant every mistake: Mistake {
      mistakes.has(mistake) == (mistake.step < step and is_plausible(@puzzle, mistake))
    }

    mistakes.append(@candidates_at(step))
  }

  mistakes
}

fn Unfolder.candidates_at(self, step: Size) -> List<Mistake> {
  require step < @papers.size
  claim result.first() == Mistake { step, slip: :forgot }
  claim every mistake: Mistake {
    result.has(mistake) == (mistake.step == step and is_plausible(@puzzle, mistake))
  }

  proof earlier_folds_have_no_overhang(@puzzle.stack.grid, @puzzle.stack.folds, step)
  fold = @puzzle.stack.folds[step]
  lines = @papers[step].middle_lines().filter(line => line != fold and line != fold.reversed())
  prove every line: Fold {
    lines.has(line) == is_plausible(@puzzle, Mistake { step, slip: :mirrored_in(line) })
  }

  [Mistake { step, slip: :forgot }] + lines.map(line => Mistake { step, slip: :mirrored_in(line) })
}

// Unfolds the whole sheet with these mistakes. Returns none if one of them is impossible.
fn Unfolder.choice(self, mistakes: [Mistake]) -> Choice? {
  claim (result is not none) == is_possible(@puzzle, mistakes)
  claim if result is some(choice) {
    choice.mistakes == mistakes and every point: Point {
      choice.holes.has(point) == is_imagined(@puzzle, mistakes, 0, spot(point))
    }
  }

  claim if result is some(choice) { are_in_cells(@puzzle.stack.grid, choice.holes) }

  var holes = @puzzle.punches
  for step, fold in reverse @puzzle.stack.folds {
    invariant every at: Spot {
      has_hole(holes, at) == is_imagined(@puzzle, mistakes, step, at)
    }

    invariant every later in step..@puzzle.stack.folds.size { has_room(@puzzle, mistakes, later) }
    invariant every hole in holes { is_cell(@puzzle.stack.grid, spot(hole)) }

    paper = @papers[step]
    proof earlier_folds_have_no_overhang(paper.grid, @puzzle.stack.folds, step)
    match slip_at(mistakes, step) {
      none => holes.append(images(paper, fold, holes, fold))
      some(:forgot) => {}
      some(:mirrored_in(line)) => {
        copies = images(paper, fold, holes, line)
        if not are_free(paper, holes, copies) { return none }
        holes.append(copies)
      }
    }
  }

  Choice { holes: Set.of(holes), mistakes }
}

// Returns the holes that someone imagines as they open a fold and see `paper`, if they copy those
// that went through its flap across `line`.
fn images(paper: Stack, fold: Fold, holes: [Point], line: Fold) -> List<Point> {
  claim every at: Spot {
    has_hole(result, at)
      == (has_hole(holes, reflected(line, at))
        and thickness(paper.grid, paper.folds, reflected(fold, reflected(line, at))) > 0)
  }

  holes.filter(hole => paper.layers_at(fold.mirror(hole)) > 0).map(hole => line.mirror(hole))
}

// Nobody imagines a new hole off the paper, on a crease, off the grid or on top of another.
fn are_free(paper: Stack, holes: [Point], copies: [Point]) -> Bool {
  claim result == every at: Spot {
    if has_hole(copies, at) {
      is_site(paper.grid, paper.folds, at) and not has_hole(holes, at)
    }
  }

  copies.all(point => paper.can_punch(point) and not holes.has(point))
}
