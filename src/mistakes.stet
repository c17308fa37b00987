// The mistakes that a candidate can make while unfolding, and the holes that each one leads to.
import ./geometry { Direction, Fold, Piece, Point }
import ./puzzle { Puzzle }
import ./stack { Stack, is_cell_center }
import ./tricks { pattern }

// What goes wrong with one fold: its holes aren't mirrored at all, or are mirrored in another line.
pub type Slip = forgot | mirrored_in(Fold)

// `step` is the position of that fold, from 0.
pub data Mistake { step: Size, slip: Slip }

// The holes that someone draws after these mistakes, which are in the order of unfolding. They open
// the other folds correctly, so the right choice is the one with no mistakes.
pub data Choice { holes: Set<Point>, mistakes: List<Mistake> }

// A puzzle is unfolded in many ways, so this keeps the paper as it was before each fold.
type Unfolder { puzzle: Puzzle, papers: List<Stack> }

fn Unfolder.new(puzzle: Puzzle) -> Unfolder {
  Unfolder {
    puzzle,
    papers: List.filled_by(puzzle.fold_count(), step => puzzle.stack.rewound(step)),
  }
}

// Returns each wrong set of holes that one mistake leads to, or two on different folds. If there
// are several ways to reach one, it has the first, so single mistakes are tried before pairs.
pub fn wrong_choices(puzzle: Puzzle) -> List<Choice> {
  unfolder = Unfolder.new(puzzle)
  candidates = unfolder.candidates()
  var attempts: List<List<Mistake>> = candidates.map(mistake => [mistake])
  for first in candidates {
    for second in candidates {
      if second.step < first.step { attempts.push([first, second]) }
    }
  }

  var seen = Set.of([pattern(puzzle.stack.grid, puzzle.holes())]), wrong = List<Choice>()
  for mistakes in attempts {
    choice = unfolder.choice(mistakes) else continue
    if seen.add(pattern(puzzle.stack.grid, choice.holes)) { wrong.push(choice) }
  }

  wrong
}

// Returns the mistakes to try. Some of them may turn out to be impossible, or harmless.
fn Unfolder.candidates(self) -> List<Mistake> {
  var mistakes = List<Mistake>()
  for step, fold in @puzzle.stack.folds {
    mistakes.push(Mistake { step, slip: :forgot })
    for line in middle_lines(@papers[step].base()) {
      if line != fold and line != fold.reversed() {
        mistakes.push(Mistake { step, slip: :mirrored_in(line) })
      }
    }
  }

  mistakes
}

// Returns the vertical, horizontal and diagonal lines through the middle of a shape's bounding box.
fn middle_lines(shape: Piece) -> List<Fold> {
  corners = shape.corners()
  xs = corners.map(corner => corner.x).sorted()
  ys = corners.map(corner => corner.y).sorted()
  twice_middle = Point { x: xs[0] + xs[xs.size - 1], y: ys[0] + ys[ys.size - 1] }
  Direction.all[..4]
    .filter(flap => twice_middle.reach(flap) % 2 == 0)
    .map(flap => Fold { flap, offset: twice_middle.reach(flap) / 2 })
}

// Unfolds the whole sheet with these mistakes. Returns none if one of them is impossible.
fn Unfolder.choice(self, mistakes: [Mistake]) -> Choice? {
  var holes = @puzzle.punches
  for step, fold in reverse @puzzle.stack.folds {
    slip = mistakes.first_where(mistake => mistake.step == step)?.slip
    holes.append(try copies(@papers[step], fold, holes, slip))
  }

  Choice { holes: Set.of(holes), mistakes }
}

// Returns the new holes that someone imagines as they open a fold and see `paper`. Returns none if
// nobody would, since a hole would be off the paper, on a crease, off the grid or on top of
// another.
fn copies(paper: Stack, fold: Fold, holes: [Point], slip: Slip?) -> List<Point>? {
  through_flap = holes.filter(hole => paper.layers_at(fold.mirror(hole)) > 0)
  match slip {
    none => through_flap.map(hole => fold.mirror(hole))
    some(:forgot) => List<Point>()
    some(:mirrored_in(line)) => {
      images = through_flap.map(hole => line.mirror(hole))
      are_free = images.all(image => {
        is_cell_center(paper.grid, image) and paper.can_punch(image) and not holes.has(image)
      })

      if are_free { images } else { none }
    }
  }
}

// Explains the mistake for the key.
pub fn Mistake.explanation(self, puzzle: Puzzle) -> Text {
  number = @step + 1
  crease = line_name(puzzle.stack.folds[@step].flap)
  :mirrored_in(line) =
    @slip else return "Forgot fold {number}: the holes were not copied across its {crease} crease."

  mirror = line_name(line.flap)
  "Mirrored fold {number} the wrong way: the holes were copied across the paper's {mirror} middle "
    + "line, instead of across the {if mirror == crease { "off-center" } else { crease }} crease."
}

// Names the line that's at right angles to a direction.
table line_name(across: Direction) -> Str {
  :left or :right         => "vertical"
  :up or :down            => "horizontal"
  :up_left or :down_right => "rising diagonal"
  :up_right or :down_left => "falling diagonal"
}
