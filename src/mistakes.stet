// The mistakes that a candidate can make while unfolding, and the holes that each one leads to.
import ./geometry { Direction, Fold, Piece, Point }
import ./puzzle { Puzzle }
import ./stack { is_cell_center }

// What goes wrong with one fold: its holes aren't mirrored at all, or are mirrored in another line.
pub type Slip = forgot | mirrored_in(Fold)

// `step` is the position of that fold, from 0. The other folds are all opened correctly.
pub data Mistake { step: Size, slip: Slip }

// Returns the mistakes to try. Some of them may turn out to be impossible, or harmless.
pub fn candidates(puzzle: Puzzle) -> List<Mistake> {
  var mistakes = List<Mistake>()
  for step, fold in puzzle.stack.folds {
    mistakes.push(Mistake { step, slip: :forgot })
    for line in middle_lines(puzzle.stack.rewound(step).base()) {
      if line != fold and line != fold.reversed() {
        mistakes.push(Mistake { step, slip: :mirrored_in(line) })
      }
    }
  }

  mistakes
}

// Returns the vertical, horizontal and diagonal lines through the middle of a shape's bounding box.
fn middle_lines(shape: Piece) -> List<Fold> {
  corners = shape.corners()
  xs = corners.map(corner => corner.x).sorted()
  ys = corners.map(corner => corner.y).sorted()
  twice_middle = Point { x: xs[0] + xs[xs.size - 1], y: ys[0] + ys[ys.size - 1] }
  Direction.all[..4]
    .filter(flap => twice_middle.reach(flap) % 2 == 0)
    .map(flap => Fold { flap, offset: twice_middle.reach(flap) / 2 })
}

// Returns the paper as it's imagined just after the mistake. Returns none if nobody would imagine
// that, since a hole would be off the paper, on a crease, off the grid or on top of another.
pub fn Mistake.made_in(self, puzzle: Puzzle) -> Puzzle? {
  require @step < puzzle.fold_count()

  holes = puzzle.opened_to(@step + 1).punches
  paper = puzzle.stack.rewound(@step)
  :mirrored_in(line) = @slip else return Puzzle.of(paper, holes)

  fold = puzzle.stack.folds[@step]
  through_flap = holes.filter(hole => paper.layers_at(fold.mirror(hole)) > 0)
  images = through_flap.map(hole => line.mirror(hole))
  if not images.all(image => is_cell_center(paper.grid, image)) { return none }
  Puzzle.of(paper, holes + images)
}

// Returns the holes in the flat sheet, as someone who made this mistake would draw them.
pub fn Mistake.holes(self, puzzle: Puzzle) -> Set<Point>? { (try @made_in(puzzle)).holes() }

// Explains the mistake for the key.
pub fn Mistake.explanation(self, puzzle: Puzzle) -> Text {
  number = @step + 1
  crease = line_name(puzzle.stack.folds[@step].flap)
  :mirrored_in(line) =
    @slip else return "Forgot fold {number}: the holes were not copied across its {crease} crease."

  mirror = line_name(line.flap)
  "Mirrored fold {number} the wrong way: the holes were copied across the paper's {mirror} middle "
    + "line, instead of across the {if mirror == crease { "off-center" } else { crease }} crease."
}

// Names the line that's at right angles to a direction.
table line_name(across: Direction) -> Str {
  :left or :right         => "vertical"
  :up or :down            => "horizontal"
  :up_left or :down_right => "rising diagonal"
  :up_right or :down_left => "falling diagonal"
}
