// Draws sheets, folds and holes as SVG. The colors and line widths are in style.html.
import markup
import ./geometry { Fold, Piece, Point }
import ./puzzle { Puzzle }
import ./stack { Grid, Stack }

// Every grid size divides this, so the corners and centers of cells have whole coordinates.
const half_side = 840
const slot_width = 2100
const slots_per_row = 5

// A drawing of the sheet, centered on the origin, and the words that go under it.
pub data Picture { shapes: Html, caption: Text }

// Lays pictures out from left to right.
pub fn row(pictures: [Picture], description: Str) -> Html {
  require pictures.size <= slots_per_row

  var slots = List<Html>()
  for at, picture in pictures {
    slots.push("""
      <g transform="translate({at * slot_width + slot_width / 2} 900)">{picture.shapes}<text y="1130">{picture.caption}</text></g>

      """)
  }

  """
    <svg viewBox="0 0 {slots_per_row * slot_width} 2150" role="img" aria-label="{description}">
    {slots}</svg>
    """
}

// Draws the stack as it's about to be folded, with the crease and an arrow for the flap.
pub fn folding(stack: Stack, fold: Fold) -> Html {
  "{paper(stack)}{crease(stack, fold, arrow(stack, fold))}"
}

pub fn punched(puzzle: Puzzle) -> Html {
  "{paper(puzzle.stack)}{circles(puzzle.stack.grid, Set.of(puzzle.punches), "hole")}"
}

pub fn flat_sheet(grid: Grid, holes: Set<Point>) -> Html {
  "{paper(Stack.flat(grid))}{circles(grid, holes, "hole")}"
}

// Draws the layers from the bottom up, under a grid that covers the place of the whole sheet.
fn paper(stack: Stack) -> Html {
  var shapes = List<Html>()
  for layer in stack.layers {
    if layer.piece.area() == 0 { continue }
    points = layer.piece.corners()
      .map(corner => scaled(stack.grid, corner))
      .map(at => "{at.x},{at.y}")
      .join(" ")
    side = if layer.is_face_up { "front" } else { "back" }
    shapes.push("<polygon class=\"{side}\" points=\"{points}\"/>")
  }

  var lines = ""
  for at in -half_side..=half_side by 2 * half_side / stack.grid {
    lines.add("M{at} {-half_side}V{half_side}M{-half_side} {at}H{half_side}")
  }

  "{shapes}<path class=\"grid\" d=\"{lines}\"/>"
}

// The circles are always in reading order, since the order in which holes were found could show
// someone who reads the file which choice is right.
pub fn circles(grid: Grid, holes: Set<Point>, class: Str) -> Html {
  var shapes = List<Html>()
  for hole in holes.keys().sorted_by(hole => (hole.y, hole.x)) {
    at = scaled(grid, hole)
    shapes.push("<circle class=\"{class}\" cx=\"{at.x}\" cy=\"{at.y}\" r=\"{hole_radius(grid)}\"/>")
  }

  "{shapes}"
}

fn hole_radius(grid: Grid) -> Int {
  // A hole lies inside its cell, which clearance.stet shows to be clear of creases and edges.
  claim 0 < result * grid < half_side

  half_side * 3 / 5 / grid
}

// Draws a crease, and whatever crosses it. A blank line goes first, so that a layer's edge can't
// show through the gaps. The dashes go last, so that nothing hides those of a short crease.
pub fn crease(stack: Stack, fold: Fold, crossing: Html = "") -> Html {
  "{line_across(stack, fold, "under-crease")}{crossing}{line_across(stack, fold, "crease")}"
}

// Draws a fold's line from one edge of the stack to the other.
pub fn line_across(stack: Stack, fold: Fold, class: Str) -> Html {
  ends = stack.base().staying_part(fold).corners().filter(corner => fold.overshoot(corner) == 0)
  [from, to] = ends.map(end => scaled(stack.grid, end)) else panic("the line crosses the paper")
  "<line class=\"{class}\" x1=\"{from.x}\" y1=\"{from.y}\" x2=\"{to.x}\" y2=\"{to.y}\"/>"
}

// Draws an arc from the middle of the flap to the place where that lands.
fn arrow(stack: Stack, fold: Fold) -> Html {
  from = middle(stack.grid, stack.base().staying_part(fold.reversed()))
  to = middle(stack.grid, stack.base().landed_flap(fold))
  bend = Point {
    x: (from.x + to.x) / 2 + (to.y - from.y) / 4,
    y: (from.y + to.y) / 2 - (to.x - from.x) / 4,
  }

  // With that bend, the arc arrives 27 degrees clockwise of straight across.
  heading = 45 * Int(fold.flap.opposite()) + 27
  arc = "M{from.x} {from.y}Q{bend.x} {bend.y} {to.x} {to.y}"

  // The halo keeps the arrow readable where it runs along the edge of a layer.
  """
    <path class="halo" d="{arc}"/><path class="arrow" d="{arc}"/>
    <path class="tip" transform="translate({to.x} {to.y}) rotate({heading})" d="M70 0L-100 75V-75Z"/>
    """
}

fn middle(grid: Grid, piece: Piece) -> Point {
  corners = piece.corners().map(corner => scaled(grid, corner))
  Point {
    x: corners.sum(corner => corner.x) / corners.size,
    y: corners.sum(corner => corner.y) / corners.size,
  }
}

fn scaled(grid: Grid, point: Point) -> Point {
  // Nothing is rounded, so the picture has the same clearances as the paper.
  claim result.x * grid == point.x * half_side and result.y * grid == point.y * half_side

  Point { x: point.x * half_side / grid, y: point.y * half_side / grid }
}
