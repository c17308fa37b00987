// Points, fold lines and convex pieces of paper, in exact whole numbers.
//
// The origin is the middle of the flat sheet, x grows to the right and y grows down the page. The
// unit is half a cell, so that the corners and the centers of cells all have whole coordinates.
import ./physics { Spot, along, beyond, reflected, spot }

pub data Point { x: Int, y: Int }

// The directions are in clockwise order, and the functions below count on that.
pub type Direction = right | down_right | down | down_left | left | up_left | up | up_right

// Returns the direction that's this many eighths of a turn clockwise from `right`.
fn direction_at(eighths: Int) -> Direction { Direction.all[eighths.floor_mod(8)] }

pub fn Direction.turned(self, eighths: Int) -> Direction { direction_at(Int(self) + eighths) }

pub fn Direction.opposite(self) -> Direction { @turned(4) }

pub fn Direction.is_diagonal(self) -> Bool { Int(self) % 2 == 1 }

// Returns the shortest whole step in this direction.
pub table Direction.step(self) -> Point {
  :right      => Point { x: 1, y: 0 }
  :down_right => Point { x: 1, y: 1 }
  :down       => Point { x: 0, y: 1 }
  :down_left  => Point { x: -1, y: 1 }
  :left       => Point { x: -1, y: 0 }
  :up_left    => Point { x: -1, y: -1 }
  :up         => Point { x: 0, y: -1 }
  :up_right   => Point { x: 1, y: -1 }
}

// Measures how far the point lies in a direction, as its dot product with that direction's step.
pub fn Point.reach(self, direction: Direction) -> Int {
  claim result == along(spot(self), direction)

  match direction {
    :right => @x
    :down_right => @x + @y
    :down => @y
    :down_left => @y - @x
    :left => -@x
    :up_left => -@x - @y
    :up => -@y
    :up_right => @x - @y
  }
}

// The crease is the line of points whose reach toward `flap` is `offset`. The paper beyond it is
// lifted and laid over the rest.
pub data Fold { flap: Direction, offset: Int }

// The result is positive on the flap, zero on the crease and negative on the side that stays.
pub fn Fold.overshoot(self, point: Point) -> Int { point.reach(@flap) - @offset }

// Reflects a point in the crease.
pub fn Fold.mirror(self, point: Point) -> Point {
  claim spot(result) == reflected(self, spot(point))

  Point { x, y } = point
  match @flap {
    :right => Point { x: 2 * @offset - x, y }
    :down_right => Point { x: @offset - y, y: @offset - x }
    :down => Point { x, y: 2 * @offset - y }
    :down_left => Point { x: y - @offset, y: x + @offset }
    :left => Point { x: -2 * @offset - x, y }
    :up_left => Point { x: -@offset - y, y: -@offset - x }
    :up => Point { x, y: -2 * @offset - y }
    :up_right => Point { x: y + @offset, y: x - @offset }
  }
}

// Returns the fold along the same crease that lifts the other side.
pub fn Fold.reversed(self) -> Fold { Fold { flap: @flap.opposite(), offset: -@offset } }

// A convex piece of paper, which is all the points that reach no further than a limit in each
// direction. Cutting one along a crease or mirroring it gives another, so nothing is ever rounded.
pub data Piece { limits: [Int; 8] }

pub spec fn is_inside(piece: Piece, at: Spot) -> Bool {
  every direction in Direction.all { along(at, direction) < piece.limit(direction) }
}

pub spec fn is_inside_or_on(piece: Piece, at: Spot) -> Bool {
  every direction in Direction.all { along(at, direction) <= piece.limit(direction) }
}

// Returns the square that extends `half_side` each way from the origin.
pub fn Piece.square(half_side: Int) -> Piece {
  corner = 2 * half_side
  Piece { limits: [half_side, corner, half_side, corner, half_side, corner, half_side, corner] }
}

pub fn Piece.limit(self, direction: Direction) -> Int { @limits[Int(direction)] }

// Whether the point is inside the piece, and not on its edge.
pub fn Piece.surrounds(self, point: Point) -> Bool {
  claim result == is_inside(self, spot(point))

  Direction.all.all(direction => point.reach(direction) < @limit(direction))
}

// Whether the point is inside the piece or on its edge.
pub fn Piece.touches(self, point: Point) -> Bool {
  claim result == is_inside_or_on(self, spot(point))

  Direction.all.all(direction => point.reach(direction) <= @limit(direction))
}

// Returns the part that the fold leaves where it is, which may be empty.
pub fn Piece.staying_part(self, fold: Fold) -> Piece {
  claim every at: Spot {
    is_inside(result, at) == (beyond(fold, at) < 0 and is_inside(self, at))
  }

  claim every at: Spot {
    is_inside_or_on(result, at) == (beyond(fold, at) <= 0 and is_inside_or_on(self, at))
  }

  var limits = @limits
  limits[Int(fold.flap)] = min(@limit(fold.flap), fold.offset)
  Piece { limits }
}

// Returns the part that the fold lifts, at the place where it lands. It may be empty.
pub fn Piece.landed_flap(self, fold: Fold) -> Piece {
  claim every at: Spot {
    is_inside(result, at) == (beyond(fold, at) < 0 and is_inside(self, reflected(fold, at)))
  }

  claim every at: Spot {
    is_inside_or_on(result, at)
      == (beyond(fold, at) <= 0 and is_inside_or_on(self, reflected(fold, at)))
  }

  @staying_part(fold.reversed()).mirrored(fold)
}

fn Piece.mirrored(self, fold: Fold) -> Piece {
  claim every at: Spot {
    is_inside(result, at) == is_inside(self, reflected(fold, at))
  }

  claim every at: Spot {
    is_inside_or_on(result, at) == is_inside_or_on(self, reflected(fold, at))
  }

  moved_origin = fold.mirror(Point { x: 0, y: 0 })
  var limits = [0; 8]
  for at in 0..8 {
    source = direction_at(2 * Int(fold.flap) + 4 - at)
    limits[at] = @limit(source) - moved_origin.reach(source)
  }

  Piece { limits }
}

// Returns how far the piece goes in a direction. That's short of its limit if the sides on either
// hand meet first.
pub fn Piece.extent(self, direction: Direction) -> Int {
  claim every at: Spot {
    if is_inside_or_on(self, at) { along(at, direction) <= result }
  }

  (far_left, left) = (@limit(direction.turned(-2)), @limit(direction.turned(-1)))
  (right, far_right) = (@limit(direction.turned(1)), @limit(direction.turned(2)))
  meeting = if direction.is_diagonal() {
    min(left + right, min(2 * left + far_right, far_left + 2 * right))
  } else {
    min((left + right).floor_div(2), min(left + far_right, far_left + right))
  }

  min(@limit(direction), meeting)
}

// A piece that isn't empty does go as far as its extent, across or up and down.
pub proof fn extent_is_reached(piece: Piece, inside: Spot, direction: Direction, extent: Int) {
  require is_inside_or_on(piece, inside), not direction.is_diagonal()
  require extent == piece.extent(direction)
  claim any at: Spot {
    is_inside_or_on(piece, at) and along(at, direction) == extent
  }

  // It's as far to one side as the limits on that side allow.
  aside = min(
    piece.limit(direction.turned(2)),
    min(piece.limit(direction.turned(1)) - extent, piece.limit(direction.turned(3)) + extent),
  )
  step = direction.step()
  furthest = Spot { x: extent * step.x - aside * step.y, y: extent * step.y + aside * step.x }
  prove is_inside_or_on(piece, furthest) and along(furthest, direction) == extent by {
    cases direction
  }
}

// Whether all of another piece lies on this one.
pub fn Piece.covers(self, other: Piece) -> Bool {
  claim every at: Spot {
    if result and is_inside_or_on(other, at) { is_inside_or_on(self, at) }
  }

  Direction.all.all(direction => other.extent(direction) <= @limit(direction))
}

// Returns the corners in clockwise order. An empty piece has fewer than three. They're exact as
// long as every crease runs through corners of the grid.
pub fn Piece.corners(self) -> List<Point> {
  var crossings = List<Point>()
  for direction in Direction.all {
    for eighths in 1..4 {
      crossing = @crossing(direction, direction.turned(eighths))
      if @touches(crossing) { crossings.push(crossing) }
    }
  }

  var corners = List<Point>()
  for direction in Direction.all {
    side = direction.turned(2)
    furthest = crossings.max_by(point => (point.reach(direction), point.reach(side))) else break
    corners.push_unique(furthest)
  }

  corners
}

// Returns where the limits in two directions meet. The directions can't be parallel.
fn Piece.crossing(self, first: Direction, second: Direction) -> Point {
  (a, b) = (first.step(), second.step())
  determinant = a.x * b.y - a.y * b.x
  Point {
    x: (@limit(first) * b.y - @limit(second) * a.y) / determinant,
    y: (@limit(second) * a.x - @limit(first) * b.x) / determinant,
  }
}

// Returns the area in eighths of a cell.
pub fn Piece.area(self) -> Int {
  corners = @corners()
  var area = 0
  for at, corner in corners {
    next = corners[(at + 1) % corners.size]
    area += corner.x * next.y - next.x * corner.y
  }

  area
}
