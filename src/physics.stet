// How real paper behaves, in terms of single points. Claims hold the code to these definitions,
// which are never built into the program.
import ./geometry { Direction, Fold, Point }

// A Point with no limit on its coordinates.
pub spec data Spot { x: Int, y: Int }

pub spec fn spot(point: Point) -> Spot { Spot { x: point.x, y: point.y } }

pub spec fn along(at: Spot, direction: Direction) -> Int {
  at.x * direction.step().x + at.y * direction.step().y
}

// The result is positive on the flap, and zero on the crease.
pub spec fn beyond(fold: Fold, at: Spot) -> Int { along(at, fold.flap) - fold.offset }

// Goes straight back to the crease, and as far again.
pub spec fn reflected(fold: Fold, at: Spot) -> Spot {
  step = fold.flap.step()
  steps = if step.x == 0 or step.y == 0 { 2 * beyond(fold, at) } else { beyond(fold, at) }
  Spot { x: at.x - steps * step.x, y: at.y - steps * step.y }
}
