// A square sheet after some folds, with every layer tracked.
import ./geometry { Fold, Piece, Point }

// The number of cells along each side of the sheet. A smaller grid has too few ways to fold, and a
// larger one is hard to read in print.
pub type Grid = Int where 4 <= it <= 8

// Returns the centers of the cells, in reading order.
pub fn cell_centers(grid: Grid) -> List<Point> {
  List.filled_by(grid * grid, at => Point {
    x: 2 * (at % grid) + 1 - grid,
    y: 2 * (at / grid) + 1 - grid,
  })
}

pub data Layer { piece: Piece, is_face_up: Bool }

pub type Stack {
  pub readonly grid: Grid,
  pub readonly folds: List<Fold>,
  // From the bottom up. Each fold doubles the list, so a layer that it missed leaves an empty one.
  pub readonly layers: List<Layer>,
}

pub fn Stack.flat(grid: Grid) -> Stack {
  Stack { grid, folds: [], layers: [Layer { piece: Piece.square(grid), is_face_up: true }] }
}

pub fn Stack.of(grid: Grid, folds: [Fold]) -> Stack {
  var stack = Stack.flat(grid)
  for fold in folds { stack = stack.folded(fold) }
  stack
}

pub fn Stack.folded(self, fold: Fold) -> Stack {
  staying = @layers.map(layer => Layer { ..layer, piece: layer.piece.staying_part(fold) })
  flaps = @layers.map(layer => Layer {
    piece: layer.piece.landed_flap(fold),
    is_face_up: not layer.is_face_up,
  })

  // The flap turns over as one, so what was its top layer lands first.
  Stack { grid: @grid, folds: @folds + [fold], layers: staying + flaps.reversed() }
}

// Returns the stack as it was when only the first `count` folds had been made.
pub fn Stack.rewound(self, count: Size) -> Stack {
  require count <= @folds.size

  Stack.of(@grid, @folds[..count])
}

// Counts the layers that a punch at this point would go through.
pub fn Stack.layers_at(self, point: Point) -> Int {
  @layers.count(layer => layer.piece.surrounds(point))
}

// Whether there's paper at this point, and no layer has a crease or an edge there.
pub fn Stack.can_punch(self, point: Point) -> Bool {
  @layers_at(point) > 0
    and @layers.all(layer => layer.piece.surrounds(point) or not layer.piece.touches(point))
}

// Returns the cell centers that can be punched, in reading order.
pub fn Stack.punch_sites(self) -> List<Point> {
  cell_centers(@grid).filter(center => @can_punch(center))
}
