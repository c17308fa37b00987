// A square sheet after some folds, with every layer tracked.
import ./combinations { is_in_reading_order }
import ./geometry { Direction, Fold, Piece, Point, extent_is_reached, is_inside, is_inside_or_on }
import ./physics {
  Extents, Spot, are_extents, base_is_outline, beyond, follows_grid, has_no_overhang, is_cell,
  is_clear, is_extent, is_middle_line, is_on_base, is_on_sheet, is_site, landing, reflected, spot,
  thickness,
}

// The number of cells along each side of the sheet. A smaller grid has too few ways to fold, and a
// larger one is hard to read in print.
pub type Grid = Int where 4 <= it <= 8

// Returns the centers of the cells, in reading order.
pub fn cell_centers(grid: Grid) -> List<Point> {
  claim is_in_reading_order(result)
  claim every point: Point { result.has(point) == is_cell(grid, spot(point)) }

  centers = List.filled_by(grid * grid, at => Point {
    x: 2 * (at % grid) + 1 - grid,
    y: 2 * (at / grid) + 1 - grid,
  })

  prove every point: Point {
    if is_cell(grid, spot(point)) {
      centers.get((point.y + grid) / 2 * grid + (point.x + grid) / 2) == point
    }
  }

  centers
}

pub data Layer { piece: Piece, is_face_up: Bool }

spec fn depth(layers: [Layer], at: Spot) -> Int {
  layers.count(layer => is_inside(layer.piece, at))
}

spec fn is_off_edge(piece: Piece, at: Spot) -> Bool {
  is_inside(piece, at) or not is_inside_or_on(piece, at)
}

spec fn has_no_edge(layers: [Layer], at: Spot) -> Bool {
  every layer in layers { is_off_edge(layer.piece, at) }
}

pub type Stack {
  pub readonly grid: Grid,
  pub readonly folds: List<Fold>,
  // From the bottom up. Each fold doubles the list, so a layer that it missed leaves an empty one.
  pub readonly layers: List<Layer>,
}
  claim every fold in @folds { follows_grid(@grid, fold) }
  // The layers are where real paper would be, and none of its creases or edges is lost.
  claim every at: Spot { depth(@layers, at) == thickness(@grid, @folds, at) }
  claim every at: Spot { has_no_edge(@layers, at) == is_clear(@grid, @folds, at) }
  claim @layers.size > 0
  claim every at: Spot {
    is_inside_or_on(@layers[0].piece, at) == is_on_base(@grid, @folds, at)
  }

pub fn Stack.flat(grid: Grid) -> Stack {
  Stack { grid, folds: [], layers: [Layer { piece: Piece.square(grid), is_face_up: true }] }
}

pub fn Stack.of(grid: Grid, folds: [Fold]) -> Stack {
  proved require every fold in folds { follows_grid(grid, fold) }
  claim result.grid == grid and result.folds == folds

  var stack = Stack.flat(grid)
  for fold in folds { stack = stack.folded(fold) }

  stack
}

pub fn Stack.folded(take self, fold: Fold) -> Stack {
  proved require follows_grid(@grid, fold)
  claim result.grid == old @grid and result.folds == old @folds + [fold]

  staying = @layers.map(layer => Layer { ..layer, piece: layer.piece.staying_part(fold) })
  flaps = @layers.map(layer => Layer {
    piece: layer.piece.landed_flap(fold),
    is_face_up: not layer.is_face_up,
  })

  // On the side that stays, each place gains the layers that were at its mirror image.
  prove every at: Spot {
    depth(staying + flaps.reversed(), at)
      == if beyond(fold, at) < 0 {
        depth(@layers, at) + depth(@layers, reflected(fold, at))
      } else {
        0
      }
  } by {
    if beyond(fold, at) < 0 {
      same_depth(staying, at, @layers, at)
      same_depth(flaps, at, @layers, reflected(fold, at))
    } else {
      prove depth(staying, at) == 0 and depth(flaps, at) == 0
    }
  }

  // Every old edge is kept, and wherever the crease crosses paper it makes a new one.
  prove every at: Spot {
    has_no_edge(staying + flaps.reversed(), at) == is_clear(@grid, @folds + [fold], at)
  } by {
    edges_of_both(staying, flaps, at)
    edges_of_half(fold, staying, at, @layers, at)
    edges_of_half(fold, flaps, at, @layers, reflected(fold, at))
  }

  // The flap turns over as one, so what was its top layer lands first.
  Stack { grid: @grid, folds: @folds + [fold], layers: staying + flaps.reversed() }
}

proof fn same_depth(a: [Layer], in_a: Spot, b: [Layer], in_b: Spot) {
  require a.size == b.size
  require every i in 0..a.size { is_inside(a[i].piece, in_a) == is_inside(b[i].piece, in_b) }
  claim depth(a, in_a) == depth(b, in_b)

  if a.size > 0 { same_depth(a[..a.size - 1], in_a, b[..b.size - 1], in_b) }
}

proof fn edges_of_both(a: [Layer], b: [Layer], at: Spot) {
  claim has_no_edge(a + b.reversed(), at) == (has_no_edge(a, at) and has_no_edge(b, at))
}

// `half` is what stayed of each layer, or what was lifted, and its paper at `at` was at `source`.
proof fn edges_of_half(fold: Fold, half: [Layer], at: Spot, layers: [Layer], source: Spot) {
  require half.size == layers.size
  require every i in 0..half.size {
    is_inside(half[i].piece, at) == (beyond(fold, at) < 0 and is_inside(layers[i].piece, source))
      and is_inside_or_on(half[i].piece, at)
        == (beyond(fold, at) <= 0 and is_inside_or_on(layers[i].piece, source))
  }

  claim has_no_edge(half, at)
    == (beyond(fold, at) > 0
      or (has_no_edge(layers, source) and (beyond(fold, at) < 0 or depth(layers, source) == 0)))
}

// Returns the stack as it was when only the first `count` folds had been made.
pub fn Stack.rewound(self, count: Size) -> Stack {
  require count <= @folds.size
  claim result.grid == @grid and result.folds == @folds[..count]

  Stack.of(@grid, @folds[..count])
}

// Returns the part of the sheet that no fold has lifted. Unless a flap overhangs, that's the
// outline of the whole stack.
pub fn Stack.base(self) -> Piece {
  claim every at: Spot { is_inside_or_on(result, at) == is_on_base(@grid, @folds, at) }

  @layers[0].piece
}

// Returns how far the base goes, across or up and down.
fn Stack.extent(self, direction: Direction) -> Int {
  proved require has_no_overhang(@grid, @folds), not direction.is_diagonal()
  claim is_extent(@grid, @folds, direction, result)

  extent = @base().extent(direction)
  proof base_is_outline(@grid, @folds, Spot { x: 0, y: 0 })
  proof extent_is_reached(@base(), landing(@folds, Spot { x: 0, y: 0 }), direction, extent)
  extent
}

// A line is the crease of two folds, which lift opposite sides. This picks one of the two.
pub spec fn is_canonical_line(line: Fold) -> Bool { Int(line.flap) < 4 }

// Returns the vertical, horizontal and diagonal lines through the middle of the paper.
pub fn Stack.middle_lines(self) -> List<Fold> {
  proved require has_no_overhang(@grid, @folds)
  claim every line: Fold {
    result.has(line) == (is_canonical_line(line) and is_middle_line(@grid, @folds, line))
  }

  (left, right, up, down) = (@extent(:left), @extent(:right), @extent(:up), @extent(:down))
  prove are_extents(@grid, @folds, Extents { left, right, up, down })
  prove every box: Extents {
    if are_extents(@grid, @folds, box) { box == Extents { left, right, up, down } }
  }

  twice_middle = Point { x: right - left, y: down - up }
  Direction.all[..4]
    .filter(flap => twice_middle.reach(flap) % 2 == 0)
    .map(flap => Fold { flap, offset: twice_middle.reach(flap) / 2 })
}

// Counts the layers that a punch at this point would go through.
pub fn Stack.layers_at(self, point: Point) -> Int {
  claim result == thickness(@grid, @folds, spot(point))

  @layers.count(layer => layer.piece.surrounds(point))
}

// Whether this is the center of a cell, there's paper at it, and no layer has a crease or an edge
// there.
pub fn Stack.can_punch(self, point: Point) -> Bool {
  claim result == is_site(@grid, @folds, spot(point))

  (point.x + @grid) % 2 != 0
    and (point.y + @grid) % 2 != 0
    and @layers_at(point) > 0
    and @layers.all(layer => layer.piece.surrounds(point) or not layer.piece.touches(point))
}

// Returns the cell centers that can be punched, in reading order.
pub fn Stack.punch_sites(self) -> List<Point> {
  claim is_in_reading_order(result)
  claim every point: Point {
    result.has(point) == (is_on_sheet(@grid, spot(point)) and is_site(@grid, @folds, spot(point)))
  }

  cell_centers(@grid).filter(center => @can_punch(center))
}
