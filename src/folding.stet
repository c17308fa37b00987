// Which folds are fit for a question.
import ./geometry { Direction, Fold, Piece, is_inside_or_on }
import ./physics { Spot, beyond, follows_grid, has_no_overhang, is_on_base, reflected }
import ./stack { Grid }

// Returns every fold along a grid line, or diagonally through the grid's corners.
fn grid_folds(grid: Grid) -> List<Fold> {
  claim every fold in result { follows_grid(grid, fold) }

  var folds = List<Fold>()
  for flap in Direction.all {
    rim = Piece.square(grid).limit(flap)
    for offset in 2 - rim..rim by 2 { folds.push(Fold { flap, offset }) }
  }

  folds
}

// Returns the folds that are easy to follow in a picture. Their flap lands wholly on the paper that
// stays, and is at least an eighth of the shape.
fn easy_folds(grid: Grid, outline: Piece) -> List<Fold> {
  claim every fold in result { follows_grid(grid, fold) and lands_on(outline, fold) }

  area = outline.area()
  grid_folds(grid).filter(fold => {
    outline.extent(fold.flap) > fold.offset
      and flap_lands_on(outline, fold)
      and 8 * outline.staying_part(fold.reversed()).area() >= area
  })
}

spec fn lands_on(outline: Piece, fold: Fold) -> Bool {
  every at: Spot {
    if is_inside_or_on(outline, at) and beyond(fold, at) > 0 {
      is_inside_or_on(outline, reflected(fold, at))
    }
  }
}

fn flap_lands_on(outline: Piece, fold: Fold) -> Bool {
  claim if result { lands_on(outline, fold) }

  outline.covers(outline.landed_flap(fold))
}

pub spec fn is_sequence(grid: Int, count: Int, folds: [Fold]) -> Bool {
  folds.size == count
    and has_no_overhang(grid, folds)
    and every fold in folds { follows_grid(grid, fold) }
}

// Returns every way to fold the sheet `count` times.
pub fn sequences(grid: Grid, count: Size) -> List<List<Fold>> {
  claim every folds in result { is_sequence(grid, count, folds) }

  sequences_after(grid, [], Piece.square(grid), count)
}

// Whether `sequences` lists these folds. Only tests show that it lists all that it should.
pub spec fn is_listed(grid: Grid, count: Size, folds: List<Fold>) -> Bool {
  opaque

  sequences(grid, count) returns _ and sequences(grid, count).has(folds)
}

// Returns every way to go on from the folds that are `done`, until there are `count` in all.
fn sequences_after(grid: Grid, done: [Fold], outline: Piece, count: Size) -> List<List<Fold>> {
  proved require is_sequence(grid, done.size, done)
  proved require every at: Spot { is_inside_or_on(outline, at) == is_on_base(grid, done, at) }
  claim every folds in result { is_sequence(grid, count, folds) }

  if done.size == count { return [done] }
  var found = List<List<Fold>>()
  for fold in easy_folds(grid, outline) {
    found.append(sequences_after(grid, done + [fold], outline.staying_part(fold), count))
  }

  found
}
