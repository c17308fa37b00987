type Small = Int where -9 <= it <= 9

fn point(x: Int, y: Int) -> Point { Point { x, y } }

expect Fold { flap: :right, offset: 2 }.mirror(point(3, 1)) == point(1, 1)
expect Fold { flap: :up, offset: 0 }.mirror(point(3, -1)) == point(3, 1)
expect Fold { flap: :up_right, offset: 4 }.mirror(point(4, -4)) == point(0, 0)

test "a square surrounds its inside, and only touches its edge" {
  square = Piece.square(4)
  expect square.surrounds(point(3, -3))
  expect square.touches(point(4, -4)) and not square.surrounds(point(4, 0))
  expect not square.touches(point(5, 0))
}

test "a mirror image is straight across the crease, and just as far from it" (
  flap: Direction,
  offset: Small,
  x: Small,
  y: Small,
) {
  fold = Fold { flap, offset }
  image = fold.mirror(point(x, y))
  expect fold.overshoot(image) == -fold.overshoot(point(x, y))
  expect image.reach(flap.turned(2)) == point(x, y).reach(flap.turned(2))
  expect point(x, y).reach(flap) == x * flap.step().x + y * flap.step().y
}

test "a fold splits a piece into the part that stays and a mirrored flap" {
  piece = Piece.square(4).staying_part(Fold { flap: each(Direction.all), offset: 2 })
  fold = Fold { flap: each(Direction.all), offset: each(-2, 0, 2) }
  for x in -9..=9 {
    for y in -9..=9 {
      at = point(x, y)
      stays = fold.overshoot(at) < 0
      expect piece.staying_part(fold).surrounds(at) == (stays and piece.surrounds(at))
      expect piece.landed_flap(fold).surrounds(at) == (stays and piece.surrounds(fold.mirror(at)))
    }
  }
}

test "corners and areas" {
  square = Piece.square(4)
  expect square.corners() == [point(4, 4), point(-4, 4), point(-4, -4), point(4, -4)]
  expect square.area() == 16 * 8

  corner_in = Fold { flap: :up_right, offset: 4 }
  expect square.staying_part(corner_in).corners().size == 5
  expect square.landed_flap(corner_in).corners() == [point(4, 0), point(0, 0), point(0, -4)]
  expect square.landed_flap(corner_in).area() == 2 * 8
  expect square.landed_flap(Fold { flap: :right, offset: 6 }).corners() == []
}

test "a piece's extent is that of its furthest corner" {
  piece = Piece.square(4)
    .staying_part(Fold { flap: each(Direction.all), offset: 2 })
    .staying_part(Fold { flap: each(Direction.all), offset: each(0, 2) })
  for direction in Direction.all {
    expect piece.extent(direction) == piece.corners().map(corner => corner.reach(direction)).max()
  }
}
