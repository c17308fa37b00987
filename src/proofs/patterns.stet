// Why a pattern's bits stand for its holes.
part of patterns

proof fn bit_shows_hole(grid: Grid, holes: Set<Point>, bits: Pattern, cell: Point) {
  require encodes(grid, holes, bits), is_cell(grid, spot(cell))
  claim has_bit(bits, bit_of(grid, cell)) == holes.has(cell)
}

proof fn cells_have_own_bits(grid: Grid, a: Point, b: Point) {
  require is_cell(grid, spot(a)), is_cell(grid, spot(b))
  claim 0 <= bit_of(grid, a) < 64
  claim if bit_of(grid, a) == bit_of(grid, b) { a == b }
}

proof fn differing_bits(a: u64, b: u64) {
  claim (a ^ b).count_ones() == a.count_ones() + b.count_ones() - 2 * (a & b).count_ones()
}

proof fn shared_bits_count_holes(
  grid: Grid,
  a: Set<Point>,
  a_bits: Pattern,
  b: Set<Point>,
  b_bits: Pattern,
) {
  require encodes(grid, a, a_bits), encodes(grid, b, b_bits)
  claim (a_bits & b_bits).count_ones() == holes_in_both(a, b)

  both = a.keys().filter(hole => b.has(hole))
  prove both.size == holes_in_both(a, b)
  prove every hole in a { has_bit(b_bits, bit_of(grid, hole)) == b.has(hole) } by {
    bit_shows_hole(grid, b, b_bits, hole)
  }

  prove every at in 0..64 {
    has_bit(a_bits & b_bits, at) == (has_bit(a_bits, at) and has_bit(b_bits, at))
  }

  prove every at in 0..64 {
    has_bit(a_bits & b_bits, at) == any hole in both { bit_of(grid, hole) == at }
  }

  cells_count_bits(grid, both)
  count_same(
    range_list(0, 64),
    at => has_bit(a_bits & b_bits, at),
    at => has_cell_at(grid, both, at),
  )
  ones_are_bits(a_bits & b_bits)
}

proof fn ones_are_bits(bits: u64) {
  claim bits.count_ones() == range_list(0, 64).count(at => has_bit(bits, at))
}

spec fn has_cell_at(grid: Grid, cells: [Point], at: Int) -> Bool {
  any cell in cells { bit_of(grid, cell) == at }
}

proof fn cells_count_bits(grid: Grid, cells: [Point]) {
  require cells.all_distinct(cell => cell), every cell in cells { is_cell(grid, spot(cell)) }
  claim range_list(0, 64).count(at => has_cell_at(grid, cells, at)) == cells.size

  if cells.last() is some(last) {
    earlier = cells[..cells.size - 1]
    cells_count_bits(grid, earlier)

    count_differs_at(
      range_list(0, 64),
      bit_of(grid, last),
      at => has_cell_at(grid, cells, at),
      at => has_cell_at(grid, earlier, at),
    )
  }
}

proof fn holes_are_shared_or_not(a: Set<Point>, b: Set<Point>) {
  claim a.count(hole => not b.has(hole)) == a.size - holes_in_both(a, b)
}
