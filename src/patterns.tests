import ./stack { cell_centers }

test "each cell has a bit of its own" {
  grid = each(4..=8)
  for at, center in cell_centers(grid) { expect pattern(grid, Set.of([center])) == u64(1) << at }
}
