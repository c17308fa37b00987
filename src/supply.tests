import random
import ./geometry { Fold, Point }

test "every puzzle is dealt once, and then there are none" {
  var rng = random.new(each(1, 2))
  var supply = Supply.new(Kind { grid: 4, fold_count: 1, punch_count: 2 })
  var dealt = Set<(List<Fold>, List<Point>)>()
  while supply.deal(edit rng) is some(puzzle) {
    is_new = dealt.add((puzzle.stack.folds, puzzle.punches))
    expect is_new
  }

  // Each of the five kinds of fold has four directions. They leave 8, 12, 6, 10 and 13 sites.
  expect dealt.size == 4 * (28 + 66 + 15 + 45 + 78)
}
