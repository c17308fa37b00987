import random
import ./geometry { Fold, Point }

expect [1, 2, 3].map(count => combination_count(16, count)) == [16, 120, 560]
expect [0, 1, 2, 3].map(total => combination_count(total, 3)) == [0, 0, 0, 1]

test "every puzzle is dealt once, and then there are none" {
  var rng = random.new(each(1, 2)), supply = Supply.new(4, 1, 2)
  var dealt = Set<(List<Fold>, List<Point>)>()
  while supply.deal(edit rng) is some(puzzle) {
    is_new = dealt.add((puzzle.stack.folds, puzzle.punches))
    expect is_new
  }

  // Each of the five kinds of fold has four directions. They leave 8, 12, 6, 10 and 13 sites.
  expect dealt.size == 4 * (28 + 66 + 15 + 45 + 78)
}
