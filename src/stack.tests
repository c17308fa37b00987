import ./geometry { Fold, Point }

const right_half_over = Fold { flap: :right, offset: 0 }
const top_half_down = Fold { flap: :up, offset: 0 }

fn point(x: Int, y: Int) -> Point { Point { x, y } }

expect cell_centers(4)[..2] == [point(-3, -3), point(-1, -3)]
expect cell_centers(5)[12] == point(0, 0)

test "folding in half twice makes four layers, in a quarter of the sheet" {
  stack = Stack.of(4, [right_half_over, top_half_down])
  expect stack.punch_sites() == [point(-3, 1), point(-1, 1), point(-3, 3), point(-1, 3)]
  expect stack.punch_sites().all(site => stack.layers_at(site) == 4)
  expect stack.layers.map(layer => layer.is_face_up) == [true, false, true, false]
  expect stack.rewound(1) == Stack.of(4, [right_half_over])
}

test "a narrow flap only thickens the paper that it covers" {
  stack = Stack.of(4, [Fold { flap: :right, offset: 2 }])
  expect [-3, -1, 1, 3].map(x => stack.layers_at(point(x, 1))) == [1, 1, 2, 0]
}

test "the cells along a diagonal crease can't be punched" {
  stack = Stack.of(4, [Fold { flap: :up_right, offset: 0 }])
  expect stack.punch_sites().size == 6
  expect not stack.can_punch(point(1, 1))
}

test "a crease that's hidden inside the stack can't be punched" {
  // The top right corner is folded in, and then the bottom half is laid over it.
  stack = Stack.of(4, [Fold { flap: :up_right, offset: 4 }, Fold { flap: :down, offset: 0 }])
  expect stack.layers_at(point(3, -1)) == 1
  expect not stack.can_punch(point(3, -1))
  expect stack.can_punch(point(3, -3)) and stack.layers_at(point(3, -3)) == 1
  expect stack.can_punch(point(1, -1)) and stack.layers_at(point(1, -1)) == 3
}
