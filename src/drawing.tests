import ./geometry { Fold, Point }
import ./samples { puzzle_of }
import ./stack { Stack }

test "a fold is shown by its crease, and an arrow from the flap to where it lands" {
  svg = folding(Stack.flat(4), Fold { flap: :right, offset: 0 }).into_text()
  expect svg.contains(`<line class="crease" x1="0" y1="840" x2="0" y2="-840"/>`)
  expect svg.contains(`<path class="arrow" d="M420 0Q0 210 -420 0"/>`)
}

test "a punched stack shows the back of its flap on top, and its punches" {
  svg = punched(puzzle_of(4, [(:up_right, 4)], [(1, -1)])).into_text()
  expect svg.contains(`<polygon class="back" points="840,0 0,0 0,-840"/><path class="grid"`)
  expect svg.ends_with(`<circle class="hole" cx="210" cy="-210" r="126"/>`)
}

test "empty layers aren't drawn" {
  puzzle = puzzle_of(4, [(:right, 2), (:left, 2)], [(1, 1)])
  expect punched(puzzle).text().count("<polygon") == 3
}

test "a sheet's picture doesn't depend on the order in which its holes were found" {
  (a, b) = (Point { x: 1, y: 3 }, Point { x: -3, y: 1 })
  expect flat_sheet(4, Set.of([a, b])).text() == flat_sheet(4, Set.of([b, a])).text()
}

test "every hole is drawn, wherever it is" {
  expect flat_sheet(4, Set.of([Point { x: 0, y: 0 }])).text().count("<circle") == 1
}
