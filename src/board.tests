test "a dot lies on one, two or four cells" {
  expect Dot { x: 2, y: 4 }.core() == [Cell { x: 1, y: 2 }]
  expect Dot { x: 1, y: 4 }.core() == [Cell { x: 0, y: 2 }, Cell { x: 1, y: 2 }]
  expect Dot { x: 2, y: 3 }.core() == [Cell { x: 1, y: 1 }, Cell { x: 1, y: 2 }]
  expect Dot { x: 1, y: 1 }.core() == Board { width: 2, height: 2 }.cells()
}

test "a half turn keeps the cells under its dot" (dot: Dot) {
  expect dot.core().map(cell => dot.opposite(cell)) == dot.core().reversed()
}

test "cells are listed in the order of their indexes" (board: Board) {
  for index, cell in board.cells() { expect board.index(cell) == index }
}
