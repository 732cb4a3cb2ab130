import ./sketch { sketch }

const middle = Dot { x: 2, y: 2 }

test "a finished region lists its cells by their steps from the dot" {
  expect sketch("aab cab caa").reach(middle).steps.into_list() == [
    (Cell { x: 1, y: 1 }, 0),
    (Cell { x: 1, y: 2 }, 1),
    (Cell { x: 1, y: 0 }, 1),
    (Cell { x: 2, y: 2 }, 2),
    (Cell { x: 0, y: 0 }, 2),
  ]
}

test "a dot can't reach a cell whose opposite is taken or off the board" {
  region = sketch("b... .a.. ....").reach(middle)
  expect region.steps.size == 7
  expect not region.steps.has(Cell { x: 2, y: 2 }) and not region.steps.has(Cell { x: 3, y: 1 })
}

test "a dot can't reach past a wall" {
  expect sketch(".b. ca. ...").reach(middle).steps.keys() == [Cell { x: 1, y: 1 }]
}

test "a puzzle is just the dots" {
  expect sketch("aab cab caa").puzzle().dots == [Dot { x: 4, y: 1 }, middle, Dot { x: 0, y: 3 }]
}

expect sketch("aa .b").open_cells() == [Cell { x: 0, y: 1 }]
