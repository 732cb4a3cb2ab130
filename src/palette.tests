import random
import ./board { Board }
import ./growth
import ./sketch { sketch }

fn expect_neighbors_differ(division: Division) {
  hues = paint(division)
  for cell in division.board.cells() {
    dot = division.owner(cell) else panic("no cell is open")
    for other in cell.neighbors().filter_map(next => division.owner(next)) {
      expect (hues[dot] == hues[other]) == (dot == other)
    }
  }
}

test "regions that share a side have different hues" {
  var rng = random.new(each(0..4))
  expect_neighbors_differ(growth.grow(Board { width: 10, height: 9 }, edit rng))
}

test "a region may have more neighbors than there are hues" {
  expect_neighbors_differ(sketch("---------- aaaaaaaaaa ----------"))
}

test "a board may be one region" { expect paint(sketch("aa")).size == 1 }
