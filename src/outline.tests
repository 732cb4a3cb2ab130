import random
import ./board { Board }
import ./growth
import ./sketch { sketch_region }

// Returns the corners of each loop in a path whose radius is 0.
fn loops(text: Str) -> List<List<(Int, Int)>> {
  text.trim_suffix("Z").split('Z').map(part => part.split('L').list()[1..].map(corner => {
    numbers = corner.cut('A').0.words().map(word => word.to_int() else panic("a number"))
    (numbers[0], numbers[1])
  }))
}

// Casts a ray to the right from the middle of the cell, and counts the sides that it crosses.
fn encloses(text: Str, cell: Cell) -> Bool {
  var crossings = 0
  for corners in loops(text) {
    for index, (x, y) in corners {
      (_, next_y) = corners[(index + 1) % corners.size]
      if x > 100 * cell.x + 50 and min(y, next_y) < 100 * cell.y + 50 < max(y, next_y) {
        crossings += 1
      }
    }
  }

  crossings % 2 == 1
}

test "a cell's corners are rounded" {
  expect path(sketch_region("a"), 10)
    == "M50 0L90 0A10 10 0 0 1 100 10L100 90A10 10 0 0 1 90 100"
      + "L10 100A10 10 0 0 1 0 90L0 10A10 10 0 0 1 10 0Z"
}

test "each hole gets a loop of its own" {
  expect loops(path(sketch_region("aaaaa a-a-a aaaaa"), 0)).map(corners => corners.size)
    == [4, 4, 4]
}

test "a hole that's open at a corner is part of the outer loop" {
  expect loops(path(sketch_region("aa--- a-aaa aaa-a ---aa"), 0)).size == 1
}

test "a path encloses exactly its region's cells" {
  var rng = random.new(each(0..4))
  board = Board { width: 8, height: 7 }
  for region in growth.grow(board, edit rng).regions() {
    text = path(region, 0)
    for cell in board.cells() { expect encloses(text, cell) == region.steps.has(cell) }
  }
}
