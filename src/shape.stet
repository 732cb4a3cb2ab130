// Tells swirls from plain shapes.
part proofs/shape

import ./answer
import ./board { Cell, Dot, Puzzle }
import ./division { Division, Region }
import ./rules

// The region lists exactly its dot's cells, which are symmetric and include those under the dot.
spec fn is_region_of(key: Division, region: Region) -> Bool {
  every cell: Cell { region.steps.has(cell) == (key.owner(cell) == region.dot) }
    and every cell, _ in region.steps { region.steps.has(region.dot.opposite(cell)) }
    and region.steps.has(Cell { x: region.dot.x / 2, y: region.dot.y / 2 })
}

// Returns true for a single cell or a filled rectangle.
pub fn is_plain(region: Region) -> Bool {
  claim every key: Division {
    if is_region_of(key, region) { result == rules.is_rectangle(key, region.dot) }
  }

  // A region is symmetric, so its farthest cells on one side give its whole width and height.
  var width = 0, height = 0
  for cell, _ in region.steps {
    invariant every seen, _ in region.steps {
      _rest.has(seen) or (2 * seen.x - region.dot.x < width and 2 * seen.y - region.dot.y < height)
    }

    invariant width == 0 or any seen, _ in region.steps { 2 * seen.x - region.dot.x + 1 == width }
    invariant height == 0 or any seen, _ in region.steps { 2 * seen.y - region.dot.y + 1 == height }

    width = max(width, 2 * cell.x - region.dot.x + 1)
    height = max(height, 2 * cell.y - region.dot.y + 1)
  }

  prove every key: Division {
    if is_region_of(key, region) {
      rules.is_rectangle(key, region.dot) == (region.steps.size == width * height)
    }
  } by {
    prove width > 0 and height > 0
    rectangle_by_size(key, region, Cell {
      x: (region.dot.x + width - 1) / 2,
      y: (region.dot.y + height - 1) / 2,
    })
  }

  region.steps.size == width * height
}

// Returns how far plain shapes outnumber the swirls, or by how many cells they cover more of the
// board, whichever is worse. A board is mostly plain if that's above 0.
pub fn plain_excess(division: Division) -> Size {
  claim every puzzle: Puzzle {
    if rules.answers(puzzle, division) { (result > 0) == rules.is_mostly_plain(puzzle, division) }
  }

  regions = division.regions()
  plain = regions.filter(region => is_plain(region))
  by_count = 2 * plain.size - regions.size
  by_area = 2 * plain.sum(region => region.steps.size) - division.board.area()
  prove every puzzle: Puzzle {
    if rules.answers(puzzle, division) {
      (by_count > 0 or by_area > 0) == rules.is_mostly_plain(puzzle, division)
    }
  } by {
    totals_agree(puzzle, division, regions, plain)
  }

  max(max(by_count, by_area), 0)
}

pub fn is_mostly_plain(division: Division) -> Bool { plain_excess(division) > 0 }

// Returns 1 if the step goes clockwise around the dot, -1 if it goes the other way, and 0 if it
// goes straight toward or away from it.
pub fn turn(dot: Dot, from: Cell, to: Cell) -> Int {
  ((2 * from.x - dot.x) * (to.y - from.y) - (2 * from.y - dot.y) * (to.x - from.x)).sign()
}

// Returns 1 if a path through these three cells bends right, -1 if it bends left, and 0 if it's
// straight.
fn bend(from: Cell, through: Cell, to: Cell) -> Int {
  (through.x - from.x) * (to.y - through.y) - (through.y - from.y) * (to.x - through.x)
}

// Measures how far the arms wind clockwise on their way out from the dot. It's negative if they
// wind the other way, and 0 for any shape that's its own mirror image. Bends count double, or long
// straight arms would score as well as hooked ones.
pub fn curl(region: Region) -> Int {
  var total = 0
  for cell, distance in region.steps {
    around = cell.neighbors()
    for next in around {
      if region.steps.get(next) != distance + 1 { continue }
      total += turn(region.dot, cell, next)
      for previous in around {
        if region.steps.get(previous) == distance - 1 { total += 2 * bend(previous, cell, next) }
      }
    }
  }

  total
}

// Counts the two-by-two squares in the region. Slim arms have none.
pub fn blocks(region: Region) -> Int {
  region.steps.count((cell, _) => {
    right = Cell { x: cell.x + 1, y: cell.y }
    below = Cell { x: cell.x, y: cell.y + 1 }
    diagonal = Cell { x: cell.x + 1, y: cell.y + 1 }
    region.steps.has(right) and region.steps.has(below) and region.steps.has(diagonal)
  })
}
