// Lets a test draw a division in letters.
import ./board { Board, Cell, Dot }
import ./division { Division, Region }

// Reads rows such as "aab cab caa". Each letter is a region, with its dot in the middle of its
// bounding box. Each hyphen is a region of one cell, and a period is an open cell.
pub fn sketch(text: Str) -> Division {
  rows = text.words().list()
  board = Board { width: rows[0].size, height: rows.size }
  var division = Division(board)
  for letter, cells in board.cells().group_by(cell => rows[cell.y][cell.x]) {
    if letter == '.' { continue }
    dot = Dot { x: both_ends(cells.map(cell => cell.x)), y: both_ends(cells.map(cell => cell.y)) }
    for cell in cells {
      division.assign(cell, if letter == '-' { cell.middle() } else { dot })
    }
  }

  division
}

fn both_ends(numbers: [Int]) -> Int {
  sorted = numbers.sorted()
  sorted[0] + sorted[sorted.size - 1]
}

// Returns the largest region of a sketch.
pub fn sketch_region(text: Str) -> Region {
  regions = sketch(text).regions()
  regions.max_by(region => region.steps.size) else panic("a sketch has a region")
}
