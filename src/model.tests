// The rules of the puzzle, written from the spec's words, and a search that tries every division.
// It calls nothing in the program. Cells are numbered in reading order.
import ./board { Dot, Puzzle }

// Returns every answer, as the dot of each cell.
pub fn all_answers(puzzle: Puzzle) -> List<List<Dot>> {
  var answers = List<List<Dot>>()
  var owners: List<Dot?> = List.filled(puzzle.board.width * puzzle.board.height, none)
  search(puzzle, edit owners, edit answers)
  answers
}

fn search(puzzle: Puzzle, edit owners: List<Dot?>, edit answers: List<List<Dot>>) {
  cell = owners.find_where(owner => owner is none) else {
    full = owners.filter_map(owner => owner)
    if puzzle.dots.all(dot => is_one_piece(puzzle, full, dot)) { answers.push(full) }
    return
  }

  for dot in puzzle.dots {
    turned = half_turn(puzzle, cell, dot) else continue
    if owners[turned] is not none { continue }
    if puzzle.dots.any(
      other => other != dot and [cell, turned].any(at => lies_on(puzzle, other, at))
    ) {
      continue
    }

    owners[cell] = dot
    owners[turned] = dot
    search(puzzle, edit owners, edit answers)
    owners[cell] = none
    owners[turned] = none
  }
}

pub fn half_turn(puzzle: Puzzle, cell: Int, dot: Dot) -> Int? {
  width = puzzle.board.width
  x = dot.x - cell % width
  y = dot.y - cell / width
  if 0 <= x < width and 0 <= y < puzzle.board.height { y * width + x } else { none }
}

pub fn lies_on(puzzle: Puzzle, dot: Dot, cell: Int) -> Bool {
  width = puzzle.board.width
  (2 * (cell % width) - dot.x).abs() <= 1 and (2 * (cell / width) - dot.y).abs() <= 1
}

pub fn share_a_side(puzzle: Puzzle, cell: Int, other: Int) -> Bool {
  width = puzzle.board.width
  (cell % width - other % width).abs() + (cell / width - other / width).abs() == 1
}

fn is_one_piece(puzzle: Puzzle, owners: [Dot], dot: Dot) -> Bool {
  var piece: List<Int> = [owners.find(dot) else return false]
  loop {
    before = piece.size
    for cell, owner in owners {
      touches = piece.any(other => share_a_side(puzzle, cell, other))
      if owner == dot and touches { _ = piece.push_unique(cell) }
    }

    if piece.size == before { return before == owners.count(owner => owner == dot) }
  }
}

// Returns true if single cells and rectangles are most of the regions, or most of the cells.
pub fn is_mostly_plain(width: Int, owners: [Dot]) -> Bool {
  dots = Set.of(owners)
  plain = dots.filter(dot => {
    cells = List.filled_by(owners.size, cell => cell).filter(cell => owners[cell] == dot)
    columns = Set.of(cells.map(cell => cell % width))
    rows = Set.of(cells.map(cell => cell / width))
    cells.size == columns.size * rows.size
  })

  2 * plain.size > dots.size or 2 * owners.count(owner => plain.has(owner)) > owners.size
}
