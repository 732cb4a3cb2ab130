// The rules of the puzzle, as the claims state them. Nothing here runs.
import ./board { Board, Cell, Dot, Puzzle }
import ./division { Division }
import ./repeats { Motion }

pub spec fn lies_on(dot: Dot, cell: Cell) -> Bool {
  -1 <= 2 * cell.x - dot.x <= 1 and -1 <= 2 * cell.y - dot.y <= 1
}

pub spec fn share_a_side(a: Cell, b: Cell) -> Bool {
  (a.x == b.x and (a.y == b.y + 1 or a.y == b.y - 1))
    or (a.y == b.y and (a.x == b.x + 1 or a.x == b.x - 1))
}

// A path of at most `steps` steps leads from under the dot to the cell, and stays in its region.
pub spec fn is_joined(division: Division, dot: Dot, cell: Cell, steps: Int) -> Bool {
  decreases steps

  if division.owner(cell) != dot { return false }
  if lies_on(dot, cell) { return true }
  steps > 0 and any before: Cell {
    share_a_side(before, cell) and is_joined(division, dot, before, steps - 1)
  }
}

// The cell belongs to one of the puzzle's dots and is joined to it, and a half turn around that dot
// takes it to a cell of the same region.
pub spec fn is_placed(puzzle: Puzzle, division: Division, cell: Cell) -> Bool {
  dot = division.owner(cell) else return false
  puzzle.dots.has(dot)
    and division.owner(Cell { x: dot.x - cell.x, y: dot.y - cell.y }) == dot
    and any steps: Int { is_joined(division, dot, cell, steps) }
}

// Every cell is placed, and every dot lies wholly inside its own region.
pub spec fn answers(puzzle: Puzzle, division: Division) -> Bool {
  division.board == puzzle.board
    and every cell: Cell {
      if puzzle.board.has(cell) { is_placed(puzzle, division, cell) }
    }
    and every dot in puzzle.dots {
      every cell: Cell {
        if lies_on(dot, cell) { division.owner(cell) == dot }
      }
    }
}

pub spec fn has_answer(puzzle: Puzzle) -> Bool {
  any division: Division { answers(puzzle, division) }
}

// The division is an answer, and any other answer gives every cell to the same dot.
pub spec fn is_only_answer(puzzle: Puzzle, key: Division) -> Bool {
  answers(puzzle, key) and every rival: Division {
    if answers(puzzle, rival) {
      every cell: Cell { rival.owner(cell) == key.owner(cell) }
    }
  }
}

// The rival is an answer to the puzzle, and agrees with all that's known so far.
pub spec fn fits(puzzle: Puzzle, known: Division, rival: Division) -> Bool {
  answers(puzzle, rival) and known.board == puzzle.board and every cell: Cell {
    known.owner(cell) is none or known.owner(cell) == rival.owner(cell)
  }
}

pub spec fn is_between(first: Cell, last: Cell, cell: Cell) -> Bool {
  first.x <= cell.x <= last.x and first.y <= cell.y <= last.y
}

// The dot's region is a single cell or a filled rectangle.
pub spec fn is_rectangle(key: Division, dot: Dot) -> Bool {
  any first: Cell {
    any last: Cell { fills(key, dot, first, last) }
  }
}

pub spec fn fills(key: Division, dot: Dot, first: Cell, last: Cell) -> Bool {
  every cell: Cell { (key.owner(cell) == dot) == is_between(first, last, cell) }
}

pub spec fn area_of(key: Division, dot: Dot) -> Int {
  key.board.cells().count(cell => key.owner(cell) == dot)
}

// Rectangles are more than half of the regions, or cover more than half of the board.
pub spec fn is_mostly_plain(puzzle: Puzzle, key: Division) -> Bool {
  plain = puzzle.dots.filter(dot => is_rectangle(key, dot))
  2 * plain.size > puzzle.dots.size
    or 2 * plain.sum(dot => area_of(key, dot)) > puzzle.board.width * puzzle.board.height
}

// The motion takes a dot of this board from one place to the other. Turns are clockwise.
pub spec fn lands_on(motion: Motion, board: Board, from: Dot, to: Dot) -> Bool {
  right = 2 * (board.width - 1)
  bottom = 2 * (board.height - 1)
  match motion {
    :stay => to.x == from.x and to.y == from.y
    :quarter_turn => to.x == bottom - from.y and to.y == from.x
    :half_turn => to.x == right - from.x and to.y == bottom - from.y
    :three_quarter_turn => to.x == from.y and to.y == right - from.x
    :mirror_across => to.x == right - from.x and to.y == from.y
    :mirror_down => to.x == from.x and to.y == bottom - from.y
    :mirror_diagonal => to.x == from.y and to.y == from.x
    :mirror_antidiagonal => to.x == bottom - from.y and to.y == right - from.x
  }
}

// The motion lays the first puzzle exactly on the second, with no dot of either left over.
pub spec fn moves_onto(motion: Motion, first: Puzzle, second: Puzzle) -> Bool {
  boards_match = if motion is :stay | :half_turn | :mirror_across | :mirror_down {
    second.board == first.board
  } else {
    second.board.width == first.board.height and second.board.height == first.board.width
  }

  boards_match
    and every from in first.dots {
      any to in second.dots { lands_on(motion, first.board, from, to) }
    }
    and every to in second.dots {
      any from in first.dots { lands_on(motion, first.board, from, to) }
    }
}

pub spec fn is_same_puzzle(first: Puzzle, second: Puzzle) -> Bool {
  any motion: Motion { moves_onto(motion, first, second) }
}
