// What each grade means, as the claims state it. Nothing here runs. A visitor may take the steps
// that are described here in any order, and may overlook some, where the solver never does.
import ./board { Cell, Dot, Puzzle }
import ./division { Division }
import ./rules
import ./solver { Grade }

// A number of steps, with no upper limit.
pub spec data Steps { count: Int }

// The grade's reasoning is enough, and no lower grade's is.
pub spec fn has_grade(puzzle: Puzzle, grade: Grade) -> Bool {
  is_enough(puzzle, grade) and match grade {
    :easy => true
    :medium => not is_enough(puzzle, :easy)
    :hard => not is_enough(puzzle, :easy) and not is_enough(puzzle, :medium)
  }
}

// There's a way to fill the board by this grade's reasoning.
pub spec fn is_enough(puzzle: Puzzle, grade: Grade) -> Bool {
  match grade {
    :easy => is_solved_in(puzzle, few_sweeps(puzzle.board.width * puzzle.board.height))
    :medium => any sweeps: Steps { is_solved_in(puzzle, sweeps.count) }
    :hard => any known: Division { is_worked_out(puzzle, known) and known.is_full() }
  }
}

// One on a board of under 32 cells, and one more each time that doubles.
pub spec fn few_sweeps(area: Int) -> Int {
  claim result >= 1

  if area < 32 { 1 } else { few_sweeps(area / 2) + 1 }
}

pub spec fn is_solved_in(puzzle: Puzzle, sweeps: Int) -> Bool {
  any given: Division {
    any known: Division {
      is_given(puzzle, given)
        and follows_by_sweeps(puzzle, given, known, sweeps)
        and known.is_full()
    }
  }
}

// Nothing is known but cells that lie under their dots.
pub spec fn is_given(puzzle: Puzzle, known: Division) -> Bool {
  known.board == puzzle.board and every cell: Cell {
    if known.owner(cell) is some(dot) { puzzle.dots.has(dot) and rules.lies_on(dot, cell) }
  }
}

pub spec fn is_free(known: Division, dot: Dot, cell: Cell) -> Bool {
  known.board.has(cell) and (known.owner(cell) else dot) == dot
}

// A path of at most `steps` steps leads from under the dot to the cell, through cells that are free
// for that dot, and whose opposites are too.
pub spec fn reaches_in(known: Division, dot: Dot, cell: Cell, steps: Int) -> Bool {
  decreases steps

  if not is_free(known, dot, cell) { return false }
  if not is_free(known, dot, Cell { x: dot.x - cell.x, y: dot.y - cell.y }) { return false }
  if rules.lies_on(dot, cell) { return true }
  steps > 0 and any before: Cell {
    rules.share_a_side(before, cell) and reaches_in(known, dot, before, steps - 1)
  }
}

pub spec fn reaches(known: Division, dot: Dot, cell: Cell) -> Bool {
  any steps: Int { reaches_in(known, dot, cell, steps) }
}

// The dot reaches the cell, and no other does.
pub spec fn is_forced(puzzle: Puzzle, known: Division, dot: Dot, cell: Cell) -> Bool {
  puzzle.dots.has(dot)
    and reaches(known, dot, cell)
    and every other in puzzle.dots { other == dot or not reaches(known, other, cell) }
}

// Each cell that's been filled in was forced, or is opposite one that was.
pub spec fn follows_by_a_sweep(puzzle: Puzzle, before: Division, after: Division) -> Bool {
  after.board == before.board and every cell: Cell {
    if after.owner(cell) is some(dot) {
      before.owner(cell) == dot
        or is_forced(puzzle, before, dot, cell)
        or is_forced(puzzle, before, dot, Cell { x: dot.x - cell.x, y: dot.y - cell.y })
    }
  }
}

pub spec fn follows_by_sweeps(
  puzzle: Puzzle,
  first: Division,
  last: Division,
  sweeps: Int,
) -> Bool {
  decreases sweeps

  if sweeps <= 0 { return last == first }
  any before: Division {
    follows_by_sweeps(puzzle, first, before, sweeps - 1)
      and follows_by_a_sweep(puzzle, before, last)
  }
}

// Some number of sweeps leads from `first` to `last`.
pub spec fn follows(puzzle: Puzzle, first: Division, last: Division) -> Bool {
  any sweeps: Steps {
    sweeps.count >= 0 and follows_by_sweeps(puzzle, first, last, sweeps.count)
  }
}

// There's a cell that no dot reaches.
pub spec fn is_dead_end(puzzle: Puzzle, known: Division) -> Bool {
  any cell: Cell {
    puzzle.board.has(cell) and every dot in puzzle.dots { not reaches(known, dot, cell) }
  }
}

pub spec fn leads_to_dead_end(puzzle: Puzzle, known: Division) -> Bool {
  any last: Division { follows(puzzle, known, last) and is_dead_end(puzzle, last) }
}

// The only change is that the dot gets the cell and its opposite.
pub spec fn adds_pair(before: Division, after: Division, dot: Dot, cell: Cell) -> Bool {
  after.board == before.board and every other: Cell {
    if other == cell or (other.x + cell.x == dot.x and other.y + cell.y == dot.y) {
      after.owner(other) == dot
    } else {
      after.owner(other) == before.owner(other)
    }
  }
}

// If the dot is given the cell, sweeps lead to a dead end.
pub spec fn is_ruled_out(puzzle: Puzzle, known: Division, dot: Dot, cell: Cell) -> Bool {
  any supposed: Division {
    adds_pair(known, supposed, dot, cell) and leads_to_dead_end(puzzle, supposed)
  }
}

// Every other dot that reaches the cell is ruled out.
pub spec fn is_last_choice(puzzle: Puzzle, known: Division, dot: Dot, cell: Cell) -> Bool {
  puzzle.dots.has(dot) and every other in puzzle.dots {
    if other != dot and reaches(known, other, cell) { is_ruled_out(puzzle, known, other, cell) }
  }
}

pub spec fn follows_by_supposing(puzzle: Puzzle, before: Division, after: Division) -> Bool {
  any dot: Dot {
    any cell: Cell {
      is_last_choice(puzzle, before, dot, cell) and adds_pair(before, after, dot, cell)
    }
  }
}

// Each step is a run of sweeps, or fills one pair of cells by supposing.
pub spec fn is_worked_out_in(puzzle: Puzzle, known: Division, steps: Int) -> Bool {
  decreases steps

  if steps <= 0 { return is_given(puzzle, known) }
  any before: Division {
    is_worked_out_in(puzzle, before, steps - 1)
      and (follows(puzzle, before, known) or follows_by_supposing(puzzle, before, known))
  }
}

pub spec fn is_worked_out(puzzle: Puzzle, known: Division) -> Bool {
  any steps: Steps {
    steps.count >= 0 and is_worked_out_in(puzzle, known, steps.count)
  }
}
