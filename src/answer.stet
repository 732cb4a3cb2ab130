// Checks that a division answers a puzzle.
import ./board { Cell, Dot, Puzzle }
import ./division { Division, Region }
import ./rules

pub fn is_answer(puzzle: Puzzle, division: Division) -> Bool {
  claim result == rules.answers(puzzle, division)

  if division.board != puzzle.board or not division.open_cells().is_empty() { return false }

  var regions = Map<Dot, Region>()
  for at, dot in puzzle.dots {
    invariant every other, region in regions {
      puzzle.dots.has(other)
        and division.leads_back(other, region.steps)
        and division.misses_nothing(other, region.steps)
    }

    invariant every other in puzzle.dots[..at] { regions.has(other) }

    invariant every other in puzzle.dots[..at] {
      every cell: Cell {
        if rules.lies_on(other, cell) { division.owner(cell) == other }
      }
    }

    if dot.core().any(cell => division.owner(cell) != dot) { return false }
    regions[dot] = division.reach(dot)
  }

  // A dot only reaches a cell by an unbroken path of opposite pairs.
  cells = puzzle.board.cells()
  for at, cell in cells {
    invariant every other in cells[..at] { rules.is_placed(puzzle, division, other) }

    dot = division.owner(cell) else return false
    region = regions.get(dot) else return false
    proof reaches_whole_region(puzzle, division, dot, region.steps)
    if not region.steps.has(cell) { return false }
    proof reached_is_joined(division, dot, region.steps, cell, region.steps[cell])
  }

  true
}

proof fn reached_is_joined(
  division: Division,
  dot: Dot,
  steps: Map<Cell, Int>,
  cell: Cell,
  distance: Int,
) {
  require division.is_full(), division.leads_back(dot, steps), steps.get(cell) == distance
  claim rules.is_joined(division, dot, cell, distance)
  decreases distance

  prove every before: Cell {
    if distance > 0 and steps.get(before) == distance - 1 {
      rules.is_joined(division, dot, before, distance - 1)
    }
  } by {
    reached_is_joined(division, dot, steps, before, distance - 1)
  }
}

// In any answer that's left, a dot's region lies within what the dot can reach.
pub proof fn reaches_whole_region(
  puzzle: Puzzle,
  known: Division,
  dot: Dot,
  reached: Map<Cell, Int>,
) {
  require known.misses_nothing(dot, reached)
  claim every rival: Division {
    every cell: Cell {
      if rules.fits(puzzle, known, rival) and rival.owner(cell) == dot { reached.has(cell) }
    }
  }

  prove every rival: Division {
    every cell: Cell {
      every steps: Int {
        if rules.fits(puzzle, known, rival) and rules.is_joined(rival, dot, cell, steps) {
          reached.has(cell)
        }
      }
    }
  } by {
    joined_is_reached(puzzle, known, rival, dot, reached, cell, steps)
  }
}

proof fn joined_is_reached(
  puzzle: Puzzle,
  known: Division,
  rival: Division,
  dot: Dot,
  reached: Map<Cell, Int>,
  cell: Cell,
  steps: Int,
) {
  require known.misses_nothing(dot, reached), rules.fits(puzzle, known, rival)
  require rules.is_joined(rival, dot, cell, steps)
  claim reached.has(cell)
  decreases steps

  prove rules.is_placed(puzzle, rival, cell)
  prove every before: Cell {
    if steps > 0 and rules.is_joined(rival, dot, before, steps - 1) { reached.has(before) }
  } by {
    joined_is_reached(puzzle, known, rival, dot, reached, before, steps - 1)
  }
}
