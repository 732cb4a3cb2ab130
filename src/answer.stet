// Checks that a division answers a puzzle.
import ./board { Cell, Dot, Puzzle }
import ./division { Division, Region }
import ./rules

pub fn is_answer(puzzle: Puzzle, division: Division) -> Bool {
  claim if result { rules.answers(puzzle, division) }

  if division.board != puzzle.board or not division.open_cells().is_empty() { return false }

  var regions = Map<Dot, Region>()
  for at, dot in puzzle.dots {
    invariant every other, region in regions {
      puzzle.dots.has(other) and division.leads_back(other, region.steps)
    }

    invariant every other in puzzle.dots[..at] {
      every cell: Cell {
        if rules.lies_on(other, cell) { division.owner(cell) == other }
      }
    }

    if dot.core().any(cell => division.owner(cell) != dot) { return false }
    regions[dot] = division.reach(dot)
  }

  // A dot only reaches a cell by an unbroken path of opposite pairs.
  cells = puzzle.board.cells()
  for at, cell in cells {
    invariant every other in cells[..at] { rules.is_placed(puzzle, division, other) }

    dot = division.owner(cell) else return false
    region = regions.get(dot) else return false
    if not region.steps.has(cell) { return false }
    proof reached_is_joined(division, dot, region.steps, cell, region.steps[cell])
  }

  true
}

proof fn reached_is_joined(
  division: Division,
  dot: Dot,
  steps: Map<Cell, Int>,
  cell: Cell,
  distance: Int,
) {
  require division.is_full(), division.leads_back(dot, steps), steps.get(cell) == distance
  claim rules.is_joined(division, dot, cell, distance)
  decreases distance

  prove every before: Cell {
    if distance > 0 and steps.get(before) == distance - 1 {
      rules.is_joined(division, dot, before, distance - 1)
    }
  } by {
    reached_is_joined(division, dot, steps, before, distance - 1)
  }
}
