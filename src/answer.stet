// What it takes for a division to answer a puzzle.
import ./board { Dot, Puzzle }
import ./division { Division, Region }

pub fn is_answer(puzzle: Puzzle, division: Division) -> Bool {
  if division.board != puzzle.board { return false }

  var regions = Map<Dot, Region>()
  for dot in puzzle.dots {
    if dot.core().any(cell => division.owner(cell) != dot) { return false }
    regions[dot] = division.reach(dot)
  }

  // A dot only reaches a cell by an unbroken path of opposite pairs.
  puzzle.board.cells().all(cell => {
    dot = division.owner(cell) else return false
    regions.get(dot) is some(region) and region.steps.has(cell)
  })
}
