// Why the solver's steps are those that the grades describe.
part of solver

proof fn reach_is_exact(known: Division, dot: Dot, reached: Map<Cell, Int>) {
  require known.leads_back(dot, reached), known.misses_nothing(dot, reached)
  claim every cell: Cell { reached.has(cell) == grades.reaches(known, dot, cell) }

  prove every cell, distance in reached { grades.reaches_in(known, dot, cell, distance) } by {
    reached_has_path(known, dot, reached, cell, distance)
  }

  prove every cell: Cell {
    every steps: Int {
      if grades.reaches_in(known, dot, cell, steps) { reached.has(cell) }
    }
  } by {
    path_is_reached(known, dot, reached, cell, steps)
  }
}

proof fn reached_has_path(
  known: Division,
  dot: Dot,
  reached: Map<Cell, Int>,
  cell: Cell,
  distance: Int,
) {
  require known.leads_back(dot, reached), reached.get(cell) == distance
  claim grades.reaches_in(known, dot, cell, distance)
  decreases distance

  prove every before: Cell {
    if distance > 0 and reached.get(before) == distance - 1 {
      grades.reaches_in(known, dot, before, distance - 1)
    }
  } by {
    reached_has_path(known, dot, reached, before, distance - 1)
  }
}

proof fn path_is_reached(
  known: Division,
  dot: Dot,
  reached: Map<Cell, Int>,
  cell: Cell,
  steps: Int,
) {
  require known.misses_nothing(dot, reached), grades.reaches_in(known, dot, cell, steps)
  claim reached.has(cell)
  decreases steps

  prove every before: Cell {
    if steps > 0 and grades.reaches_in(known, dot, before, steps - 1) { reached.has(before) }
  } by {
    path_is_reached(known, dot, reached, before, steps - 1)
  }
}

proof fn follows_in(puzzle: Puzzle, first: Division, last: Division, sweeps: grades.Steps) {
  require sweeps.count >= 0, grades.follows_by_sweeps(puzzle, first, last, sweeps.count)
  claim grades.follows(puzzle, first, last)
}

proof fn worked_out_in(puzzle: Puzzle, known: Division, steps: grades.Steps) {
  require steps.count >= 0, grades.is_worked_out_in(puzzle, known, steps.count)
  claim grades.is_worked_out(puzzle, known)
}

proof fn one_more_step(puzzle: Puzzle, before: Division, after: Division) {
  require grades.follows(puzzle, before, after)
    or grades.follows_by_supposing(puzzle, before, after)
  claim if grades.is_worked_out(puzzle, before) { grades.is_worked_out(puzzle, after) }

  prove every steps: grades.Steps {
    if steps.count >= 0 and grades.is_worked_out_in(puzzle, before, steps.count) {
      grades.is_worked_out(puzzle, after)
    }
  } by {
    worked_out_in(puzzle, after, grades.Steps { count: steps.count + 1 })
  }
}
