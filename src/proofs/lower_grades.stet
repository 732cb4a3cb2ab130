// Why no visitor gets further by sweeps than the solver does. Knowing more only shortens what a dot
// can reach, so a cell that's forced for the visitor is forced for the solver too.
part of solver

spec fn is_within(less: Division, more: Division) -> Bool {
  less.board == more.board and every cell: Cell {
    less.owner(cell) is none or less.owner(cell) == more.owner(cell)
  }
}

spec fn is_paired(known: Division) -> Bool {
  every cell: Cell {
    if known.owner(cell) is some(dot) { known.owner(dot.opposite(cell)) == dot }
  }
}

// What's known is part of some answer, and is known in opposite pairs.
spec fn is_on_track(puzzle: Puzzle, known: Division) -> Bool {
  not is_hopeless(puzzle, known) and is_paired(known)
}

spec fn takes_all_forced(puzzle: Puzzle, before: Division, after: Division) -> Bool {
  is_within(before, after) and every cell: Cell {
    every dot: Dot {
      if grades.is_forced(puzzle, before, dot, cell) { after.owner(cell) == dot }
    }
  }
}

// Nobody knows more after this many sweeps.
spec fn is_ahead(puzzle: Puzzle, known: Division, sweeps: Int) -> Bool {
  every given: Division {
    every theirs: Division {
      if grades.is_given(puzzle, given)
          and grades.follows_by_sweeps(puzzle, given, theirs, sweeps) {
        is_within(theirs, known)
      }
    }
  }
}

proof fn path_stays_free(less: Division, more: Division, dot: Dot, cell: Cell, steps: Int) {
  require is_within(less, more), grades.reaches_in(more, dot, cell, steps)
  claim grades.reaches_in(less, dot, cell, steps)
  decreases steps

  prove every before: Cell {
    if steps > 0 and grades.reaches_in(more, dot, before, steps - 1) {
      grades.reaches_in(less, dot, before, steps - 1)
    }
  } by {
    path_stays_free(less, more, dot, before, steps - 1)
  }
}

proof fn reach_shrinks(less: Division, more: Division, dot: Dot, cell: Cell) {
  require is_within(less, more), grades.reaches(more, dot, cell)
  claim grades.reaches(less, dot, cell)

  prove every steps: Int {
    if grades.reaches_in(more, dot, cell, steps) { grades.reaches_in(less, dot, cell, steps) }
  } by {
    path_stays_free(less, more, dot, cell, steps)
  }
}

proof fn joined_is_path(puzzle: Puzzle, rival: Division, dot: Dot, cell: Cell, steps: Int) {
  require rules.answers(puzzle, rival), rules.is_joined(rival, dot, cell, steps)
  claim grades.reaches_in(rival, dot, cell, steps)
  decreases steps

  prove every before: Cell {
    if steps > 0 and rules.is_joined(rival, dot, before, steps - 1) {
      grades.reaches_in(rival, dot, before, steps - 1)
    }
  } by {
    joined_is_path(puzzle, rival, dot, before, steps - 1)
  }
}

proof fn owner_reaches(puzzle: Puzzle, known: Division, rival: Division, cell: Cell) {
  require fits(puzzle, known, rival), puzzle.board.has(cell)
  claim rival.owner(cell) is some(dot) and puzzle.dots.has(dot) and grades.reaches(known, dot, cell)

  if rival.owner(cell) is some(owner) {
    prove every steps: Int {
      if rules.is_joined(rival, owner, cell, steps) { grades.reaches_in(rival, owner, cell, steps) }
    } by {
      joined_is_path(puzzle, rival, owner, cell, steps)
    }

    reach_shrinks(known, rival, owner, cell)
  }
}

proof fn stays_forced(puzzle: Puzzle, less: Division, more: Division, dot: Dot, cell: Cell) {
  require is_within(less, more), not is_hopeless(puzzle, more)
  require grades.is_forced(puzzle, less, dot, cell)
  claim grades.is_forced(puzzle, more, dot, cell)

  prove every other in puzzle.dots {
    if grades.reaches(more, other, cell) { other == dot }
  } by {
    reach_shrinks(less, more, other, cell)
  }

  prove every rival: Division {
    if fits(puzzle, more, rival) { grades.reaches(more, dot, cell) }
  } by {
    owner_reaches(puzzle, more, rival, cell)
  }
}

proof fn stays_ahead(puzzle: Puzzle, before: Division, after: Division, sweeps: Int) {
  require not is_hopeless(puzzle, before), is_paired(after), takes_all_forced(puzzle, before, after)
  require sweeps >= 0, is_ahead(puzzle, before, sweeps)
  claim is_ahead(puzzle, after, sweeps + 1)

  prove every theirs: Division {
    every next: Division {
      if is_within(theirs, before) and grades.follows_by_a_sweep(puzzle, theirs, next) {
        is_within(next, after)
      }
    }
  } by {
    prove every cell: Cell {
      every dot: Dot {
        if grades.is_forced(puzzle, theirs, dot, cell) { after.owner(cell) == dot }
      }
    } by {
      stays_forced(puzzle, theirs, before, dot, cell)
    }
  }
}

// Once a sweep finds nothing new, no number of them would.
proof fn stuck_is_ahead(puzzle: Puzzle, known: Division, sweeps: Int) {
  require is_on_track(puzzle, known),
    takes_all_forced(puzzle, known, known),
    is_ahead(puzzle, known, 0)
  claim is_ahead(puzzle, known, sweeps)
  decreases sweeps

  if sweeps > 0 {
    stuck_is_ahead(puzzle, known, sweeps - 1)
    stays_ahead(puzzle, known, known, sweeps - 1)
  }
}

proof fn joined_alike(known: Division, rival: Division, dot: Dot, cell: Cell, steps: Int) {
  require is_within(rival, known), rules.is_joined(rival, dot, cell, steps)
  claim rules.is_joined(known, dot, cell, steps)
  decreases steps

  prove every before: Cell {
    if steps > 0 and rules.is_joined(rival, dot, before, steps - 1) {
      rules.is_joined(known, dot, before, steps - 1)
    }
  } by {
    joined_alike(known, rival, dot, before, steps - 1)
  }
}

proof fn full_is_answer(puzzle: Puzzle, known: Division, rival: Division) {
  require fits(puzzle, known, rival), known.is_full()
  claim rules.answers(puzzle, known)

  prove every cell: Cell {
    every dot: Dot {
      every steps: Int {
        if rules.is_joined(rival, dot, cell, steps) { rules.is_joined(known, dot, cell, steps) }
      }
    }
  } by {
    joined_alike(known, rival, dot, cell, steps)
  }
}

proof fn forced_is_only_choice(
  puzzle: Puzzle,
  known: Division,
  reaching: Map<Cell, List<Dot>>,
  cell: Cell,
) {
  require lists_reach(puzzle.dots, known, reaching),
    lists_owners(puzzle, known, reaching),
    reaching.has(cell)

  spec dots = reaching[cell]
  claim every dot: Dot {
    if grades.is_forced(puzzle, known, dot, cell) { dots.size == 1 and dots[0] == dot }
  }

  claim every rival: Division {
    if dots.size == 1 and fits(puzzle, known, rival) { rival.owner(cell) == dots[0] }
  }

  prove is_listed(reaching, dots[0], cell)
  prove if dots.size > 1 { is_listed(reaching, dots[1], cell) and dots[0] != dots[1] }
}
