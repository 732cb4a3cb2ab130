// Why the reasoning that grades.stet describes is sound. If it allowed a guess, any puzzle would
// count as solved, and the claims about grades would say nothing.
part of solver

// A visitor who reasons as any grade allows never gives a cell to the wrong dot.
pub proof fn reasoning_never_misleads(puzzle: Puzzle, known: Division, key: Division) {
  require rules.answers(puzzle, key), grades.is_worked_out(puzzle, known)
  claim fits(puzzle, known, key)

  prove every steps: grades.Steps {
    if grades.is_worked_out_in(puzzle, known, steps.count) { fits(puzzle, known, key) }
  } by {
    steps_are_sound(puzzle, known, key, steps.count)
  }
}

proof fn steps_are_sound(puzzle: Puzzle, known: Division, key: Division, steps: Int) {
  require rules.answers(puzzle, key), grades.is_worked_out_in(puzzle, known, steps)
  claim fits(puzzle, known, key)
  decreases steps

  prove every before: Division {
    if steps > 0
        and grades.is_worked_out_in(puzzle, before, steps - 1)
        and (grades.follows(puzzle, before, known)
          or grades.follows_by_supposing(puzzle, before, known)) {
      fits(puzzle, known, key)
    }
  } by {
    steps_are_sound(puzzle, before, key, steps - 1)
    following_is_sound(puzzle, before, known, key)
    supposing_is_sound(puzzle, before, known, key)
  }
}

proof fn sweep_is_sound(puzzle: Puzzle, before: Division, after: Division, key: Division) {
  require fits(puzzle, before, key), grades.follows_by_a_sweep(puzzle, before, after)
  claim fits(puzzle, after, key)

  prove every cell: Cell {
    every dot: Dot {
      if grades.is_forced(puzzle, before, dot, cell) {
        key.owner(cell) == dot and key.owner(dot.opposite(cell)) == dot
      }
    }
  } by {
    owner_reaches(puzzle, before, key, cell)
  }
}

proof fn sweeps_are_sound(
  puzzle: Puzzle,
  first: Division,
  last: Division,
  key: Division,
  sweeps: Int,
) {
  require fits(puzzle, first, key), grades.follows_by_sweeps(puzzle, first, last, sweeps)
  claim fits(puzzle, last, key)
  decreases sweeps

  prove every before: Division {
    if sweeps > 0
        and grades.follows_by_sweeps(puzzle, first, before, sweeps - 1)
        and grades.follows_by_a_sweep(puzzle, before, last) {
      fits(puzzle, last, key)
    }
  } by {
    sweeps_are_sound(puzzle, first, before, key, sweeps - 1)
    sweep_is_sound(puzzle, before, last, key)
  }
}

proof fn following_is_sound(puzzle: Puzzle, first: Division, last: Division, key: Division) {
  require fits(puzzle, first, key)
  claim if grades.follows(puzzle, first, last) { fits(puzzle, last, key) }

  prove every sweeps: grades.Steps {
    if grades.follows_by_sweeps(puzzle, first, last, sweeps.count) { fits(puzzle, last, key) }
  } by {
    sweeps_are_sound(puzzle, first, last, key, sweeps.count)
  }
}

proof fn answer_is_no_dead_end(puzzle: Puzzle, known: Division, key: Division) {
  require fits(puzzle, known, key)
  claim not grades.leads_to_dead_end(puzzle, known)

  prove every last: Division {
    every cell: Cell {
      if grades.follows(puzzle, known, last) and puzzle.board.has(cell) {
        any dot in puzzle.dots { grades.reaches(last, dot, cell) }
      }
    }
  } by {
    following_is_sound(puzzle, known, last, key)
    owner_reaches(puzzle, last, key, cell)
  }
}

proof fn last_choice_is_right(
  puzzle: Puzzle,
  known: Division,
  key: Division,
  dot: Dot,
  cell: Cell,
) {
  require fits(puzzle, known, key),
    puzzle.board.has(cell),
    grades.is_last_choice(puzzle, known, dot, cell)
  claim key.owner(cell) == dot

  owner_reaches(puzzle, known, key, cell)
  if key.owner(cell) is some(owner) {
    prove every supposed: Division {
      if grades.adds_pair(known, supposed, owner, cell) {
        not grades.leads_to_dead_end(puzzle, supposed)
      }
    } by {
      answer_is_no_dead_end(puzzle, supposed, key)
    }
  }
}

proof fn supposing_is_sound(puzzle: Puzzle, before: Division, after: Division, key: Division) {
  require fits(puzzle, before, key)
  claim if grades.follows_by_supposing(puzzle, before, after) { fits(puzzle, after, key) }

  prove every dot: Dot {
    every cell: Cell {
      if grades.is_last_choice(puzzle, before, dot, cell)
          and grades.adds_pair(before, after, dot, cell) {
        fits(puzzle, after, key)
      }
    }
  } by {
    last_choice_is_right(puzzle, before, key, dot, cell)
  }
}
