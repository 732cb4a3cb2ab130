// Solves and grades a puzzle. Every step is a deduction, so a puzzle that it finishes has no other
// answer.
part proofs/lower_grades, proofs/reasoning, proofs/solver

import ./answer
import ./board { Board, Cell, Dot, Puzzle }
import ./division { Division }
import ./grades
import ./rules { fits }

// The reasoning that a puzzle takes.
pub table Grade | stars: Int {
  easy          | 1  // a few sweeps
  medium        | 2  // any number of sweeps
  hard          | 3  // sweeps, and supposing something to see that it can't be
}

pub data Solution { key: Division, grade: Grade }

type Outcome = progress | stuck | contradiction

// No answer was ruled out on the way from `before` to `after`.
spec fn keeps_answers(puzzle: Puzzle, before: Division, after: Division) -> Bool {
  every rival: Division {
    if fits(puzzle, before, rival) { fits(puzzle, after, rival) }
  }
}

spec fn is_hopeless(puzzle: Puzzle, known: Division) -> Bool {
  every rival: Division { not fits(puzzle, known, rival) }
}

// In every answer that's left, each cell's dot is among those listed for it.
spec fn lists_owners(puzzle: Puzzle, known: Division, reaching: Map<Cell, List<Dot>>) -> Bool {
  every rival: Division {
    every cell: Cell {
      if fits(puzzle, known, rival) and rival.owner(cell) is some(dot) {
        reaching.has(cell) and reaching[cell].has(dot)
      }
    }
  }
}

// Each of these dots is listed once for every cell that it reaches, and nothing else is listed.
spec fn lists_reach(dots: [Dot], known: Division, reaching: Map<Cell, List<Dot>>) -> Bool {
  every cell: Cell {
    every dot: Dot {
      is_listed(reaching, dot, cell) == (dots.has(dot) and grades.reaches(known, dot, cell))
    }
  } and is_tidy(reaching)
}

spec fn is_listed(reaching: Map<Cell, List<Dot>>, dot: Dot, cell: Cell) -> Bool {
  reaching.has(cell) and reaching[cell].has(dot)
}

spec fn is_tidy(reaching: Map<Cell, List<Dot>>) -> Bool {
  every _, dots in reaching { dots.size > 0 and dots.all_distinct(dot => dot) }
}

// Returns the division in which only the cells under the dots are known.
fn start(puzzle: Puzzle) -> Division {
  claim grades.is_given(puzzle, result)
  claim if rules.has_answer(puzzle) { is_on_track(puzzle, result) and is_ahead(puzzle, result, 0) }
  claim every rival: Division {
    if rules.answers(puzzle, rival) { fits(puzzle, result, rival) }
  }

  var known = Division(puzzle.board)
  for at, dot in puzzle.dots {
    invariant every other in puzzle.dots[..at] {
      every cell: Cell {
        if rules.lies_on(other, cell) { known.owner(cell) is not none }
      }
    }

    for cell in dot.core() { known.assign(cell, dot) }
  }

  known
}

fn note_reach(edit dots: Map<Cell, List<Dot>>, dot: Dot, reached: Map<Cell, Int>) {
  proved require is_tidy(dots), every cell: Cell { not is_listed(dots, dot, cell) }
  claim is_tidy(dots)
  claim every cell: Cell {
    every other: Dot {
      is_listed(dots, other, cell)
        == (is_listed(old dots, other, cell) or (other == dot and reached.has(cell)))
    }
  }

  for cell, _ in reached {
    invariant is_tidy(dots)
    invariant every seen: Cell {
      every other: Dot {
        is_listed(dots, other, seen)
          == (is_listed(old dots, other, seen)
            or (other == dot and reached.has(seen) and not _rest.has(seen)))
      }
    }

    dots.get_or_insert(cell, []).push(dot)
  }
}

// Returns the dots that can reach each cell. A cell that none can reach is left out.
fn contenders(puzzle: Puzzle, known: Division) -> Map<Cell, List<Dot>> {
  claim lists_owners(puzzle, known, result)
  claim lists_reach(puzzle.dots, known, result)

  var dots = Map<Cell, List<Dot>>()
  for at, dot in puzzle.dots {
    invariant lists_reach(puzzle.dots[..at], known, dots)
    invariant every rival: Division {
      every cell: Cell {
        if fits(puzzle, known, rival)
            and rival.owner(cell) is some(owner)
            and puzzle.dots[..at].has(owner) {
          dots.has(cell) and dots[cell].has(owner)
        }
      }
    }

    reached = known.reach(dot).steps
    proof answer.reaches_whole_region(puzzle, known, dot, reached)
    proof reach_is_exact(known, dot, reached)
    note_reach(edit dots, dot, reached)
  }

  dots
}

fn assign_pair(edit known: Division, cell: Cell, dot: Dot) {
  claim grades.adds_pair(old known, known, dot, cell)
  claim every puzzle: Puzzle {
    every rival: Division {
      if fits(puzzle, old known, rival) and rival.owner(cell) == dot { fits(puzzle, known, rival) }
    }
  }

  known.assign(cell, dot)
  known.assign(dot.opposite(cell), dot)
}

// Looks over the board once. A cell that only one dot can reach goes to that dot, and so does the
// opposite cell.
fn sweep(puzzle: Puzzle, edit known: Division) -> Outcome {
  claim keeps_answers(puzzle, old known, known)
  claim if result == :contradiction { is_hopeless(puzzle, old known) }
  claim grades.follows_by_a_sweep(puzzle, old known, known)
  claim if result == :contradiction { grades.is_dead_end(puzzle, old known) }
  claim if result == :stuck { known == old known }
  claim if is_on_track(puzzle, old known) {
    is_on_track(puzzle, known) and takes_all_forced(puzzle, old known, known)
  }

  reaching = contenders(puzzle, known)
  var outcome = Outcome.stuck
  cells = puzzle.board.cells()
  for at, cell in cells {
    invariant keeps_answers(puzzle, old known, known) and outcome != :contradiction
    invariant grades.follows_by_a_sweep(puzzle, old known, known)
    invariant if outcome == :stuck { known == old known }
    invariant if is_on_track(puzzle, old known) {
      is_paired(known) and is_within(old known, known) and every other in cells[..at] {
        every dot: Dot {
          if grades.is_forced(puzzle, old known, dot, other) { known.owner(other) == dot }
        }
      }
    }

    dots = reaching.get(cell) else return :contradiction
    proof forced_is_only_choice(puzzle, old known, reaching, cell)
    if dots.size == 1 and known.owner(cell) is none {
      prove grades.is_forced(puzzle, old known, dots[0], cell)
      assign_pair(edit known, cell, dots[0])
      outcome = :progress
    }
  }

  outcome
}

// Sweeps for as long as that helps. Returns false if it meets a contradiction.
fn settle(puzzle: Puzzle, edit known: Division) -> Bool {
  claim keeps_answers(puzzle, old known, known)
  claim if not result { is_hopeless(puzzle, old known) }
  claim grades.follows(puzzle, old known, known)
  claim if not result { grades.leads_to_dead_end(puzzle, old known) }
  claim if grades.is_worked_out(puzzle, old known) { grades.is_worked_out(puzzle, known) } by {
    one_more_step(puzzle, old known, known)
  }

  claim if is_on_track(puzzle, old known) {
    is_on_track(puzzle, known)
      and is_within(old known, known)
      and takes_all_forced(puzzle, known, known)
  }

  spec var sweeps = 0
  loop {
    invariant sweeps >= 0 and grades.follows_by_sweeps(puzzle, old known, known, sweeps)
    invariant if is_on_track(puzzle, old known) {
      is_on_track(puzzle, known) and is_within(old known, known)
    }

    proof follows_in(puzzle, old known, known, grades.Steps { count: sweeps })
    outcome = sweep(puzzle, edit known)
    spec sweeps += 1
    proof follows_in(puzzle, old known, known, grades.Steps { count: sweeps })
    match outcome {
      :progress => {}
      :stuck => return true
      :contradiction => return false
    }
  }
}

// Returns false if giving the cell to the dot leaves some cell that no dot can reach.
fn is_possible(puzzle: Puzzle, known: Division, cell: Cell, dot: Dot) -> Bool {
  claim if not result { grades.is_ruled_out(puzzle, known, dot, cell) }
  claim if not result {
    every rival: Division {
      if fits(puzzle, known, rival) { rival.owner(cell) != dot }
    }
  }

  var supposed = copy known
  assign_pair(edit supposed, cell, dot)
  settle(puzzle, edit supposed)
}

// Fills one open cell by ruling out all but one of its dots. Returns false if there's no such cell.
fn suppose(puzzle: Puzzle, edit known: Division) -> Bool {
  claim keeps_answers(puzzle, old known, known)
  claim if grades.is_worked_out(puzzle, old known) { grades.is_worked_out(puzzle, known) }

  for cell, dots in contenders(puzzle, known) {
    invariant identical(known, old known)

    if known.owner(cell) is not none { continue }
    possible = dots.filter(dot => is_possible(puzzle, known, cell, dot))
    if possible.size == 1 {
      // Without this step, the proof takes a long search.
      prove every rival: Division {
        if fits(puzzle, known, rival) { rival.owner(cell) == possible[0] }
      } by {
        prove grades.reaches(known, dots[0], cell)
        prove rules.is_placed(puzzle, rival, cell)
        prove rival.owner(cell) is some(owner) and dots.has(owner) and possible.has(owner)
      }

      prove every other in dots {
        if other != possible[0] { grades.is_ruled_out(puzzle, known, other, cell) }
      }

      prove grades.is_last_choice(puzzle, known, possible[0], cell)
      assign_pair(edit known, cell, possible[0])
      proof one_more_step(puzzle, old known, known)
      return true
    }
  }

  false
}

// An easy puzzle gets one sweep on a board of under 32 cells, and one more each time that doubles.
fn easy_sweeps(board: Board) -> Int {
  claim result == grades.few_sweeps(board.width * board.height)

  var sweeps = 1
  while board.area() >= 16 << sweeps {
    invariant 1 <= sweeps <= 10
    invariant grades.few_sweeps(board.area())
      == sweeps - 1 + grades.few_sweeps(board.area() >> (sweeps - 1))

    sweeps += 1
  }

  sweeps
}

// Returns all that this grade's reasoning can work out.
pub fn deduce(puzzle: Puzzle, grade: Grade) -> Division {
  // Whatever it fills in is true of every answer.
  claim every rival: Division {
    if rules.answers(puzzle, rival) { fits(puzzle, result, rival) }
  }

  claim if result.is_full() { grades.is_enough(puzzle, grade) }
  claim if rules.has_answer(puzzle) and grade != :hard and grades.is_enough(puzzle, grade) {
    result.is_full()
  }

  var known = start(puzzle)
  spec given = known
  match grade {
    :easy => for done in 0..easy_sweeps(puzzle.board) {
      invariant grades.follows_by_sweeps(puzzle, given, known, done)
      invariant if rules.has_answer(puzzle) {
        is_on_track(puzzle, known) and is_ahead(puzzle, known, done)
      }

      spec before = known
      _ = sweep(puzzle, edit known)
      prove if rules.has_answer(puzzle) { is_ahead(puzzle, known, done + 1) } by {
        stays_ahead(puzzle, before, known, done)
      }
    }
    :medium => {
      _ = settle(puzzle, edit known)
      prove every sweeps: grades.Steps {
        if rules.has_answer(puzzle) { is_ahead(puzzle, known, sweeps.count) }
      } by {
        stuck_is_ahead(puzzle, known, sweeps.count)
      }
    }
    :hard => while settle(puzzle, edit known) and suppose(puzzle, edit known) {
      // This is why a full board shows that hard reasoning is enough.
      invariant grades.is_worked_out(puzzle, known)
    }
  }

  known
}

// Returns the puzzle's only answer, with the lowest grade that finds it. Returns none if it has no
// answer or several, or if no grade's reasoning is enough.
pub fn solve(puzzle: Puzzle) -> Solution? {
  claim if result is some(solution) { rules.is_only_answer(puzzle, solution.key) }
  claim if result is some(solution) { grades.has_grade(puzzle, solution.grade) }

  for grade in Grade.all {
    key = deduce(puzzle, grade)
    prove every rival: Division {
      if rules.answers(puzzle, rival) and key.is_full() { rules.answers(puzzle, key) }
    } by {
      full_is_answer(puzzle, key, rival)
    }

    if answer.is_answer(puzzle, key) { return Solution { key, grade } }
  }

  none
}
