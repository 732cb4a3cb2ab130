// Solves and grades a puzzle. Every step is a deduction, so a puzzle that it finishes has no other
// answer.
import ./answer
import ./board { Board, Cell, Dot, Puzzle }
import ./division { Division }
import ./rules { fits }

// The reasoning that a puzzle takes.
pub table Grade | stars: Int {
  easy          | 1  // a few sweeps
  medium        | 2  // any number of sweeps
  hard          | 3  // sweeps, and supposing something to see that it can't be
}

pub data Solution { key: Division, grade: Grade }

type Outcome = progress | stuck | contradiction

// No answer was ruled out on the way from `before` to `after`.
spec fn keeps_answers(puzzle: Puzzle, before: Division, after: Division) -> Bool {
  every rival: Division {
    if fits(puzzle, before, rival) { fits(puzzle, after, rival) }
  }
}

spec fn is_hopeless(puzzle: Puzzle, known: Division) -> Bool {
  every rival: Division { not fits(puzzle, known, rival) }
}

// In every answer that's left, each cell's dot is among those listed for it.
spec fn lists_owners(puzzle: Puzzle, known: Division, reaching: Map<Cell, List<Dot>>) -> Bool {
  every rival: Division {
    every cell: Cell {
      if fits(puzzle, known, rival) and rival.owner(cell) is some(dot) {
        reaching.has(cell) and reaching[cell].has(dot)
      }
    }
  }
}

// Returns the division in which only the cells under the dots are known.
fn start(puzzle: Puzzle) -> Division {
  claim every rival: Division {
    if rules.answers(puzzle, rival) { fits(puzzle, result, rival) }
  }

  var known = Division(puzzle.board)
  for dot in puzzle.dots {
    invariant every rival: Division {
      if rules.answers(puzzle, rival) { fits(puzzle, known, rival) }
    }

    for cell in dot.core() { known.assign(cell, dot) }
  }

  known
}

fn note_reach(edit dots: Map<Cell, List<Dot>>, dot: Dot, reached: Map<Cell, Int>) {
  claim every cell, _ in reached { dots.has(cell) and dots[cell].has(dot) }
  claim every cell, listed in old dots {
    dots.has(cell) and every other in listed { dots[cell].has(other) }
  }

  for cell, _ in reached { dots.get_or_insert(cell, []).push(dot) }
}

// Returns the dots that can reach each cell. A cell that none can reach is left out.
fn contenders(puzzle: Puzzle, known: Division) -> Map<Cell, List<Dot>> {
  claim lists_owners(puzzle, known, result)

  var dots = Map<Cell, List<Dot>>()
  for at, dot in puzzle.dots {
    invariant every rival: Division {
      every cell: Cell {
        if fits(puzzle, known, rival)
            and rival.owner(cell) is some(owner)
            and puzzle.dots[..at].has(owner) {
          dots.has(cell) and dots[cell].has(owner)
        }
      }
    }

    reached = known.reach(dot).steps
    proof answer.reaches_whole_region(puzzle, known, dot, reached)
    note_reach(edit dots, dot, reached)
  }

  dots
}

fn assign_pair(edit known: Division, cell: Cell, dot: Dot) {
  claim every puzzle: Puzzle {
    every rival: Division {
      if fits(puzzle, old known, rival) and rival.owner(cell) == dot { fits(puzzle, known, rival) }
    }
  }

  known.assign(cell, dot)
  known.assign(dot.opposite(cell), dot)
}

// Looks over the board once. A cell that only one dot can reach goes to that dot, and so does the
// opposite cell.
fn sweep(puzzle: Puzzle, edit known: Division) -> Outcome {
  claim keeps_answers(puzzle, old known, known)
  claim if result == :contradiction { is_hopeless(puzzle, old known) }

  reaching = contenders(puzzle, known)
  var outcome = Outcome.stuck
  for cell in puzzle.board.cells() {
    invariant keeps_answers(puzzle, old known, known) and outcome != :contradiction

    dots = reaching.get(cell) else return :contradiction
    if dots.size == 1 and known.owner(cell) is none {
      assign_pair(edit known, cell, dots[0])
      outcome = :progress
    }
  }

  outcome
}

// Sweeps for as long as that helps. Returns false if it meets a contradiction.
fn settle(puzzle: Puzzle, edit known: Division) -> Bool {
  claim keeps_answers(puzzle, old known, known)
  claim if not result { is_hopeless(puzzle, old known) }

  loop {
    match sweep(puzzle, edit known) {
      :progress => {}
      :stuck => return true
      :contradiction => return false
    }
  }
}

// Returns false if giving the cell to the dot leaves some cell that no dot can reach.
fn is_possible(puzzle: Puzzle, known: Division, cell: Cell, dot: Dot) -> Bool {
  claim if not result {
    every rival: Division {
      if fits(puzzle, known, rival) { rival.owner(cell) != dot }
    }
  }

  var supposed = copy known
  assign_pair(edit supposed, cell, dot)
  settle(puzzle, edit supposed)
}

// Fills one open cell by ruling out all but one of its dots. Returns false if there's no such cell.
fn suppose(puzzle: Puzzle, edit known: Division) -> Bool {
  claim keeps_answers(puzzle, old known, known)

  for cell, dots in contenders(puzzle, known) {
    if known.owner(cell) is not none { continue }
    possible = dots.filter(dot => is_possible(puzzle, known, cell, dot))
    if possible.size == 1 {
      assign_pair(edit known, cell, possible[0])
      return true
    }
  }

  false
}

// An easy puzzle gets one sweep on a board of under 32 cells, and one more each time that doubles.
fn easy_sweeps(board: Board) -> Int {
  var sweeps = 1
  while board.area() >= 16 << sweeps { sweeps += 1 }
  sweeps
}

// Returns all that this grade's reasoning can work out.
pub fn deduce(puzzle: Puzzle, grade: Grade) -> Division {
  // Whatever it fills in is true of every answer.
  claim every rival: Division {
    if rules.answers(puzzle, rival) { fits(puzzle, result, rival) }
  }

  var known = start(puzzle)
  match grade {
    :easy => for _ in 0..easy_sweeps(puzzle.board) { _ = sweep(puzzle, edit known) }
    :medium => _ = settle(puzzle, edit known)
    :hard => while settle(puzzle, edit known) and suppose(puzzle, edit known) {}
  }

  known
}

// Returns the puzzle's only answer, with the lowest grade that finds it. Returns none if it has no
// answer or several, or is harder than `hardest`.
pub fn solve(puzzle: Puzzle, hardest: Grade = :hard) -> Solution? {
  claim if result is some(solution) { rules.is_only_answer(puzzle, solution.key) }

  for grade in Grade.all {
    if grade.stars > hardest.stars { break }
    key = deduce(puzzle, grade)
    if answer.is_answer(puzzle, key) { return Solution { key, grade } }
  }

  none
}
