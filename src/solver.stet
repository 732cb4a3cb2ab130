// Solves and grades a puzzle. Every step is a deduction, so a puzzle that it finishes has no other
// answer.
import ./answer
import ./board { Board, Cell, Dot, Puzzle }
import ./division { Division }

// The reasoning that a puzzle takes.
pub table Grade | stars: Int {
  easy          | 1  // a few sweeps
  medium        | 2  // any number of sweeps
  hard          | 3  // sweeps, and supposing something to see that it can't be
}

pub data Solution { key: Division, grade: Grade }

type Outcome = progress | stuck | contradiction

// Returns the division in which only the cells under the dots are known.
fn start(puzzle: Puzzle) -> Division {
  var known = Division(puzzle.board)
  for dot in puzzle.dots {
    for cell in dot.core() { known.assign(cell, dot) }
  }

  known
}

// Returns the dots that can reach each cell. A cell that none can reach is left out.
fn contenders(puzzle: Puzzle, known: Division) -> Map<Cell, List<Dot>> {
  var dots = Map<Cell, List<Dot>>()
  for dot in puzzle.dots {
    for cell, _ in known.reach(dot).steps { dots.get_or_insert(cell, []).push(dot) }
  }

  dots
}

fn assign_pair(edit known: Division, cell: Cell, dot: Dot) {
  known.assign(cell, dot)
  known.assign(dot.opposite(cell), dot)
}

// Looks over the board once. A cell that only one dot can reach goes to that dot, and so does the
// opposite cell.
fn sweep(puzzle: Puzzle, edit known: Division) -> Outcome {
  reaching = contenders(puzzle, known)
  var outcome = Outcome.stuck
  for cell in puzzle.board.cells() {
    dots = reaching.get(cell) else return :contradiction
    if dots.size == 1 and known.owner(cell) is none {
      assign_pair(edit known, cell, dots[0])
      outcome = :progress
    }
  }

  outcome
}

// Sweeps for as long as that helps. Returns false if it meets a contradiction.
fn settle(puzzle: Puzzle, edit known: Division) -> Bool {
  loop {
    match sweep(puzzle, edit known) {
      :progress => {}
      :stuck => return true
      :contradiction => return false
    }
  }
}

// Returns false if giving the cell to the dot leaves some cell that no dot can reach.
fn is_possible(puzzle: Puzzle, known: Division, cell: Cell, dot: Dot) -> Bool {
  var supposed = copy known
  assign_pair(edit supposed, cell, dot)
  settle(puzzle, edit supposed)
}

// Fills one open cell by ruling out all but one of its dots. Returns false if there's no such cell.
fn suppose(puzzle: Puzzle, edit known: Division) -> Bool {
  for cell, dots in contenders(puzzle, known) {
    if known.owner(cell) is not none { continue }
    possible = dots.filter(dot => is_possible(puzzle, known, cell, dot))
    if possible.size == 1 {
      assign_pair(edit known, cell, possible[0])
      return true
    }
  }

  false
}

// An easy puzzle gets one sweep on a board of under 32 cells, and one more each time that doubles.
fn easy_sweeps(board: Board) -> Int {
  var sweeps = 1
  while board.area() >= 16 << sweeps { sweeps += 1 }
  sweeps
}

// Returns all that this grade's reasoning can work out.
pub fn deduce(puzzle: Puzzle, grade: Grade) -> Division {
  var known = start(puzzle)
  match grade {
    :easy => for _ in 0..easy_sweeps(puzzle.board) { _ = sweep(puzzle, edit known) }
    :medium => _ = settle(puzzle, edit known)
    :hard => while settle(puzzle, edit known) and suppose(puzzle, edit known) {}
  }

  known
}

// Returns the puzzle's only answer, with the lowest grade that finds it. Returns none if it has no
// answer or several, or is harder than `hardest`.
pub fn solve(puzzle: Puzzle, hardest: Grade = :hard) -> Solution? {
  for grade in Grade.all {
    if grade.stars > hardest.stars { break }
    key = deduce(puzzle, grade)
    if answer.is_answer(puzzle, key) { return Solution { key, grade } }
  }

  none
}
