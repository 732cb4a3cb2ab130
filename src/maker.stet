// Makes a puzzle: grows a board, and adjusts it until the solver passes it at the right grade.
import random { Rng }
import ./board { Board, Cell, Puzzle }
import ./division { Division }
import ./grades
import ./growth
import ./rules
import ./shape
import ./solver { Grade }

// How long to search. A small board is quicker to grow again than to adjust.
const cells_to_grow = 10_000
const tries_per_cell = 300

// These are in points of worth, as growth scores a region.
const flaw_cost = 12
const heat = 18
const largest_loss = 45

// Supposing is slow where many cells are open, so it's only tried on this many.
const largest_knot = 48

// A puzzle that's fit to print. Only `approve` makes one.
pub type Made { pub readonly puzzle: Puzzle, pub readonly key: Division, pub readonly grade: Grade }
  claim rules.is_only_answer(@puzzle, @key)
  claim not rules.is_mostly_plain(@puzzle, @key)
  claim grades.has_grade(@puzzle, @grade)

// The key and the grade come from solving the bare dots, and not from how they were grown.
pub fn approve(puzzle: Puzzle) -> Made? {
  solution = try solver.solve(puzzle)
  if shape.is_mostly_plain(solution.key) { return none }
  Made { puzzle, key: solution.key, grade: solution.grade }
}

// What keeps a board from being approved at a grade.
data Flaws { stuck: List<Cell>, is_too_easy: Bool, plain_excess: Size }

fn Flaws.count(self) -> Int {
  @stuck.size + (if @is_too_easy { 1 } else { 0 }) + 3 * @plain_excess
}

fn flaws_of(division: Division, grade: Grade) -> Flaws {
  puzzle = division.puzzle()
  var flaws = Flaws { stuck: [], is_too_easy: false, plain_excess: shape.plain_excess(division) }
  for level in Grade.all {
    if level == :hard and flaws.stuck.size > largest_knot { break }
    flaws.stuck = solver.deduce(puzzle, level).open_cells()
    flaws.is_too_easy = level != grade and flaws.stuck.is_empty()
    if level == grade or flaws.is_too_easy { break }
  }

  flaws
}

// Keeps stirring the board, mostly where the solver is stuck, and trades some of its curl for fewer
// flaws. Returns none if that takes too long.
fn adjust(take division: Division, grade: Grade, edit rng: Rng) -> Division? {
  cells = division.board.cells()
  var flaws = flaws_of(division, grade), trial = copy division
  for _ in 0..tries_per_cell * cells.size {
    if flaws.count() == 0 { return division }

    spots = if flaws.stuck.is_empty() or rng.below(4) == 0 { cells[..] } else { flaws.stuck[..] }
    spot = spots[rng.below(spots.size)]
    gain = growth.stir(edit trial, spot, rng.between(0, largest_loss), edit rng) else continue
    trial_flaws = flaws_of(trial, grade)
    if gain + flaw_cost * (flaws.count() - trial_flaws.count()) + rng.between(0, heat) >= 0 {
      division = trial
      flaws = trial_flaws
    } else {
      trial = division
    }
  }

  none
}

// Returns none if the search gives up, as it does on a board that's too small for the grade.
pub fn make(board: Board, grade: Grade, seed: u64) -> Made? {
  claim if result is some(made) { made.puzzle.board == board and made.grade == grade }

  var rng = random.new(seed)
  for _ in 0..cells_to_grow.ceil_div(board.area()) {
    division = adjust(growth.grow(board, edit rng), grade, edit rng) else continue
    if approve(division.puzzle()) is some(made) and made.grade == grade { return made }
    panic("a board with no flaws is approved at its grade")
  }

  none
}
