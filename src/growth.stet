// Grows regions. A board starts as nothing but scraps, each a single cell. Regions then sprout and
// stretch over it in opposite pairs of cells, and a change is kept if it makes the board better, or
// early on, not much worse. The board is a valid division after every change.
import random { Rng }
import ./board { Board, Cell, Dot }
import ./division { Division, Region }
import ./shape

// These were tuned by eye. Heat is the most worth that one change may lose.
const passes = 200
const first_heat = 36
const longest_sprout = 6
const roomy_size = 18

// Every region that a change has touched, as it was before.
type Touched = Map<Dot, Region>

// Scores a region. Scraps cost points, so they get merged, and slim, curling arms earn them.
fn worth(region: Region, board: Board) -> Int {
  size = region.steps.size
  if size == 0 { return 0 }
  if shape.is_plain(region) { return -10 - 4 * size }

  excess = max(size - min(board.area() / 3, roomy_size), 0)
  bulk = max(shape.blocks(region) - 1, 0)  // A dot at a corner needs one block.
  2 * shape.curl(region).abs() - 4 * bulk - excess * excess
}

fn owner(division: Division, cell: Cell) -> Dot {
  division.owner(cell) else panic("a growing board has no open cell")
}

fn give(edit division: Division, cell: Cell, dot: Dot, edit touched: Touched) {
  for changing in [owner(division, cell), dot] {
    if not touched.has(changing) { touched[changing] = division.reach(changing) }
  }

  division.assign(cell, dot)
}

// Picks the cell that an arm takes next, or none if it's boxed in. It leans toward cells that carry
// the arm around its dot in the direction of `spin`, and toward scraps.
fn next_tip(division: Division, dot: Dot, tip: Cell, spin: Int, edit rng: Rng) -> Cell? {
  var tickets = List<Cell>()
  for cell in tip.neighbors() {
    opposite = dot.opposite(cell)
    if not division.board.has(cell) or not division.board.has(opposite) { continue }
    if owner(division, cell) == dot { continue }

    scraps = [cell, opposite].count(taken => owner(division, taken) == taken.middle())
    curling = if shape.turn(dot, tip, cell) == spin { 3 } else { 1 }
    tickets.grow_by(curling * (1 + 2 * scraps), cell)
  }

  rng.choice(tickets)
}

// Mends a region that has lost cells. What's now lopsided or cut off crumbles into scraps.
fn trim(edit division: Division, dot: Dot, edit touched: Touched) {
  kept = division.reach(dot).steps
  has_dot = dot.core().all(cell => kept.has(cell))
  for cell in touched[dot].steps.keys() {
    if owner(division, cell) == dot and not (has_dot and kept.has(cell)) {
      give(edit division, cell, cell.middle(), edit touched)
    }
  }
}

// Returns a dot in the cell, or on one of its edges or corners, but never on the board's rim.
fn dot_on(cell: Cell, board: Board, edit rng: Rng) -> Dot {
  Dot {
    x: rng.between(max(2 * cell.x - 1, 0), min(2 * cell.x + 1, 2 * board.width - 2)),
    y: rng.between(max(2 * cell.y - 1, 0), min(2 * cell.y + 1, 2 * board.height - 2)),
  }
}

// Grows a pair of arms from the cell, for the region that it's in or for a new one.
fn grow_arms(edit division: Division, cell: Cell, edit rng: Rng) -> Touched {
  is_new = rng.below(3) == 0
  dot = if is_new { dot_on(cell, division.board, edit rng) } else { owner(division, cell) }
  var touched = Touched()
  if is_new {
    for under in dot.core() { give(edit division, under, dot, edit touched) }
  }

  spin = if rng.below(2) == 0 { 1 } else { -1 }
  var tip = cell
  for _ in 0..rng.between(1, if is_new { longest_sprout } else { 2 }) {
    tip = next_tip(division, dot, tip, spin, edit rng) else break
    give(edit division, tip, dot, edit touched)
    give(edit division, dot.opposite(tip), dot, edit touched)
  }

  for loser in touched.keys() {
    if loser != dot { trim(edit division, loser, edit touched) }
  }

  touched
}

// Tries one change at the cell, and returns the worth that it gains. If it would lose more than
// `allowed_loss`, or changes nothing, it's undone and the result is none.
pub fn stir(edit division: Division, cell: Cell, allowed_loss: Int, edit rng: Rng) -> Int? {
  touched = grow_arms(edit division, cell, edit rng)
  if touched.size < 2 { return none }  // No cell has changed hands.

  var gain = 0
  for dot, before in touched {
    gain += worth(division.reach(dot), division.board) - worth(before, division.board)
  }

  if gain >= -allowed_loss { return gain }
  for dot, before in touched {
    for owned, _ in before.steps { division.assign(owned, dot) }
  }

  none
}

// Starts from scraps, and stirs them over and over while the heat falls to nothing.
pub fn grow(board: Board, edit rng: Rng) -> Division {
  cells = board.cells()
  var division = Division(board)
  for cell in cells { division.assign(cell, cell.middle()) }

  for pass in reverse 0..passes {
    heat = first_heat * pass / passes
    for _ in cells {
      _ = stir(edit division, cells[rng.below(cells.size)], rng.between(0, heat), edit rng)
    }
  }

  division
}
