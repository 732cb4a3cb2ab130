// The grades, written from README.md's words. It calls nothing in the program. Cells are numbered
// in reading order.
import ./board { Dot, Puzzle }
import ./model { half_turn, lies_on, share_a_side }
import ./solver { Grade }

// The dot of each cell, where it's known.
type Known = List<Dot?>

// Returns the lowest grade whose reasoning fills the board. The puzzle has to have an answer.
pub fn grade_of(puzzle: Puzzle) -> Grade? {
  area = puzzle.board.width * puzzle.board.height
  var known: Known = List.filled(area, none)
  for dot in puzzle.dots {
    for cell in 0..area {
      if lies_on(puzzle, dot, cell) { known[cell] = dot }
    }
  }

  for smallest_area in [1, 32, 64, 128, 256, 512, 1024, 2048, 4096, 8192] {
    if area >= smallest_area { known = try swept(puzzle, known) }
  }

  if not known.has(none) { return :easy }

  known = try settled(puzzle, known)
  if not known.has(none) { return :medium }

  while known.has(none) {
    known = try settled(puzzle, try after_supposing(puzzle, known))
  }

  :hard
}

fn reached(puzzle: Puzzle, known: Known, dot: Dot) -> List<Int> {
  free = List.filled_by(known.size, cell => cell).filter(cell => {
    half_turn(puzzle, cell, dot) is some(turned)
      and [cell, turned].all(at => (known[at] else dot) == dot)
  })

  var found = free.filter(cell => lies_on(puzzle, dot, cell))
  loop {
    more = free.filter(cell => found.any(at => at == cell or share_a_side(puzzle, at, cell)))
    if more == found { return found }
    found = more
  }
}

// Returns the dots that can reach each cell.
fn choices(puzzle: Puzzle, known: Known) -> List<List<Dot>> {
  var dots = List.filled(known.size, List<Dot>())
  for dot in puzzle.dots {
    for cell in reached(puzzle, known, dot) { dots[cell].push(dot) }
  }

  dots
}

fn with_pair(puzzle: Puzzle, take known: Known, cell: Int, dot: Dot) -> Known {
  known[cell] = dot
  known[half_turn(puzzle, cell, dot) else panic("a reached cell has an opposite")] = dot
  known
}

// Returns none if there's a cell that no dot can reach.
fn swept(puzzle: Puzzle, known: Known) -> Known? {
  var after = copy known
  for cell, dots in choices(puzzle, known) {
    if dots.is_empty() { return none }
    if dots is [dot] { after = with_pair(puzzle, after, cell, dot) }
  }

  after
}

fn settled(puzzle: Puzzle, known: Known) -> Known? {
  after = try swept(puzzle, known)
  if after == known { after } else { settled(puzzle, after) }
}

// Returns none if supposing decides no cell.
fn after_supposing(puzzle: Puzzle, known: Known) -> Known? {
  for cell, dots in choices(puzzle, known) {
    if known[cell] is not none { continue }
    left = dots.filter(dot => settled(puzzle, with_pair(puzzle, known, cell, dot)) is not none)
    if left is [dot] { return with_pair(puzzle, known, cell, dot) }
  }

  none
}
