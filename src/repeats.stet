// Tells whether one puzzle is just another, turned or mirrored.
import ./board { Board, Dot, Puzzle }
import ./rules

// The eight ways to lay a board down. The flips come first, and then the axes are swapped.
pub table Motion      | flips_x: Bool | flips_y: Bool | swaps_axes: Bool {
  stay                | false         | false         | false
  quarter_turn        | false         | true          | true
  half_turn           | true          | true          | false
  three_quarter_turn  | true          | false         | true
  mirror_across       | true          | false         | false
  mirror_down         | false         | true          | false
  mirror_diagonal     | false         | false         | true
  mirror_antidiagonal | true          | true          | true
}

fn Motion.takes(self, board: Board, from: Dot, to: Dot) -> Bool {
  claim result == rules.lands_on(self, board, from, to)

  x = if @flips_x { 2 * board.width - 2 - from.x } else { from.x }
  y = if @flips_y { 2 * board.height - 2 - from.y } else { from.y }
  if @swaps_axes { to.x == y and to.y == x } else { to.x == x and to.y == y }
}

fn Motion.matches(self, first: Puzzle, second: Puzzle) -> Bool {
  claim result == rules.moves_onto(self, first, second)

  board = first.board
  moved = if @swaps_axes { Board { width: board.height, height: board.width } } else { board }
  moved == second.board
    and first.dots.all(from => second.dots.any(to => @takes(board, from, to)))
    and second.dots.all(to => first.dots.any(from => @takes(board, from, to)))
}

pub fn is_repeat(first: Puzzle, second: Puzzle) -> Bool {
  claim result == rules.is_same_puzzle(first, second)

  Motion.all.any(motion => motion.matches(first, second))
}
