// Draws a puzzle for a terminal. It's given only the dots, so it can't show the answer.
import ./board { Puzzle }

// Returns the character at a place in half cells, where the rim is at 0 and at twice the side.
fn symbol(puzzle: Puzzle, x: Int, y: Int) -> Str {
  if x % 2 == 1 {
    return if y % 2 == 1 { " " } else { "─" }
  }

  if y % 2 == 1 { return "│" }

  column = if x == 0 { 0 } else if x < 2 * puzzle.board.width { 1 } else { 2 }
  if y == 0 {
    ["┌", "┬", "┐"][column]
  } else if y < 2 * puzzle.board.height {
    ["├", "┼", "┤"][column]
  } else {
    ["└", "┴", "┘"][column]
  }
}

pub fn draw(puzzle: Puzzle) -> Text {
  places = Set.of(puzzle.dots.map(dot => (dot.x + 1, dot.y + 1)))
  var text = ""
  for y in 0..=2 * puzzle.board.height {
    for x in 0..=2 * puzzle.board.width {
      line = symbol(puzzle, x, y)
      mark = if places.has((x, y)) { "●" } else { line }

      // A cell is three characters wide, so that it looks square.
      text.add(if x % 2 == 1 { "{line}{mark}{line}" } else { "{mark}" })
    }

    text.add("\n")
  }

  text
}
