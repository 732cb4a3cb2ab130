// A plain model of repeats, which turns and mirrors a picture of the puzzle as one would on paper.
import ./board { Dot, Puzzle }

// Rows of half cells, each of which has a dot or doesn't.
pub data View { rows: List<List<Bool>> }

pub fn view(puzzle: Puzzle) -> View {
  rows = List.filled_by(2 * puzzle.board.height - 1, y => {
    List.filled_by(2 * puzzle.board.width - 1, x => puzzle.dots.has(Dot { x, y }))
  })

  View { rows }
}

fn View.turned(self) -> View {
  View { rows: List.filled_by(@rows[0].size, x => @rows.reversed().map(row => row[x])) }
}

// Returns the puzzle from each side, and in a mirror.
pub fn all_views(puzzle: Puzzle) -> List<View> {
  var views = List<View>(), current = view(puzzle)
  for _ in 0..4 {
    views.push(current)
    views.push(View { rows: current.rows.reversed() })
    current = current.turned()
  }

  views
}
