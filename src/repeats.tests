import ./repeat_model { View, all_views, view }
import ./sketch { sketch }

fn puzzle_in(seen: View) -> Puzzle {
  var dots = List<Dot>()
  for y, row in seen.rows {
    for x, has_dot in row {
      if has_dot { dots.push(Dot { x, y }) }
    }
  }

  Puzzle { board: Board { width: seen.rows[0].size / 2 + 1, height: seen.rows.size / 2 + 1 }, dots }
}

test "each of a puzzle's eight views repeats it" {
  puzzle = sketch(each("aab aa- -cc", "aabb cabb caa-")).puzzle()
  views = all_views(puzzle)
  expect Set.of(views).size == 8
  for seen in views { expect is_repeat(puzzle, puzzle_in(seen)) }
}

test "a dot more or less, or another board, makes another puzzle" {
  puzzle = sketch("aabb cabb caa-").puzzle()
  other = each(
    Puzzle { board: puzzle.board, dots: puzzle.dots[1..] },
    Puzzle { board: Board { width: 4, height: 4 }, dots: puzzle.dots },
  )
  expect not is_repeat(puzzle, other) and not is_repeat(other, puzzle)
}

test "a plain model agrees on every pair of small puzzles with one or two dots" {
  var puzzles = List<Puzzle>()
  for (width, height) in [(2, 2), (3, 2), (2, 3)] {
    across = 2 * width - 1
    spots = List.filled_by(across * (2 * height - 1), at => Dot { x: at % across, y: at / across })
    for at, spot in spots {
      for other in spots[at..] {
        puzzles.push(Puzzle { board: Board { width, height }, dots: Set.of([spot, other]).keys() })
      }
    }
  }

  pictures = puzzles.map(puzzle => view(puzzle))
  for first in puzzles {
    views = all_views(first)
    for at, second in puzzles { expect is_repeat(first, second) == views.has(pictures[at]) }
  }
}
