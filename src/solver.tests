import random
import ./board { Board }
import ./grade_model
import ./growth
import ./model
import ./sketch { sketch }

type TinySide = Int where 1 <= it <= 3

fn grade_of(text: Str) -> Grade? {
  key = sketch(text)
  solution = try solve(key.puzzle())
  if solution.key != key { panic("the solver found another answer") }
  solution.grade
}

// Compares the solver with a search of every division, and returns how many answers there are.
fn check_against_model(puzzle: Puzzle) -> Int {
  answers = model.all_answers(puzzle)
  known = deduce(puzzle, :hard)
  for owners in answers {
    for index, cell in puzzle.board.cells() {
      expect known.owner(cell) is none or known.owner(cell) == owners[index]
    }
  }

  if solve(puzzle) is not none { expect answers.size == 1 }
  if answers.size > 0 { expect solve(puzzle)?.grade == grade_model.grade_of(puzzle) }
  answers.size
}

test "what's deduced is true of every answer, for dots that are put anywhere" (
  width: TinySide,
  height: TinySide,
  spots: List<(u8, u8)>,
) {
  dots = spots.first_items(5).map(((x, y)) => {
    Dot { x: Int(x) % (2 * width - 1), y: Int(y) % (2 * height - 1) }
  })

  puzzle = Puzzle { board: Board { width, height }, dots: Set.of(dots).keys() }
  expect (check_against_model(puzzle) == 1) == (solve(puzzle) is not none)
}

test "what's deduced is true of every answer, for grown boards with one answer or several" {
  var counts = Set<Int>()
  for seed in 0..30 {
    var rng = random.new(seed)
    division = growth.grow(Board { width: 6, height: 5 }, edit rng)
    _ = counts.add(check_against_model(division.puzzle()))
  }

  expect counts.has(1) and counts.has(2) and not counts.has(0)
}

test "a plain model gives the same grade, to boards that weren't adjusted to suit the solver" {
  set_time_limit(120s)
  var rng = random.new(1), seen = List<Grade?>()
  board = Board { width: 8, height: 6 }
  var division = growth.grow(board, edit rng)
  for _ in 0..100 {
    for cell in board.cells() { _ = growth.stir(edit division, cell, 30, edit rng) }
    grade = grade_model.grade_of(division.puzzle())
    expect solve(division.puzzle())?.grade == grade
    _ = seen.push_unique(grade)
  }

  expect seen.size == 4  // each grade, and none
}

test "a puzzle gets the lowest grade that solves it" {
  expect grade_of("aab cab caa") == :easy
  expect grade_of("b-cdda bccd-a bccddd bcceed bceedd") == :medium
  expect grade_of("aaaabb baaaab bbbbbb bccddb bbccdd") == :hard
}

test "a puzzle with three answers has no solution" {
  puzzle = sketch("aaaa-a abaaaa bbbbbb ccccbc c-cccc").puzzle()
  expect model.all_answers(puzzle).size == 3 and solve(puzzle) is none
}

test "a puzzle with no answer has no solution" {
  expect solve(Puzzle { board: Board { width: 2, height: 1 }, dots: [Dot { x: 0, y: 0 }] }) is none
}

test "an easy puzzle gets more sweeps on a larger board" {
  sides = [5, 6, 7, 8, 11, 12, 20]
  expect sides.map(side => easy_sweeps(Board { width: side, height: side }))
    == [1, 2, 2, 3, 3, 4, 5]
}
