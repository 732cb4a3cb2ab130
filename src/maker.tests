import ./grade_model
import ./model
import ./samples { made_on }
import ./sketch { sketch }

test "a search of every division finds only the key, and it isn't mostly plain" {
  set_time_limit(120s)
  (width, height) = each((5, 6), (7, 6))
  grade = each(Grade.all)
  made = made_on(width, height, grade, each(1, 2, 3))
  owners = made.puzzle.board.cells().filter_map(cell => made.key.owner(cell))
  expect made.puzzle.board == Board { width, height } and made.grade == grade
  expect model.all_answers(made.puzzle) == [owners]
  expect not model.is_mostly_plain(width, owners)
  expect grade_model.grade_of(made.puzzle) == grade
}

test "a plain model agrees with the grade, at the sizes where an easy puzzle gains a sweep" {
  set_time_limit(120s)
  (width, height) = each((8, 4), (8, 8), (16, 8))
  grade = each(Grade.easy, Grade.medium)
  expect grade_model.grade_of(made_on(width, height, grade, each(2, 3)).puzzle) == grade
}

test "a grade's reasoning solves its puzzles, and no lower grade's does" {
  set_time_limit(120s)
  grade = each(Grade.all)
  made = made_on(9, 9, grade, 1)
  for level in Grade.all {
    expect solver.deduce(made.puzzle, level).open_cells().is_empty() == (level.stars >= grade.stars)
  }
}

test "the seed decides the puzzle" {
  expect made_on(6, 6, :easy, 1) == made_on(6, 6, :easy, 1)
  expect made_on(6, 6, :easy, 1) != made_on(6, 6, :easy, 2)
}

// So few seeds meet these limits that test/stable_seeds.sh would miss a small change to one.
test "the limits that rarely decide a seed's puzzle haven't changed" {
  expect cells_to_grow == 10_000 and largest_knot == 48
}

test "a board with several answers, or mostly plain shapes, is rejected" {
  expect approve(sketch("aaaa-a abaaaa bbbbbb ccccbc c-cccc").puzzle()) is none
  expect approve(sketch("aab cab caa").puzzle()) is none
  expect approve(sketch("aabb- -aabb").puzzle())?.key == sketch("aabb- -aabb")
}

test "the search gives up where no swirl fits" {
  set_time_limit(120s)
  expect make(Board { width: 1, height: 1 }, :easy, 1) is none
}
