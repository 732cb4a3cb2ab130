import ./board { Dot, Puzzle }
import ./repeat_model { View, all_views, view }
import ./samples { counted_plan, listed_plan, made_on }

fn Plan.grades(self) -> List<Grade> { List.filled_by(@count(), at => @grade_at(at)) }

fn Series.seeds(self) -> List<u64> { @picks.map(pick => pick.seed) }

fn mirrored(made: Made) -> Made? {
  dots = made.puzzle.dots.map(dot => Dot { x: dot.y, y: dot.x })
  maker.approve(Puzzle { board: made.puzzle.board, dots })
}

test "a mixed set's grades are as if dealt out from the easiest, and then sorted" {
  for count in 1..=100 {
    dealt = List.filled_by(count, at => Grade.all[at % 3])
    expect counted_plan(7, 7, :mixed, 1, count).grades() == dealt.sorted_by(grade => grade.stars)
  }
}

test "any other set has the one grade that was named" {
  grading = each(Grading.easy, Grading.medium, Grading.hard)
  expect counted_plan(7, 7, grading, 1, 100).grades().all(grade => grade.name == grading.name)
}

test "a seed that repeats an earlier puzzle is skipped" {
  set_time_limit(120s)
  expect make(counted_plan(5, 5, :easy, 1, 10)).seeds() == [1, 2, 3, 4, 5, 6, 8, 9, 11, 17]
  expect make(counted_plan(5, 4, :easy, 1, 6)).seeds() == [1, 4, 5, 7, 11, 15]
}

test "after the largest seed comes 0" {
  expect make(counted_plan(6, 5, :easy, u64.max_value(), 3)).seeds() == [u64.max_value(), 0, 1]
}

test "a plain model picks the same puzzles, and carries on when the grade changes" {
  set_time_limit(480s)
  plan = counted_plan(5, 5, :mixed, 12, 7)
  var expected = List<Pick>(), seen = Set<View>(), seed = plan.first_seed()
  for grade in [Grade.easy, :easy, :easy, :medium, :medium, :hard, :hard] {
    loop {
      pick = Pick { seed, made: made_on(5, 5, grade, seed) }
      seed += 1
      if seen.has(view(pick.made.puzzle)) { continue }
      seen.extend(all_views(pick.made.puzzle))
      expected.push(pick)
      break
    }
  }

  expect seed > plan.first_seed() + 7  // Some seed was skipped.
  expect make(plan).picks == expected
}

test "it gives up at the third miss or the hundredth repeat since the last accepted puzzle" {
  repeat = mirrored(made_on(5, 5, :easy, 1))
  var search = Search {}
  for seed in [u64(1), 2] {
    search.accept_or_skip(seed, made_on(5, 5, :easy, seed))

    // Neither kind of skip resets the other's count, or adds to it.
    search.accept_or_skip(0, none)
    for _ in 0..98 { search.accept_or_skip(0, repeat) }
    search.accept_or_skip(0, none)
    search.accept_or_skip(0, repeat)
  }

  expect search.selection.picks.map(pick => pick.seed) == [1, 2]
  expect search.accept_or_skip(0, each(repeat, none)) fails :too_few(2)
}

test "it can give up with no puzzle at all" {
  var search = Search {}
  for _ in 0..2 { search.accept_or_skip(0, none) }
  expect search.accept_or_skip(0, none) fails :too_few(0)
}

test "a mixed list shares out its grades as a count of that many does" {
  for count in 1..=100 {
    expect listed_plan(7, 7, :mixed, List.filled(count, u64(9))).grades()
      == counted_plan(7, 7, :mixed, 1, count).grades()
  }
}

test "a listed set has what each seed makes alone, in the order listed" {
  seeds: List<u64> = [5, 1, 3]
  expect make(listed_plan(5, 5, :easy, seeds)).picks
    == seeds.map(seed => Pick { seed, made: made_on(5, 5, :easy, seed) })
}

// On this board, seed 2 makes the same puzzle as seed 1, and seed 3 makes its mirror image.
test "the first listed seed that repeats a puzzle is at fault, even if it's mirrored" {
  set_time_limit(120s)
  expect make(listed_plan(5, 4, :easy, [4, 4])) fails :repeat(4, 4)
  expect make(listed_plan(5, 4, :easy, [2, 1])) fails :repeat(1, 2)
  expect make(listed_plan(5, 4, :easy, [4, 1, 5, 3, 4])) fails :repeat(3, 1)
}

test "a seed may be listed twice at different grades" {
  expect make(listed_plan(6, 5, :mixed, [3, 3])).seeds() == [3, 3]
}

test "a listed seed that finds no puzzle is at fault, at the grade for its place" {
  set_time_limit(120s)
  expect make(listed_plan(1, 1, :mixed, [8, 3, 3, 3])) fails :no_puzzle(8, :easy)
}
