// Chooses a set of different puzzles, from successive seeds or from a list of them.
import ./board { Board }
import ./maker { Made }
import ./repeats
import ./rules
import ./seed_list { SeedList }
import ./solver { Grade }

// A search of successive seeds gives up at this many since the last puzzle that it accepted.
const max_misses = 3
const max_repeats = 100

pub type Count = Int where 1 <= it <= 100

// The grades that can be asked for.
pub table Grading | grade: Grade? {
  easy            | :easy
  medium          | :medium
  hard            | :hard
  mixed           | none
}

pub type Seeds = successive(first: u64, count: Count) | listed(SeedList)

pub data Plan { board: Board, grading: Grading, seeds: Seeds }

pub fn Plan.count(self) -> Count {
  match @seeds {
    :successive(_, count) => count
    :listed(list) => list.seeds.size
  }
}

pub fn Plan.first_seed(self) -> u64 {
  match @seeds {
    :successive(first, _) => first
    :listed(list) => list.seeds[0]
  }
}

// Positions count from 0.
pub fn Plan.grade_at(self, at: Size) -> Grade {
  if @grading.grade is some(grade) { return grade }

  (easy, medium) = ((@count() + 2) / 3, (@count() + 1) / 3)
  if at < easy { :easy } else if at < easy + medium { :medium } else { :hard }
}

pub data Pick { seed: u64, made: Made }

// Why a set can't be made. Successive seeds may find too few, and a listed one may be at fault.
pub type Failure =
  | too_few(found: Size)
  | no_puzzle(seed: u64, grade: Grade)
  | repeat(seed: u64, earlier_seed: u64)

// The puzzles that have been accepted, and what has been skipped since the last of them.
pub type Series { pub readonly picks: List<Pick> = [], misses: Size = 0, repeats: Size = 0 }
  claim every later in 0..@picks.size {
    every earlier in 0..later {
      not rules.is_same_puzzle(@picks[earlier].made.puzzle, @picks[later].made.puzzle)
    }
  }

// Returns the position of the accepted puzzle that this one repeats.
fn Series.find_same(self, made: Made) -> Size? {
  @picks.find_where(pick => repeats.is_repeat(pick.made.puzzle, made.puzzle))
}

// Accepts or skips what a seed made.
fn Series.offer(edit self, seed: u64, found: Made?) {
  if found is not some(made) {
    @misses += 1
  } else if @find_same(made) is not none {
    @repeats += 1
  } else {
    @picks.push(Pick { seed, made })
    @misses = 0
    @repeats = 0
  }

  if @misses >= max_misses or @repeats >= max_repeats { fail Failure.too_few(@picks.size) }
}

// The pick is what its seed makes alone, on the plan's board and at this position's grade.
spec fn Plan.calls_for(self, at: Size, pick: Pick) -> Bool {
  pick.made.puzzle.board == @board
    and pick.made.grade == @grade_at(at)
    and maker.make(@board, pick.made.grade, pick.seed) == pick.made
}

pub fn make(plan: Plan) -> Series {
  claim if succeeds {
    result.picks.size == plan.count()
      and every at, pick in result.picks { plan.calls_for(at, pick) }
  }

  // A listed set has its seeds in order, and no other seed is even tried.
  claim if succeeds and plan.seeds is :listed(list) {
    every at, pick in result.picks { pick.seed == list.seeds[at] }
  }

  claim before maker.make(_, _, tried) {
    if plan.seeds is :listed(list) { list.seeds.has(tried) }
  }

  match plan.seeds {
    :successive(first, _) => make_successive(plan, first)
    :listed(list) => make_listed(plan, list.seeds)
  }
}

fn make_successive(plan: Plan, first: u64) -> Series {
  var series = Series {}, seed = first
  while series.picks.size < plan.count() {
    series.offer(seed, maker.make(plan.board, plan.grade_at(series.picks.size), seed))
    seed = seed +% 1
  }

  series
}

// A listed seed can't be skipped, so the first that's at fault ends the search.
fn make_listed(plan: Plan, seeds: [u64]) -> Series {
  var series = Series {}
  for at, seed in seeds {
    grade = plan.grade_at(at)
    made = maker.make(plan.board, grade, seed) else fail Failure.no_puzzle(seed, grade)
    if series.find_same(made) is some(earlier) {
      fail Failure.repeat(seed, series.picks[earlier].seed)
    }

    series.picks.push(Pick { seed, made })
  }

  series
}
