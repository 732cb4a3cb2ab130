// Chooses a set of different puzzles, from successive seeds or from a list of them.
import ./board { Board }
import ./maker { Made }
import ./repeats
import ./rules
import ./seed_list { SeedList }
import ./solver { Grade }

// A search of successive seeds gives up at this many since the last puzzle that it accepted.
const max_misses = 3
const max_repeats = 100

pub type Count = Int where 1 <= it <= 100

// The grades that can be asked for.
pub table Grading | grade: Grade? {
  easy            | :easy
  medium          | :medium
  hard            | :hard
  mixed           | none
}

pub type Seeds = successive(first: u64, count: Count) | listed(SeedList)

pub data Plan { board: Board, grading: Grading, seeds: Seeds }

pub fn Plan.count(self) -> Count {
  match @seeds {
    :successive(_, count) => count
    :listed(list) => list.seeds.size
  }
}

pub fn Plan.first_seed(self) -> u64 {
  match @seeds {
    :successive(first, _) => first
    :listed(list) => list.seeds[0]
  }
}

// Positions count from 0.
pub fn Plan.grade_at(self, at: Size) -> Grade {
  if @grading.grade is some(grade) { return grade }

  (easy, medium) = ((@count() + 2) / 3, (@count() + 1) / 3)
  if at < easy { :easy } else if at < easy + medium { :medium } else { :hard }
}

pub data Pick { seed: u64, made: Made }

// Why a set can't be made. Successive seeds may find too few, and a listed one may be at fault.
pub type Failure =
  | too_few(found: Size)
  | no_puzzle(seed: u64, grade: Grade)
  | repeat(seed: u64, earlier_seed: u64)

spec fn are_different(picks: [Pick]) -> Bool {
  every later in 0..picks.size {
    every earlier in 0..later {
      not rules.is_same_puzzle(picks[earlier].made.puzzle, picks[later].made.puzzle)
    }
  }
}

// A finished set. Only `make` makes one.
pub type Series { pub readonly plan: Plan, pub readonly picks: List<Pick> }
  claim @picks.size == @plan.count() and are_different(@picks)

// The puzzles that have been accepted so far.
type Selection { picks: List<Pick> = [] }
  claim are_different(@picks)

type Verdict = accepted | no_puzzle | repeat(earlier_seed: u64)

// Accepts what a seed made, if it's a new puzzle. There's no other way into a set.
fn Selection.offer(edit self, seed: u64, found: Made?) -> Verdict {
  made = found else return :no_puzzle
  if @picks.first_where(pick => repeats.is_repeat(pick.made.puzzle, made.puzzle)) is some(earlier) {
    return :repeat(earlier.seed)
  }

  @picks.push(Pick { seed, made })
  :accepted
}

// A search of successive seeds, with what it has skipped since the last puzzle that it accepted.
type Search { selection: Selection = Selection {}, misses: Size = 0, repeats: Size = 0 }

fn Search.accept_or_skip(edit self, seed: u64, found: Made?) {
  match @selection.offer(seed, found) {
    :accepted => {
      @misses = 0
      @repeats = 0
    }
    :no_puzzle => @misses += 1
    :repeat(_) => @repeats += 1
  }

  if @misses >= max_misses or @repeats >= max_repeats {
    fail Failure.too_few(@selection.picks.size)
  }
}

// The pick is what its seed makes alone, on the plan's board and at this position's grade.
spec fn Plan.calls_for(self, at: Size, pick: Pick) -> Bool {
  pick.made.puzzle.board == @board
    and pick.made.grade == @grade_at(at)
    and maker.make(@board, pick.made.grade, pick.seed) == pick.made
}

pub fn make(plan: Plan) -> Series {
  claim if succeeds {
    result.plan == plan
      and result.picks.size == plan.count()
      and every at, pick in result.picks { plan.calls_for(at, pick) }
  }

  // A listed set has its seeds in order, and no other seed is even tried.
  claim if succeeds and plan.seeds is :listed(list) {
    every at, pick in result.picks { pick.seed == list.seeds[at] }
  }

  claim before maker.make(_, _, tried) {
    if plan.seeds is :listed(list) { list.seeds.has(tried) }
  }

  selection = match plan.seeds {
    :successive(first, _) => select_successive(plan, first)
    :listed(list) => select_listed(plan, list.seeds)
  }

  Series { plan, picks: selection.picks }
}

fn select_successive(plan: Plan, first: u64) -> Selection {
  var search = Search {}, seed = first
  while search.selection.picks.size < plan.count() {
    grade = plan.grade_at(search.selection.picks.size)
    search.accept_or_skip(seed, maker.make(plan.board, grade, seed))
    seed = seed +% 1
  }

  search.selection
}

// A listed seed can't be skipped, so the first that's at fault ends the search.
fn select_listed(plan: Plan, seeds: [u64]) -> Selection {
  var selection = Selection {}
  for at, seed in seeds {
    grade = plan.grade_at(at)
    match selection.offer(seed, maker.make(plan.board, grade, seed)) {
      :accepted => {}
      :no_puzzle => fail Failure.no_puzzle(seed, grade)
      :repeat(earlier_seed) => fail Failure.repeat(seed, earlier_seed)
    }
  }

  selection
}
