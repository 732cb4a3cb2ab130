// Chooses a set of different puzzles, by trying one seed after another.
import ./board { Board }
import ./maker { Made }
import ./repeats
import ./rules
import ./solver { Grade }

// The search gives up at this many since the last puzzle that it accepted.
const max_misses = 3
const max_repeats = 100

pub type Count = Int where 1 <= it <= 100

// The grades that can be asked for.
pub table Grading | grade: Grade? {
  easy            | :easy
  medium          | :medium
  hard            | :hard
  mixed           | none
}

pub data Plan { board: Board, grading: Grading, seed: u64, count: Count }

// Positions count from 0.
pub fn Plan.grade_at(self, at: Size) -> Grade {
  if @grading.grade is some(grade) { return grade }

  (easy, medium) = ((@count + 2) / 3, (@count + 1) / 3)
  if at < easy { :easy } else if at < easy + medium { :medium } else { :hard }
}

pub data Pick { seed: u64, made: Made }

pub data TooFew { found: Size }

// The puzzles that have been accepted, and what has been skipped since the last of them.
pub type Series { pub readonly picks: List<Pick> = [], misses: Size = 0, repeats: Size = 0 }
  claim every later in 0..@picks.size {
    every earlier in 0..later {
      not rules.is_same_puzzle(@picks[earlier].made.puzzle, @picks[later].made.puzzle)
    }
  }

// Accepts or skips what a seed made.
fn Series.offer(edit self, seed: u64, found: Made?) {
  if found is not some(made) {
    @misses += 1
  } else if @picks.any(pick => repeats.is_repeat(pick.made.puzzle, made.puzzle)) {
    @repeats += 1
  } else {
    @picks.push(Pick { seed, made })
    @misses = 0
    @repeats = 0
  }

  if @misses >= max_misses or @repeats >= max_repeats { fail TooFew { found: @picks.size } }
}

// The pick is what its seed makes alone, on the plan's board and at this position's grade.
spec fn Plan.calls_for(self, at: Size, pick: Pick) -> Bool {
  pick.made.puzzle.board == @board
    and pick.made.grade == @grade_at(at)
    and maker.make(@board, pick.made.grade, pick.seed) == pick.made
}

pub fn make(plan: Plan) -> Series {
  claim if succeeds {
    result.picks.size == plan.count and every at, pick in result.picks { plan.calls_for(at, pick) }
  }

  var series = Series {}, seed = plan.seed
  while series.picks.size < plan.count {
    series.offer(seed, maker.make(plan.board, plan.grade_at(series.picks.size), seed))
    seed = seed +% 1
  }

  series
}
