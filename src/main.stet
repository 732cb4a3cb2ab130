import cli
import io
import ./board { Board, Side }
import ./handouts { Handouts, Layout, Paper, PerPage }
import ./maker
import ./product { Product, puzzle_recipe, set_recipe }
import ./saving { Picture, SameFile }
import ./seed_list { SeedList }
import ./series { Count, Grading, Pick, Plan }
import ./solver { Grade }

const max_cells = 1600

// Makes a puzzle: divide the grid into regions, each unchanged by a half turn around its dot.
// A board may have at most 1600 cells.
// With --count or --seeds, it makes a numbered set of different puzzles. Then --sheet and --key
// each save one HTML document to print from a browser.
data Options {
  width: Side = 7,           // cells across
  height: Side = 7,          // cells down
  grade: Grading = :medium,  // how hard it is; a mixed set goes from easy to hard
  seed: u64?,                // make the same puzzle or set again (random if left out)
  sheet: cli.File?,          // save the puzzle as an SVG for visitors
  key: cli.File?,            // save the answer as an SVG in color
  count: Count?,             // make a set of this many puzzles
  seeds: SeedList?,          // make a set from these 1 to 100 seeds in order, such as 12,3,40
  paper: Paper?,             // a set's paper, which is a4 if left out
  per_page: PerPage?,        // a set's sheets to a page: 1 if left out, or 4 if no side is over 12
}
  where seeds is none or seed is none, "--seeds can't be used with --seed",
    seeds is none or count is none, "--seeds can't be used with --count",
    is_set(count, seeds) or paper is none, "--paper needs --count or --seeds",
    is_set(count, seeds) or per_page is none, "--per-page needs --count or --seeds",
    is_set(count, seeds) or grade != :mixed, "--grade mixed needs --count or --seeds",
    per_page != 4 or handouts.can_share_page(Board { width, height }),
    "--per-page 4 needs a board with no side over 12"

Options is cli.Cli {
  grade as "--grade", seeds as "--seeds LIST", paper as "--paper"
}

fn is_set(count: Count?, seeds: SeedList?) -> Bool { count is not none or seeds is not none }

// The search gave up, or a listed seed is at fault.
data NotMade { reason: LogLine }

fn make_single(board: Board, grade: Grade, seed: u64) -> Product {
  made = maker.make(board, grade, seed) else fail NotMade {
    reason: "found no {grade.name} puzzle of {board.width} by {board.height}; try a roomier board",
  }

  :single(Pick { seed, made })
}

fn explain(failure: series.Failure, plan: Plan) -> LogLine {
  match failure {
    :too_few(found) =>
      "found only {found} of {plan.count()} different puzzles; try a roomier board or another seed"
    :no_puzzle(seed, grade) =>
      "seed {seed} finds no {grade.name} puzzle of {plan.board.width} by {plan.board.height}"
    :repeat(seed, earlier_seed) => "seed {seed} repeats the puzzle of seed {earlier_seed}"
  }
}

fn make_set(plan: Plan, layout: Layout) -> Product {
  found = series.make(plan) catch e { fail NotMade { reason: explain(e, plan) } }
  :set(Handouts { series: found, layout })
}

fn publish(made: Product, sheet: cli.File?, key: cli.File?) {
  var pictures = List<Picture>()
  if sheet is some(file) {
    pictures.push(Picture { path: file.path(), text: made.sheet() })
  }

  if key is some(file) {
    pictures.push(Picture { path: file.path(), text: made.key() })
  }

  has_printed_picture = saving.save(pictures)

  // Anything that's printed after a picture would spoil it.
  if has_printed_picture { return }
  io.with_stdout(add => add(made.printout()))
}

// This is the recipe that the product carries, and it has been written to standard error.
spec fn is_reported(made: Product, recipe: Str) -> Bool {
  made.recipe() == recipe and Stderr.write(recipe + "\n") returned :done
}

fn main() -> u8 {
  // No puzzle gets out until its recipe has, so its key can be made however the run ends.
  claim before publish(published, _, _) {
    if published is :single(pick) {
      any maker.make(on_board, at_grade, from_seed) returned some(found) {
        found == pick.made and is_reported(published, puzzle_recipe(on_board, at_grade, from_seed))
      }
    }
  }

  // Nor does a set, and it's whole.
  claim before publish(published, _, _) {
    if published is :set(set) {
      series.make(set.series.plan) returned set.series
        and set.series.picks.size == set.series.plan.count()
        and is_reported(published, set_recipe(set.series.plan, set.layout))
    }
  }

  // With --seeds, all that can get out is a set of that list, and no other seed is tried.
  claim before publish(published, _, _) {
    last cli.read<Options> returned given
      and if given.seeds is some(list) {
        published is :set(set)
          and set.series.plan == Plan {
            board: Board { width: given.width, height: given.height },
            grading: given.grade,
            seeds: :listed(list),
          }
      }
  }

  claim before maker.make(_, _, tried) {
    every cli.read<Options> returned given {
      if given.seeds is some(list) { list.seeds.has(tried) }
    }
  }

  claim before maker.make(on_board, _, _) { on_board.width * on_board.height <= 1600 }
  claim never uses files except [publish]
  claim never uses Stdout except [publish, cli.read, cli.report]

  options = cli.read<Options>("swirls", reject_repeats: true) catch e { return cli.report(e) }
  board = Board { width: options.width, height: options.height }
  if board.area() > max_cells {
    return io.report(2, "swirls: a board may have at most {max_cells} cells")
  }

  seed = options.seed else u64(Random.below(1_000_000_000))
  grading = options.grade
  layout = Layout { paper: options.paper else :a4, sheets_per_page: options.per_page else 1 }
  made = match (options.seeds, options.count) {
    (some(list), _) => make_set(Plan { board, grading, seeds: :listed(list) }, layout)
    (none, some(count)) =>
      make_set(Plan { board, grading, seeds: :successive(seed, count) }, layout)
    (none, none) => make_single(board, grading.grade else panic("only a set is mixed"), seed)
  } catch e {
    return io.report(1, "swirls: {e.reason}")
  }

  if Stderr.write(made.recipe() + "\n") is not :done { return 3 }

  publish(made, options.sheet, options.key) catch failure {
    return match failure {
      SameFile(_) => io.report(2, "swirls: nothing was saved, as --sheet and --key name one file")
      io.Error(e) => io.report(3, "swirls: {e}")
    }
  }

  0
}
