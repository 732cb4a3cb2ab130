import cli
import io
import ./board { Board, Side }
import ./handouts { Layout, Paper, PerPage }
import ./maker
import ./printout
import ./saving { Picture, SameFile }
import ./seed_list { SeedList }
import ./series { Count, Grading, Plan, Series }
import ./sheet
import ./solver { Grade }
import ./storms

const max_cells = 1600

// Makes a puzzle: divide the grid into regions, each unchanged by a half turn around its dot.
// A board may have at most 1600 cells.
// With --count or --seeds, it makes a numbered set of different puzzles. Then --sheet and --key
// each save one HTML document to print from a browser.
data Options {
  width: Side = 7,           // cells across
  height: Side = 7,          // cells down
  grade: Grading = :medium,  // how hard it is; a mixed set goes from easy to hard
  seed: u64?,                // make the same puzzle or set again (random if left out)
  sheet: cli.File?,          // save the puzzle as an SVG for visitors
  key: cli.File?,            // save the answer as an SVG in color
  count: Count?,             // make a set of this many puzzles
  seeds: SeedList?,          // make a set from these 1 to 100 seeds in order, such as 12,3,40
  paper: Paper?,             // a set's paper, which is a4 if left out
  per_page: PerPage?,        // a set's sheets to a page: 1 if left out, or 4 if no side is over 12
}
  where seeds is none or seed is none, "--seeds can't be used with --seed",
    seeds is none or count is none, "--seeds can't be used with --count",
    is_set(count, seeds) or paper is none, "--paper needs --count or --seeds",
    is_set(count, seeds) or per_page is none, "--per-page needs --count or --seeds",
    is_set(count, seeds) or grade != :mixed, "--grade mixed needs --count or --seeds",
    per_page != 4 or handouts.can_share_page(Board { width, height }),
    "--per-page 4 needs a board with no side over 12"

Options is cli.Cli {
  grade as "--grade", seeds as "--seeds LIST", paper as "--paper"
}

fn is_set(count: Count?, seeds: SeedList?) -> Bool { count is not none or seeds is not none }

// Returns the line of options that makes the same puzzle again.
fn recipe(board: Board, grade: Grade, seed: u64) -> Text {
  "--width {board.width} --height {board.height} --grade {grade.name} --seed {seed}"
}

// Returns the line of options that makes the same set, and the same documents, again.
fn set_recipe(plan: Plan, layout: Layout) -> Text {
  seeds = match plan.seeds {
    :successive(first, count) => "--seed {first} --count {count}"
    :listed(list) => "--seeds {list}"
  }

  "--width {plan.board.width} --height {plan.board.height} --grade {plan.grading.name}"
    + " {seeds} --paper {layout.paper.name} --per-page {layout.sheets_per_page}"
}

fn save_and_print(pictures: [Picture], dots: Str) {
  has_printed_picture = saving.save(pictures)

  // Anything that's printed after a picture would spoil it.
  if has_printed_picture { return }
  io.with_stdout(add => add(dots))
}

fn publish(made: maker.Made, line: Str, options: Options) {
  var pictures = List<Picture>()
  if options.sheet is some(file) {
    pictures.push(Picture { path: file.path(), text: sheet.draw(made.puzzle, made.grade, line) })
  }

  if options.key is some(file) {
    pictures.push(Picture { path: file.path(), text: storms.draw(made.key, made.grade, line) })
  }

  save_and_print(pictures, printout.draw(made.puzzle))
}

fn publish_set(set: Series, plan: Plan, layout: Layout, line: Str, options: Options) {
  var pictures = List<Picture>(), entries = List<Text>()
  if options.sheet is some(file) {
    pictures.push(Picture { path: file.path(), text: handouts.sheets(set, plan, layout, line) })
  }

  if options.key is some(file) {
    pictures.push(Picture { path: file.path(), text: handouts.keys(set, plan, layout, line) })
  }

  for at, pick in set.picks {
    own_line = recipe(plan.board, pick.made.grade, pick.seed)
    entries.push("{at + 1}: {own_line}\n{printout.draw(pick.made.puzzle)}")
  }

  save_and_print(pictures, entries.join("\n"))
}

fn run_single(board: Board, seed: u64, options: Options) -> u8 {
  grade = options.grade.grade else panic("only a set is mixed")
  made = maker.make(board, grade, seed) else return io.report(
    1,
    "swirls: found no {grade.name} puzzle of {board.width} by {board.height}; try a roomier board",
  )

  line = recipe(board, grade, seed)
  if Stderr.write(line + "\n") is not :done { return 3 }

  publish(made, line, options)
  0
}

fn explain(failure: series.Failure, plan: Plan) -> LogLine {
  match failure {
    :too_few(found) =>
      "found only {found} of {plan.count()} different puzzles; try a roomier board or another seed"
    :no_puzzle(seed, grade) =>
      "seed {seed} finds no {grade.name} puzzle of {plan.board.width} by {plan.board.height}"
    :repeat(seed, earlier_seed) => "seed {seed} repeats the puzzle of seed {earlier_seed}"
  }
}

fn run_set(plan: Plan, options: Options) -> u8 {
  set = series.make(plan) catch e { return io.report(1, "swirls: {explain(e, plan)}") }

  layout = Layout { paper: options.paper else :a4, sheets_per_page: options.per_page else 1 }
  line = set_recipe(plan, layout)
  if Stderr.write(line + "\n") is not :done { return 3 }

  publish_set(set, plan, layout, line, options)
  0
}

fn main() -> u8 {
  // No puzzle gets out until its recipe has, so its key can be made however the run ends.
  claim before publish(published, carried, _) {
    any maker.make(on_board, at_grade, from_seed) returned some(found) {
      found == published
        and carried == recipe(on_board, at_grade, from_seed)
        and Stderr.write(carried + "\n") returned :done
    }
  }

  // Nor does a set, and it's whole.
  claim before publish_set(published, plan, layout, carried, _) {
    series.make(plan) returned published
      and published.picks.size == plan.count()
      and carried == set_recipe(plan, layout)
      and Stderr.write(carried + "\n") returned :done
  }

  // With --seeds, all that can get out is a set of that list, and no other seed is tried.
  claim before publish(_, _, given) { given.seeds is none }
  claim before publish_set(_, plan, _, _, given) {
    if given.seeds is some(list) {
      plan == Plan {
        board: Board { width: given.width, height: given.height },
        grading: given.grade,
        seeds: :listed(list),
      }
    }
  }

  claim before maker.make(_, _, tried) {
    every cli.read<Options> returned given {
      if given.seeds is some(list) { list.seeds.has(tried) }
    }
  }

  claim before maker.make(on_board, _, _) { on_board.width * on_board.height <= 1600 }
  claim never uses files except [publish, publish_set]
  claim never uses Stdout except [publish, publish_set, cli.read, cli.report]

  options = cli.read<Options>("swirls", reject_repeats: true) catch e { return cli.report(e) }
  board = Board { width: options.width, height: options.height }
  if board.area() > max_cells {
    return io.report(2, "swirls: a board may have at most {max_cells} cells")
  }

  seed = options.seed else u64(Random.below(1_000_000_000))
  grading = options.grade
  match (options.seeds, options.count) {
    (some(list), _) => run_set(Plan { board, grading, seeds: :listed(list) }, options)
    (none, some(count)) =>
      run_set(Plan { board, grading, seeds: :successive(seed, count) }, options)
    (none, none) => run_single(board, seed, options)
  } catch failure {
    match failure {
      SameFile(_) => io.report(2, "swirls: nothing was saved, as --sheet and --key name one file")
      io.Error(e) => io.report(3, "swirls: {e}")
    }
  }
}
