import cli
import io
import ./board { Board, Side }
import ./maker
import ./printout
import ./sheet
import ./solver { Grade }
import ./storms

// Makes a puzzle: divide the grid into regions, each unchanged by a half turn around its dot.
data Options {
  width: Side = 7,         // cells across
  height: Side = 7,        // cells down
  grade: Grade = :medium,  // how hard it is
  seed: u64?,              // make the same puzzle again (random if left out)
  sheet: cli.File?,        // save the puzzle as an SVG for visitors
  key: cli.File?,          // save the answer as an SVG in color
}

Options is cli.Cli { grade as "--grade" }

type SameFile {}

// Returns the line of options that makes the same puzzle again.
fn recipe(board: Board, grade: Grade, seed: u64) -> Text {
  "--width {board.width} --height {board.height} --grade {grade.name} --seed {seed}\n"
}

fn is_stdout(output: Path?) -> Bool {
  output is some(path) and io.is_same_file(path, "/dev/stdout")
}

fn publish(made: maker.Made, options: Options) {
  if options.sheet is some(file) {
    io.save_or_print(file.path(), add => add(sheet.draw(made.puzzle, made.grade)))
  }

  if options.key is some(file) {
    // This waits until the sheet exists, since only then can two names be compared.
    if options.sheet is some(other) and io.is_same_file(file.path(), other.path()) {
      fail SameFile {}
    }

    io.save_or_print(file.path(), add => add(storms.draw(made.key, made.grade)))
  }

  // Anything that's printed after an SVG would spoil it.
  if is_stdout(options.sheet?.path()) or is_stdout(options.key?.path()) { return }
  io.with_stdout(add => add(printout.draw(made.puzzle)))
}

fn main() -> u8 {
  // No puzzle gets out until its recipe has, so its key can be made however the run ends.
  claim before publish(published, _) {
    any maker.make(on_board, at_grade, from_seed) returned some(found) {
      found == published and Stderr.write(recipe(on_board, at_grade, from_seed)) returned :done
    }
  }

  claim never uses files except [publish]
  claim never uses Stdout except [publish, cli.read, cli.report]

  options = cli.read<Options>("swirls") catch e { return cli.report(e) }
  Options { width, height, grade, .. } = options
  seed = options.seed else u64(Random.below(1_000_000_000))
  board = Board { width, height }
  made = maker.make(board, grade, seed) else return io.report(
    1,
    "swirls: found no {grade.name} puzzle of {width} by {height}; try a roomier board",
  )

  if Stderr.write(recipe(board, grade, seed)) is not :done { return 3 }

  publish(made, options) catch failure {
    return match failure {
      SameFile(_) => io.report(2, "swirls: the key wasn't saved, as it would replace the sheet")
      io.Error(e) => io.report(3, "swirls: {e}")
    }
  }

  0
}
