import cli
import io
import ./board { Board, Side }
import ./maker
import ./printout
import ./saving { Picture, SameFile }
import ./sheet
import ./solver { Grade }
import ./storms

const max_cells = 1600

// Makes a puzzle: divide the grid into regions, each unchanged by a half turn around its dot.
// A board may have at most 1600 cells.
data Options {
  width: Side = 7,         // cells across
  height: Side = 7,        // cells down
  grade: Grade = :medium,  // how hard it is
  seed: u64?,              // make the same puzzle again (random if left out)
  sheet: cli.File?,        // save the puzzle as an SVG for visitors
  key: cli.File?,          // save the answer as an SVG in color
}

Options is cli.Cli { grade as "--grade" }

// Returns the line of options that makes the same puzzle again.
fn recipe(board: Board, grade: Grade, seed: u64) -> Text {
  "--width {board.width} --height {board.height} --grade {grade.name} --seed {seed}"
}

fn publish(made: maker.Made, line: Str, options: Options) {
  var pictures = List<Picture>()
  if options.sheet is some(file) {
    pictures.push(Picture { path: file.path(), svg: sheet.draw(made.puzzle, made.grade, line) })
  }

  if options.key is some(file) {
    pictures.push(Picture { path: file.path(), svg: storms.draw(made.key, made.grade, line) })
  }

  saving.save(pictures)

  // Anything that's printed after an SVG would spoil it.
  if pictures.any(picture => picture.is_stdout()) { return }
  io.with_stdout(add => add(printout.draw(made.puzzle)))
}

fn main() -> u8 {
  // No puzzle gets out until its recipe has, so its key can be made however the run ends.
  claim before publish(published, carried, _) {
    any maker.make(on_board, at_grade, from_seed) returned some(found) {
      found == published
        and carried == recipe(on_board, at_grade, from_seed)
        and Stderr.write(carried + "\n") returned :done
    }
  }

  claim before maker.make(on_board, _, _) { on_board.width * on_board.height <= 1600 }
  claim never uses files except [publish]
  claim never uses Stdout except [publish, cli.read, cli.report]

  options = cli.read<Options>("swirls") catch e { return cli.report(e) }
  Options { width, height, grade, .. } = options
  board = Board { width, height }
  if board.area() > max_cells {
    return io.report(2, "swirls: a board may have at most {max_cells} cells")
  }

  seed = options.seed else u64(Random.below(1_000_000_000))
  made = maker.make(board, grade, seed) else return io.report(
    1,
    "swirls: found no {grade.name} puzzle of {width} by {height}; try a roomier board",
  )

  line = recipe(board, grade, seed)
  if Stderr.write(line + "\n") is not :done { return 3 }

  publish(made, line, options) catch failure {
    return match failure {
      SameFile(_) => io.report(2, "swirls: nothing was saved, as --sheet and --key name one file")
      io.Error(e) => io.report(3, "swirls: {e}")
    }
  }

  0
}
