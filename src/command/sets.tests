// What a run prints and draws for a set, first with --count and then with --seeds.
import server/scenarios { CommandResult, run_command, write_file }
import ../main { document_in, run_changing_no_file, saved, with_tool, write_old_pictures }

// What a puzzle's own recipe prints and saves, outside any set.
data Alone { recipe: Text, dots: Text, sheet: Text, key: Text }

fn make_alone(recipe: Str) -> Alone {
  result = run_command("{recipe} --sheet alone-sheet.svg --key alone-key.svg")
  expect result.exit_code == 0 and result.stderr == "{recipe}\n"
  Alone {
    recipe,
    dots: result.stdout,
    sheet: saved("alone-sheet.svg"),
    key: saved("alone-key.svg"),
  }
}

// Returns what a set of these puzzles has to print.
fn printout_of(puzzles: [Alone]) -> Text {
  List
    .filled_by(puzzles.size, at => "{at + 1}: {puzzles[at].recipe}\n{puzzles[at].dots}")
    .join("\n")
}

// Expects s.html and k.html to have these puzzles' own pictures, with the set's labels.
fn expect_pictures_of(puzzles: [Alone], first_seed: u64) {
  (sheets, keys) = (document_in("s.html").figures(), document_in("k.html").figures())
  for at, puzzle in puzzles {
    for (svg, figure) in [(puzzle.sheet, sheets[at]), (puzzle.key, keys[at])] {
      expect figure.label == "{first_seed}-{at + 1}"
      expect svg.replace(" data-options=\"{puzzle.recipe}\"", "")
        == figure.svg.replace("key{at + 1}-", "")
    }
  }
}

test "a mixed set prints and draws each puzzle as its own options do" with scenarios {
  set_time_limit(120s)
  with_tool(() => {
    size = "--width 7 --height 7"
    recipe = "{size} --grade mixed --seed 1 --count 5 --paper a4 --per-page 1"
    result = run_command("--grade mixed --seed 1 --count 5 --sheet s.html --key k.html")
    expect result.exit_code == 0 and result.stderr == "{recipe}\n"

    (sheets, keys) = (document_in("s.html"), document_in("k.html"))
    expect sheets.options == recipe and sheets.page_sizes() == [1, 1, 1, 1, 1]
    expect keys.options == recipe and keys.page_sizes() == [5]

    grades = ["easy", "easy", "medium", "medium", "hard"]
    alone = List.filled_by(5, at => make_alone("{size} --grade {grades[at]} --seed {at + 1}"))
    expect result.stdout == printout_of(alone)
    expect_pictures_of(alone, 1)
  })
}

test "a set skips repeats, and is labeled by its starting seed" with scenarios {
  set_time_limit(120s)
  with_tool(() => {
    size = "--width 5 --height 5"
    recipe = "{size} --grade easy --seed 1 --count 10 --paper letter --per-page 4"
    seeds = [1, 2, 3, 4, 5, 6, 8, 9, 11, 17]
    alone = seeds.map(seed => make_alone("{size} --grade easy --seed {seed}"))
    expect run_command("{recipe} --sheet s.html --key k.html")
      == CommandResult { stdout: printout_of(alone), stderr: "{recipe}\n" }

    (sheets, keys) = (document_in("s.html"), document_in("k.html"))
    expect sheets.page_sizes() == [4, 4, 2] and keys.page_sizes() == [6, 4]
    for document in [sheets, keys] {
      expect document.figures().map(figure => figure.label)
        == List.filled_by(10, at => "1-{at + 1}")
    }
  })
}

test "a set from the largest seed goes on to 0" with scenarios {
  with_tool(() => {
    largest = u64.max_value()
    shape = "--width 7 --height 7 --grade medium"
    expect run_command("--seed {largest} --count 2") == CommandResult {
      stdout: printout_of([largest, 0].map(seed => make_alone("{shape} --seed {seed}"))),
      stderr: "{shape} --seed {largest} --count 2 --paper a4 --per-page 1\n",
    }
  })
}

test "a set that can't be filled only says so, and changes no file" with scenarios {
  set_time_limit(120s)
  with_tool(() => {
    write_old_pictures()
    options = "--width 4 --height 4 --grade easy --seed 1 --count 2 --sheet s.svg --key k.svg"
    expect run_changing_no_file(options) == CommandResult {
      exit_code: 1,
      stderr: "swirls: found only 1 of 2 different puzzles; try a roomier board or another seed\n",
    }
  })
}

test "a listed set prints and draws each seed's own puzzle, in order" with scenarios {
  set_time_limit(120s)
  with_tool(() => {
    shape = "--width 7 --height 7 --grade medium"
    result = run_command("--seeds 12,3,40 --sheet s.html --key k.html")
    expect result.exit_code == 0
    expect result.stderr == "{shape} --seeds 12,3,40 --paper a4 --per-page 1\n"
    expect document_in("s.html").page_sizes() == [1, 1, 1]
    expect document_in("k.html").page_sizes() == [3]

    alone = [12, 3, 40].map(seed => make_alone("{shape} --seed {seed}"))
    expect result.stdout == printout_of(alone)
    expect_pictures_of(alone, 12)
  })
}

test "a mixed list grades each seed by its place" with scenarios {
  set_time_limit(120s)
  with_tool(() => {
    size = "--width 8 --height 6"
    recipe = "{size} --grade mixed --seeds 30,2,17,9,5 --paper letter --per-page 4"
    result = run_command("{recipe} --sheet s.html --key k.html")
    expect result.exit_code == 0 and result.stderr == "{recipe}\n"
    expect document_in("s.html").page_sizes() == [4, 1]
    expect document_in("k.html").page_sizes() == [5]

    places = [("easy", 30), ("easy", 2), ("medium", 17), ("medium", 9), ("hard", 5)]
    alone = places.map(((grade, seed)) => make_alone("{size} --grade {grade} --seed {seed}"))
    expect result.stdout == printout_of(alone)
    expect_pictures_of(alone, 30)
  })
}

test "listed seeds are reported in plain decimal" with scenarios {
  with_tool(() => {
    largest = u64.max_value()
    shape = "--width 7 --height 7 --grade easy"
    expect run_command("--grade easy --seeds {largest},0,007") == CommandResult {
      stdout: printout_of([largest, 0, 7].map(seed => make_alone("{shape} --seed {seed}"))),
      stderr: "{shape} --seeds {largest},0,7 --paper a4 --per-page 1\n",
    }
  })
}

test "a listed set that can't be made only names the seed, and changes no file" with scenarios {
  set_time_limit(120s)
  (options, message) = each(
    ("--width 1 --height 1 --seeds 8,3", "seed 8 finds no easy puzzle of 1 by 1"),
    ("--width 2 --height 1 --seeds 3", "seed 3 finds no easy puzzle of 2 by 1"),
    ("--width 5 --height 4 --seeds 4,1,3", "seed 3 repeats the puzzle of seed 1"),
    ("--width 5 --height 5 --seeds 1,2,12", "seed 12 repeats the puzzle of seed 1"),
    ("--seeds 7,007", "seed 7 repeats the puzzle of seed 7"),
  )
  with_tool(() => {
    write_old_pictures()
    expect run_changing_no_file("{options} --grade easy --sheet s.svg --key k.svg")
      == CommandResult { exit_code: 1, stderr: "swirls: {message}\n" }
  })
}

test "a listed set may not hold the same puzzle twice" with scenarios {
  with_tool(() => {
    write_file("s.html", "old sheets\n")
    write_file("k.html", "old keys\n")
    expect run_changing_no_file("--seeds 66,68 --sheet s.html --key k.html")
      == CommandResult { exit_code: 1, stderr: "swirls: seed 68 repeats the puzzle of seed 66\n" }
  })
}
