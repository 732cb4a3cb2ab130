// These tests run the real main on a simulated machine.
import file_details
import server/scenarios { CommandResult, read_file, run_command, write_file }
import ./model
import ./printout
import ./reading
import ./samples { made_on }
import ./sheet
import ./storms

const small = "--width 6 --height 5 --grade easy --seed 3"

fn with_tool(scene: fn()) { scenarios.run(main, autostart: false, scene) }

test "it prints the dots, and reports the options that make them again" with scenarios {
  with_tool(() => {
    expect run_command("--seed 3 --width 6 --height 5 --grade easy") == CommandResult {
      stdout: printout.draw(made_on(6, 5, :easy, 3).puzzle),
      stderr: "--width 6 --height 5 --grade easy --seed 3\n",
    }
  })
}

// test/seeds.sh records many more seeds, and says why none of them may change.
test "the largest seed makes the puzzle that it always has" with scenarios {
  with_tool(() => {
    expect run_command("--width 6 --height 5 --seed 18446744073709551615").stdout == """
      ┌───┬───┬───┬───┬───┬───┐
      │   │   │   │   │   │   │
      ├───┼───┼─●─┼───┼───┼───┤
      │   │   │   │   │   │   │
      ├───┼───┼───┼───┼───┼───┤
      │   │   │   │   │   ●   │
      ├───┼───●───┼───┼───┼───┤
      │   │   │   │   │   │ ● │
      ├───┼───┼───┼───┼───┼───┤
      │   │ ● │   │   │   │   │
      └───┴───┴───┴───┴───┴───┘

      """
  })
}

test "options that are left out keep their meaning" with scenarios {
  with_tool(() => {
    expect run_command("--seed 1") == run_command("--width 7 --height 7 --grade medium --seed 1")
    expect run_command("--grade easy").stderr != run_command("--grade easy").stderr
  })
}

test "a puzzle from a random seed can be made again" with scenarios {
  with_tool(() => {
    first = run_command("")
    expect first.exit_code == 0 and run_command(first.stderr.trim()) == first
  })
}

test "a wrong option is refused" with scenarios {
  with_tool(() => {
    for options in ["--width 0", "--height 101", "--grade fiendish", "--seed -1", "extra"] {
      result = run_command(options)
      expect result.exit_code == 2 and result.stdout == ""
    }
  })
}

test "a board of over 1600 cells is refused, and nothing is saved" with scenarios {
  options = each(
    "--width 41 --height 40",
    "--width 100 --height 100 --seed 1 --sheet s.svg --key k.svg",
    "--width 18 --height 89 --grade easy --seed 1",  // This is the smallest, at 1602.
  )
  with_tool(() => {
    write_old_pictures()
    expect run_changing_no_file(options)
      == CommandResult { exit_code: 2, stderr: "swirls: a board may have at most 1600 cells\n" }
  })
}

test "the help gives the limit on cells" with scenarios {
  with_tool(() => {
    expect run_command("--help").stdout.contains("at most {max_cells} cells")
  })
}

test "a board with no room for swirls is reported" with scenarios {
  set_time_limit(120s)
  with_tool(() => {
    expect run_command("--width 1 --height 1") == CommandResult {
      exit_code: 1,
      stderr: "swirls: found no medium puzzle of 1 by 1; try a roomier board\n",
    }
  })
}

test "it saves the sheet and the key of the puzzle that it prints" with scenarios {
  with_tool(() => {
    made = made_on(6, 5, :easy, 3)
    puzzle = made.puzzle
    result =
      run_command("--seed 3 --width 6 --height 5 --grade easy --sheet sheet.svg --key key.svg")
    expect result.exit_code == 0 and result.stdout == printout.draw(puzzle)
    expect read_file("sheet.svg") == sheet.draw(puzzle, :easy, small)
    expect read_file("key.svg") == storms.draw(made.key, :easy, small)
  })
}

test "all three outputs show the same dots, and the key shows their only answer" with scenarios {
  set_time_limit(120s)
  (width, height) = each((8, 5), (5, 7))
  (grade, stars) = each((Grade.easy, "★☆☆"), (Grade.medium, "★★☆"), (Grade.hard, "★★★"))
  with_tool(() => {
    options = "--width {width} --height {height} --grade {grade.name} --seed 2"
    printed = run_command("{options} --sheet sheet.svg --key key.svg").stdout
    sheet_svg = saved("sheet.svg")
    key_svg = saved("key.svg")

    // The printout's dots are in reading order, so the order of the sheet's gives nothing away.
    puzzle = reading.printed_puzzle(printed)
    expect puzzle == made_on(width, height, grade, 2).puzzle
    for svg in [sheet_svg, key_svg] {
      expect reading.drawn_puzzle(svg) == puzzle
      expect reading.stars(svg) == stars
    }

    expect model.all_answers(puzzle) == [reading.drawn_key(key_svg).map(patch => patch.dot)]
  })
}

test "a lost key is made again from the reported options, in place of an old file" with scenarios {
  with_tool(() => {
    first = run_command("--width 8 --height 5 --seed 2 --sheet sheet.svg --key key.svg")
    write_file("again.svg", "an older key")
    expect run_command("{first.stderr.trim()} --key again.svg") == first
    expect read_file("again.svg") == read_file("key.svg")
  })
}

test "a key that's made again replaces the old key, and leaves the sheet" with scenarios {
  with_tool(() => {
    write_old_pictures()
    recipe = "--width 7 --height 7 --grade medium --seed 1"
    var expected = all_files()
    expected["k.svg"] = storms.draw(made_on(7, 7, :medium, 1).key, :medium, recipe).into_bytes()
    result = run_command("{recipe} --key k.svg")
    expect result.exit_code == 0 and result.stderr == "{recipe}\n" and all_files() == expected
    expect result.stdout == """
      ┌───┬───┬───┬───┬───┬───┬───┐
      │ ● │   │ ● │   │   │   │   │
      ├───┼───┼───┼───●───┼───┼───┤
      │   │   │   │   │   │   │   │
      ├───┼───┼───┼───┼───┼───┼───┤
      │   │   │   │   │   │   │   │
      ├───┼───●───┼───┼───┼───●───┤
      │   │   │   │   │ ● │   │   │
      ├───┼───┼───┼───┼───┼───┼───┤
      │   │ ● │   │   │   │   │   │
      ├───┼───┼───┼───┼───┼───┼───┤
      │   │   │   │   │   │   │   │
      ├───┼───┼───┼─●─┼───┼───┼───┤
      │   │   │   │   │ ● │   │   │
      └───┴───┴───┴───┴───┴───┴───┘

      """
  })
}

test "--key alone picks a random seed" with scenarios {
  with_tool(() => {
    (first, second) = (run_command("--key k.svg"), run_command("--key k.svg"))
    expect first.exit_code == 0 and second.exit_code == 0 and first.stderr != second.stderr
  })
}

test "both pictures replace the old ones, and carry their options just once" with scenarios {
  with_tool(() => {
    write_old_pictures()
    result = run_command("--seed 1 --sheet s.svg --key k.svg")
    expect result.exit_code == 0 and result == run_command("--seed 1")
    for name in ["s.svg", "k.svg"] {
      svg = saved(name)
      expect reading.options(svg) == "--width 7 --height 7 --grade medium --seed 1"
      expect svg.count("--seed") == 1
    }
  })
}

test "the options in either picture make both again" with scenarios {
  set_time_limit(120s)
  options = each("", "--width 8 --height 5 --grade easy", "--height 5 --seed 18446744073709551615")
  with_tool(() => {
    first = run_command("{options} --sheet s.svg --key k.svg")
    recipe = reading.options(saved(each("s.svg", "k.svg")))
    expect first.stderr == "{recipe}\n"
    expect run_command("{recipe} --sheet s2.svg --key k2.svg") == first
    expect read_file("s2.svg") == read_file("s.svg") and read_file("k2.svg") == read_file("k.svg")
  })
}

test "a run that couldn't save its key still reports its options" with scenarios {
  with_tool(() => {
    result = run_command("--grade easy --sheet sheet.svg --key {each("no/key.svg", "sheet.svg")}")
    expect result.exit_code != 0 and read_file("sheet.svg") is none

    options = result.stderr.lines().filter(line => line.starts_with("--"))
    expect options.size == 1
    again = run_command(options[0])
    expect again.exit_code == 0 and again.stderr.lines() == options
  })
}

// Returns every file on the machine, including hidden ones.
fn all_files() -> Map<Text, List<u8>> { scenarios.main_host().edit_disk(disk => copy disk.files) }

// Runs the command, and expects it to change no file, and to add none.
fn run_changing_no_file(arguments: Str) -> CommandResult {
  before = all_files()
  result = run_command(arguments)
  expect all_files() == before
  result
}

fn write_old_pictures() {
  write_file("s.svg", "old sheet\n")
  write_file("k.svg", "old key\n")
}

test "a run that can't save a picture says why, prints nothing and changes no file" with scenarios {
  set_time_limit(120s)
  (options, exit_code, word) = each(
    ("--seed 3 --grade easy --sheet missing/sheet.svg", 3, "no such file or folder"),
    ("--seed 3 --grade easy --sheet missing/sheet.svg --key new.svg", 3, "missing"),
    ("--seed 3 --grade easy --sheet new.svg --key missing/key.svg", 3, "missing"),
    ("--seed 3 --sheet s.svg --key missing/k.svg", 3, "missing"),
    ("--seed 4 --sheet k.svg --key k.svg", 2, "sheet"),
    ("--seed 4 --sheet k.svg --key ./k.svg", 2, "sheet"),
    ("{small} --sheet new.svg --key ./new.svg", 2, "sheet"),
  )
  with_tool(() => {
    write_old_pictures()
    result = run_changing_no_file(options)
    expect result.exit_code == exit_code and result.stdout == "" and result.stderr.contains(word)
  })
}

// Names that a picture may be given, and the file that each leads to.
table Place         | path: Str           | file: Str           | can_save: Bool {
  existing          | "s.svg"             | "s.svg"             | true
  other_existing    | "k.svg"             | "k.svg"             | true
  link_to_existing  | "link"              | "s.svg"             | true
  absent            | "new.svg"           | "new.svg"           | true
  other_absent      | "folder/new.svg"    | "folder/new.svg"    | true
  link_to_absent    | "dangling"          | "new.svg"           | true
  absent_respelled  | "./NEW.svg"         | "NEW.svg"           | true
  in_missing_folder | "missing/a.svg"     | "missing/a.svg"     | false
  folder            | "folder"            | "folder"            | false
  read_only         | "folder/locked.svg" | "folder/locked.svg" | false
}

fn set_up_places() {
  write_old_pictures()
  write_file("folder/locked.svg", "locked")
  scenarios.main_host().run_function(() => {
    {
      file_details.make_symlink("s.svg", "link")
      file_details.make_symlink("new.svg", "dangling")
      file_details.chmod("folder/locked.svg", 0o444)
    } catch _ {
      panic("the disk couldn't be set up")
    }
  })

  scenarios.main_host().edit_disk(disk => { disk.ignores_case = true })
}

// Returns the files as they'd be after a run that saves the small puzzle's pictures.
fn files_with_pictures(sheet_file: Str, key_file: Str) -> Map<Text, List<u8>> {
  made = made_on(6, 5, :easy, 3)
  var files = all_files()
  files[sheet_file] = sheet.draw(made.puzzle, :easy, small).into_bytes()
  files[key_file] = storms.draw(made.key, :easy, small).into_bytes()
  files
}

test "wherever the pictures go, both are saved or no file changes" with scenarios {
  set_time_limit(120s)
  (for_sheet, for_key) = (each(Place.all), each(Place.all))
  with_tool(() => {
    set_up_places()
    can_save = for_sheet.can_save and for_key.can_save
    is_one_file = for_sheet.file.equals_no_case_ascii(for_key.file)
    exit_code = if is_one_file { 2 } else if can_save { 0 } else { 3 }
    expected = if exit_code == 0 {
      files_with_pictures(for_sheet.file, for_key.file)
    } else {
      all_files()
    }

    result = run_command("{small} --sheet {for_sheet.path} --key {for_key.path}")
    expect result.exit_code == exit_code and all_files() == expected
  })
}

test "however little room is left, both pictures are saved or no file changes" with scenarios {
  set_time_limit(120s)
  has_old_pictures = each(true, false)
  percent = each(0, 5, 20, 50, 80, 95, 99, 100)  // of the room that both pictures take
  with_tool(() => {
    if has_old_pictures { write_old_pictures() }
    (before, after) = (all_files(), files_with_pictures("s.svg", "k.svg"))
    room = after.values().sum(bytes => bytes.size) * percent / 100
    scenarios.main_host().edit_disk(disk => { disk.free_bytes = room })
    result = run_command("{small} --sheet s.svg --key k.svg")
    expect (result.exit_code, all_files()) == if percent == 100 { (0, after) } else { (3, before) }
  })
}

test "if the disk fails once, both pictures are saved or no file changes" with scenarios {
  set_time_limit(120s)
  has_old_pictures = each(true, false)
  with_tool(() => {
    if has_old_pictures { write_old_pictures() }
    (before, after) = (all_files(), files_with_pictures("s.svg", "k.svg"))

    // The fault comes one change later in each run, until a run ends without meeting it.
    for changes in 0..100 {
      scenarios.main_host().edit_disk(disk => { disk.failing_changes = [changes] })
      result = run_command("{small} --sheet s.svg --key k.svg")
      if result.exit_code == 0 { break }
      expect result.exit_code == 3 and all_files() == before
    }

    expect all_files() == after
  })
}

test "a file that may be written but not read is still replaced" with scenarios {
  with_tool(() => {
    write_old_pictures()
    scenarios.main_host().run_function(() => {
      file_details.chmod("k.svg", 0o200) catch _ { panic("the disk couldn't be set up") }
    })

    expect run_command("{small} --sheet s.svg --key k.svg").exit_code == 0
    expect all_files() == files_with_pictures("s.svg", "k.svg")
  })
}

fn saved(name: Str) -> Text { read_file(name) else panic("a file wasn't saved") }

fn document_in(name: Str) -> reading.Document { reading.document(saved(name)) }

// What a puzzle's own recipe prints and saves, outside any set.
data Alone { recipe: Text, dots: Text, sheet: Text, key: Text }

fn make_alone(recipe: Str) -> Alone {
  result = run_command("{recipe} --sheet alone-sheet.svg --key alone-key.svg")
  expect result.exit_code == 0 and result.stderr == "{recipe}\n"
  Alone {
    recipe,
    dots: result.stdout,
    sheet: saved("alone-sheet.svg"),
    key: saved("alone-key.svg"),
  }
}

// Returns what a set of these puzzles has to print.
fn printout_of(puzzles: [Alone]) -> Text {
  List
    .filled_by(puzzles.size, at => "{at + 1}: {puzzles[at].recipe}\n{puzzles[at].dots}")
    .join("\n")
}

// Expects s.html and k.html to have these puzzles' own pictures, with the set's labels.
fn expect_pictures_of(puzzles: [Alone], first_seed: u64) {
  (sheets, keys) = (document_in("s.html").figures(), document_in("k.html").figures())
  for at, puzzle in puzzles {
    for (svg, figure) in [(puzzle.sheet, sheets[at]), (puzzle.key, keys[at])] {
      expect figure.label == "{first_seed}-{at + 1}"
      expect svg.replace(" data-options=\"{puzzle.recipe}\"", "")
        == figure.svg.replace("key{at + 1}-", "")
    }
  }
}

test "a mixed set prints and draws each puzzle as its own options do" with scenarios {
  set_time_limit(120s)
  with_tool(() => {
    size = "--width 7 --height 7"
    recipe = "{size} --grade mixed --seed 1 --count 5 --paper a4 --per-page 1"
    result = run_command("--grade mixed --seed 1 --count 5 --sheet s.html --key k.html")
    expect result.exit_code == 0 and result.stderr == "{recipe}\n"

    (sheets, keys) = (document_in("s.html"), document_in("k.html"))
    expect sheets.options == recipe and sheets.page_sizes() == [1, 1, 1, 1, 1]
    expect keys.options == recipe and keys.page_sizes() == [5]

    grades = ["easy", "easy", "medium", "medium", "hard"]
    alone = List.filled_by(5, at => make_alone("{size} --grade {grades[at]} --seed {at + 1}"))
    expect result.stdout == printout_of(alone)
    expect_pictures_of(alone, 1)
  })
}

test "a set skips repeats, and is labeled by its starting seed" with scenarios {
  set_time_limit(120s)
  with_tool(() => {
    size = "--width 5 --height 5"
    recipe = "{size} --grade easy --seed 1 --count 10 --paper letter --per-page 4"
    seeds = [1, 2, 3, 4, 5, 6, 8, 9, 11, 17]
    alone = seeds.map(seed => make_alone("{size} --grade easy --seed {seed}"))
    expect run_command("{recipe} --sheet s.html --key k.html")
      == CommandResult { stdout: printout_of(alone), stderr: "{recipe}\n" }

    (sheets, keys) = (document_in("s.html"), document_in("k.html"))
    expect sheets.page_sizes() == [4, 4, 2] and keys.page_sizes() == [6, 4]
    for document in [sheets, keys] {
      expect document.figures().map(figure => figure.label)
        == List.filled_by(10, at => "1-{at + 1}")
    }
  })
}

test "a set from the largest seed goes on to 0" with scenarios {
  with_tool(() => {
    largest = u64.max_value()
    shape = "--width 7 --height 7 --grade medium"
    expect run_command("--seed {largest} --count 2") == CommandResult {
      stdout: printout_of([largest, 0].map(seed => make_alone("{shape} --seed {seed}"))),
      stderr: "{shape} --seed {largest} --count 2 --paper a4 --per-page 1\n",
    }
  })
}

test "the recipe in either document makes both again, even from a random seed" with scenarios {
  set_time_limit(120s)
  options = each(
    "--count 1",
    "--count 3 --paper letter --per-page 4",
    "--seeds 9",
    "--seeds 9,002,5 --paper letter --per-page 4",
  )
  with_tool(() => {
    first = run_command("--width 6 --height 5 --grade easy {options} --sheet s --key k")
    recipe = document_in(each("s", "k")).options
    expect first.exit_code == 0 and first.stderr == "{recipe}\n"
    expect run_command("{recipe} --sheet s2") == first and run_command("{recipe} --key k2") == first
    expect read_file("s2") == read_file("s") and read_file("k2") == read_file("k")
  })
}

test "a set that can't be filled only says so, and changes no file" with scenarios {
  set_time_limit(120s)
  with_tool(() => {
    write_old_pictures()
    options = "--width 4 --height 4 --grade easy --seed 1 --count 2 --sheet s.svg --key k.svg"
    expect run_changing_no_file(options) == CommandResult {
      exit_code: 1,
      stderr: "swirls: found only 1 of 2 different puzzles; try a roomier board or another seed\n",
    }
  })
}

test "a set that can't save both documents changes no file" with scenarios {
  (files, exit_code, word) = each(
    ("--sheet s.svg --key missing/k.html", 3, "missing"),
    ("--sheet missing/s.html --key new.html", 3, "missing"),
    ("--sheet k.svg --key ./k.svg", 2, "one file"),
  )
  with_tool(() => {
    write_old_pictures()
    result = run_changing_no_file("{each("--seed 1 --count 2", "--seeds 12,3")} {files}")
    expect result.exit_code == exit_code and result.stdout == "" and result.stderr.contains(word)
    expect result.stderr.starts_with("--width 7")
  })
}

test "a set's wrong option is refused by name" with scenarios {
  with_tool(() => {
    for (options, name) in [
      ("--paper a4", "--paper"),
      ("--per-page 1", "--per-page"),
      ("--grade mixed --seed 1", "--grade"),
      ("--width 13 --seed 1 --count 4 --per-page 4", "--per-page"),
      ("--height 13 --count 1 --per-page 4", "--per-page"),
      ("--count 0", "--count"),
      ("--count 101", "--count"),
      ("--count many", "--count"),
      ("--count 2 --paper a5", "--paper"),
      ("--count 2 --per-page 2", "--per-page"),
      ("--count 2 --per-page 6", "--per-page"),
      ("--count 2 --width 41 --height 40", "1600 cells"),
      ("--seeds 12,3 --width 41 --height 40", "1600 cells"),
      ("--seeds 12,3 --width 13 --per-page 4", "--per-page"),
    ] {
      result = run_changing_no_file("{options} --sheet s.html")
      expect result.exit_code == 2 and result.stdout == "" and result.stderr.contains(name)
    }
  })
}

test "the help covers sets" with scenarios {
  with_tool(() => {
    help = run_command("--help").stdout
    for word in ["--count", "--seeds", "--paper", "--per-page", "mixed", "HTML"] {
      expect help.contains(word)
    }
  })
}

test "a listed set prints and draws each seed's own puzzle, in order" with scenarios {
  set_time_limit(120s)
  with_tool(() => {
    shape = "--width 7 --height 7 --grade medium"
    result = run_command("--seeds 12,3,40 --sheet s.html --key k.html")
    expect result.exit_code == 0
    expect result.stderr == "{shape} --seeds 12,3,40 --paper a4 --per-page 1\n"
    expect document_in("s.html").page_sizes() == [1, 1, 1]
    expect document_in("k.html").page_sizes() == [3]

    alone = [12, 3, 40].map(seed => make_alone("{shape} --seed {seed}"))
    expect result.stdout == printout_of(alone)
    expect_pictures_of(alone, 12)
  })
}

test "a mixed list grades each seed by its place" with scenarios {
  set_time_limit(120s)
  with_tool(() => {
    size = "--width 8 --height 6"
    recipe = "{size} --grade mixed --seeds 30,2,17,9,5 --paper letter --per-page 4"
    result = run_command("{recipe} --sheet s.html --key k.html")
    expect result.exit_code == 0 and result.stderr == "{recipe}\n"
    expect document_in("s.html").page_sizes() == [4, 1]
    expect document_in("k.html").page_sizes() == [5]

    places = [("easy", 30), ("easy", 2), ("medium", 17), ("medium", 9), ("hard", 5)]
    alone = places.map(((grade, seed)) => make_alone("{size} --grade {grade} --seed {seed}"))
    expect result.stdout == printout_of(alone)
    expect_pictures_of(alone, 30)
  })
}

test "listed seeds are reported in plain decimal" with scenarios {
  with_tool(() => {
    largest = u64.max_value()
    shape = "--width 7 --height 7 --grade easy"
    expect run_command("--grade easy --seeds {largest},0,007") == CommandResult {
      stdout: printout_of([largest, 0, 7].map(seed => make_alone("{shape} --seed {seed}"))),
      stderr: "{shape} --seeds {largest},0,7 --paper a4 --per-page 1\n",
    }
  })
}

test "a listed set that can't be made only names the seed, and changes no file" with scenarios {
  set_time_limit(120s)
  (options, message) = each(
    ("--width 1 --height 1 --seeds 8,3", "seed 8 finds no easy puzzle of 1 by 1"),
    ("--width 2 --height 1 --seeds 3", "seed 3 finds no easy puzzle of 2 by 1"),
    ("--width 5 --height 4 --seeds 4,1,3", "seed 3 repeats the puzzle of seed 1"),
    ("--seeds 7,007", "seed 7 repeats the puzzle of seed 7"),
  )
  with_tool(() => {
    write_old_pictures()
    expect run_changing_no_file("{options} --grade easy --sheet s.svg --key k.svg")
      == CommandResult { exit_code: 1, stderr: "swirls: {message}\n" }
  })
}

test "a listed set may not hold the same puzzle twice" with scenarios {
  with_tool(() => {
    write_file("s.html", "old sheets\n")
    write_file("k.html", "old keys\n")
    expect run_changing_no_file("--seeds 66,68 --sheet s.html --key k.html")
      == CommandResult { exit_code: 1, stderr: "swirls: seed 68 repeats the puzzle of seed 66\n" }
  })
}

test "a wrong use of --seeds is refused by name" with scenarios {
  too_many = List.filled_by(101, at => "{at + 1}").join(",")
  with_tool(() => {
    for rest in ["12,3 --count 2", "12,3 --seed 1", "", "12,,3", "-1", too_many[..]] {
      result = run_changing_no_file("--sheet s.html --seeds={rest}")
      expect result.exit_code == 2 and result.stdout == "" and result.stderr.contains("--seeds")
    }
  })
}

test "an option that needs a set offers both ways to make one" with scenarios {
  (options, name) = each(
    ("--paper a4", "--paper"),
    ("--per-page 1", "--per-page"),
    ("--grade mixed", "--grade mixed"),
  )
  with_tool(() => {
    expect run_command(options).stderr == "swirls: {name} needs --count or --seeds (see --help)\n"
  })
}

test "an option that's given twice is refused by name, and changes no file" with scenarios {
  (options, name) = each(
    ("--seeds 12,3 --seeds 40 --sheet s.html --key k.html", "--seeds"),
    ("--seed 1 --sheet s.svg --sheet k.svg", "--sheet"),
    ("--grade easy --seed 1 --grade easy --key k.svg", "--grade"),
  )
  with_tool(() => {
    write_old_pictures()
    expect run_changing_no_file(options)
      == CommandResult { exit_code: 2, stderr: "swirls: {name} was given twice (see --help)\n" }
  })
}

test "no option in the help may be given twice, even with the same value" with scenarios {
  values = Map.of_pairs([
    ("--width", "6"),
    ("--height", "5"),
    ("--grade", "easy"),
    ("--seed", "3"),
    ("--sheet", "s.svg"),
    ("--key", "k.svg"),
    ("--count", "1"),
    ("--seeds", "3"),
    ("--paper", "a4"),
    ("--per-page", "4"),
  ])
  with_tool(() => {
    help = run_command("--help").stdout
    names = help.lines().filter_map(line => line.words().first()).filter(w => w.starts_with("--"))
    expect names.size == values.size
    for name in names {
      value = values.get(name) else panic("a new option needs a value here")
      expect run_command("{name} {value} {name}={value}")
        == CommandResult { exit_code: 2, stderr: "swirls: {name} was given twice (see --help)\n" }
    }
  })
}
