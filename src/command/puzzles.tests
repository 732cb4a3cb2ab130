// What a run prints and draws for a single puzzle.
import server/scenarios { CommandResult, read_file, run_command }
import ../main { run_changing_no_file, saved, small, with_tool, write_old_pictures }
import ../model
import ../printout
import ../reading
import ../samples { made_on }
import ../sheet
import ../solver { Grade }
import ../storms

test "it prints the dots, and reports the options that make them again" with scenarios {
  with_tool(() => {
    expect run_command("--seed 3 --width 6 --height 5 --grade easy") == CommandResult {
      stdout: printout.draw(made_on(6, 5, :easy, 3).puzzle),
      stderr: "--width 6 --height 5 --grade easy --seed 3\n",
    }
  })
}

// test/stable_seeds.sh records many more seeds, and says why none of them may change.
test "the largest seed makes the puzzle that it always has" with scenarios {
  with_tool(() => {
    expect run_command("--width 6 --height 5 --seed 18446744073709551615").stdout == """
      ┌───┬───┬───┬───┬───┬───┐
      │   │   │   │   │   │   │
      ├───┼───┼─●─┼───┼───┼───┤
      │   │   │   │   │   │   │
      ├───┼───┼───┼───┼───┼───┤
      │   │   │   │   │   ●   │
      ├───┼───●───┼───┼───┼───┤
      │   │   │   │   │   │ ● │
      ├───┼───┼───┼───┼───┼───┤
      │   │ ● │   │   │   │   │
      └───┴───┴───┴───┴───┴───┘

      """
  })
}

test "a board with no room for swirls is reported, and no file changes" with scenarios {
  set_time_limit(120s)
  (options, grade) =
    each(("", "medium"), ("--grade easy --seed 1 --sheet s.svg --key k.svg", "easy"))
  with_tool(() => {
    write_old_pictures()
    expect run_changing_no_file("--width 1 --height 1 {options}") == CommandResult {
      exit_code: 1,
      stderr: "swirls: found no {grade} puzzle of 1 by 1; try a roomier board\n",
    }
  })
}

test "it saves the sheet and the key of the puzzle that it prints" with scenarios {
  with_tool(() => {
    made = made_on(6, 5, :easy, 3)
    puzzle = made.puzzle
    result =
      run_command("--seed 3 --width 6 --height 5 --grade easy --sheet sheet.svg --key key.svg")
    expect result.exit_code == 0 and result.stdout == printout.draw(puzzle)
    expect read_file("sheet.svg") == sheet.draw(puzzle, :easy, small)
    expect read_file("key.svg") == storms.draw(made.key, :easy, small)
  })
}

test "a hard puzzle's sheet and key replace the old ones" with scenarios {
  set_time_limit(120s)
  with_tool(() => {
    write_old_pictures()
    made = made_on(10, 10, :hard, 7)
    recipe = "--width 10 --height 10 --grade hard --seed 7"
    expect run_command("{recipe} --sheet s.svg --key k.svg")
      == CommandResult { stdout: printout.draw(made.puzzle), stderr: "{recipe}\n" }

    expect saved("s.svg") == sheet.draw(made.puzzle, :hard, recipe)
    expect saved("k.svg") == storms.draw(made.key, :hard, recipe)
  })
}

test "all three outputs show the same dots, and the key shows their only answer" with scenarios {
  set_time_limit(120s)
  (width, height) = each((8, 5), (5, 7))
  (grade, stars) = each((Grade.easy, "★☆☆"), (Grade.medium, "★★☆"), (Grade.hard, "★★★"))
  with_tool(() => {
    options = "--width {width} --height {height} --grade {grade.name} --seed 2"
    printed = run_command("{options} --sheet sheet.svg --key key.svg").stdout
    sheet_svg = saved("sheet.svg")
    key_svg = saved("key.svg")

    // The printout's dots are in reading order, so the order of the sheet's gives nothing away.
    puzzle = reading.printed_puzzle(printed)
    expect puzzle == made_on(width, height, grade, 2).puzzle
    for svg in [sheet_svg, key_svg] {
      expect reading.drawn_puzzle(svg) == puzzle
      expect reading.stars(svg) == stars
    }

    expect model.all_answers(puzzle) == [reading.drawn_key(key_svg).map(patch => patch.dot)]
  })
}
