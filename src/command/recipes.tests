// A run reports its recipe and puts it in what it saves, and that recipe makes it all again.
import server/scenarios { read_file, run_command, write_file }
import ../main { all_files, document_in, saved, with_tool, write_old_pictures }
import ../reading
import ../samples { made_on }
import ../storms

test "a puzzle from a random seed can be made again" with scenarios {
  with_tool(() => {
    first = run_command("")
    expect first.exit_code == 0 and run_command(first.stderr.trim()) == first
  })
}

test "a run that couldn't save its key still reports its options" with scenarios {
  with_tool(() => {
    result = run_command("--grade easy --sheet sheet.svg --key {each("no/key.svg", "sheet.svg")}")
    expect result.exit_code != 0 and read_file("sheet.svg") is none

    options = result.stderr.lines().filter(line => line.starts_with("--"))
    expect options.size == 1
    again = run_command(options[0])
    expect again.exit_code == 0 and again.stderr.lines() == options
  })
}

test "both pictures replace the old ones, and carry their options just once" with scenarios {
  with_tool(() => {
    write_old_pictures()
    result = run_command("--seed 1 --sheet s.svg --key k.svg")
    expect result.exit_code == 0 and result == run_command("--seed 1")
    for name in ["s.svg", "k.svg"] {
      svg = saved(name)
      expect reading.options(svg) == "--width 7 --height 7 --grade medium --seed 1"
      expect svg.count("--seed") == 1
    }
  })
}

test "the options in either picture make both again" with scenarios {
  set_time_limit(120s)
  options = each("", "--width 8 --height 5 --grade easy", "--height 5 --seed 18446744073709551615")
  with_tool(() => {
    first = run_command("{options} --sheet s.svg --key k.svg")
    recipe = reading.options(saved(each("s.svg", "k.svg")))
    expect first.stderr == "{recipe}\n"
    expect run_command("{recipe} --sheet s2.svg --key k2.svg") == first
    expect read_file("s2.svg") == read_file("s.svg") and read_file("k2.svg") == read_file("k.svg")
  })
}

test "the recipe in either document makes both again, even from a random seed" with scenarios {
  set_time_limit(120s)
  options = each(
    "--count 1",
    "--count 3 --paper letter --per-page 4",
    "--seeds 9",
    "--seeds 9,002,5 --paper letter --per-page 4",
  )
  with_tool(() => {
    first = run_command("--width 6 --height 5 --grade easy {options} --sheet s --key k")
    recipe = document_in(each("s", "k")).options
    expect first.exit_code == 0 and first.stderr == "{recipe}\n"
    expect run_command("{recipe} --sheet s2") == first and run_command("{recipe} --key k2") == first
    expect read_file("s2") == read_file("s") and read_file("k2") == read_file("k")
  })
}

test "a lost key is made again from the reported options, in place of an old file" with scenarios {
  with_tool(() => {
    first = run_command("--width 8 --height 5 --seed 2 --sheet sheet.svg --key key.svg")
    write_file("again.svg", "an older key")
    expect run_command("{first.stderr.trim()} --key again.svg") == first
    expect read_file("again.svg") == read_file("key.svg")
  })
}

test "a key that's made again replaces the old key, and leaves the sheet" with scenarios {
  with_tool(() => {
    write_old_pictures()
    recipe = "--width 7 --height 7 --grade medium --seed 1"
    var expected = all_files()
    expected["k.svg"] = storms.draw(made_on(7, 7, :medium, 1).key, :medium, recipe).into_bytes()
    result = run_command("{recipe} --key k.svg")
    expect result.exit_code == 0 and result.stderr == "{recipe}\n" and all_files() == expected
    expect result.stdout == """
      ┌───┬───┬───┬───┬───┬───┬───┐
      │ ● │   │ ● │   │   │   │   │
      ├───┼───┼───┼───●───┼───┼───┤
      │   │   │   │   │   │   │   │
      ├───┼───┼───┼───┼───┼───┼───┤
      │   │   │   │   │   │   │   │
      ├───┼───●───┼───┼───┼───●───┤
      │   │   │   │   │ ● │   │   │
      ├───┼───┼───┼───┼───┼───┼───┤
      │   │ ● │   │   │   │   │   │
      ├───┼───┼───┼───┼───┼───┼───┤
      │   │   │   │   │   │   │   │
      ├───┼───┼───┼─●─┼───┼───┼───┤
      │   │   │   │   │ ● │   │   │
      └───┴───┴───┴───┴───┴───┴───┘

      """
  })
}
