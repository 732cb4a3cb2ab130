// The defaults, the help, and the options that are refused.
import server/scenarios { CommandResult, run_command }
import ../main { run_changing_no_file, with_tool, write_old_pictures }

test "options that are left out keep their meaning" with scenarios {
  with_tool(() => {
    expect run_command("--seed 1") == run_command("--width 7 --height 7 --grade medium --seed 1")
    expect run_command("--grade easy").stderr != run_command("--grade easy").stderr
  })
}

test "--key alone picks a random seed" with scenarios {
  with_tool(() => {
    (first, second) = (run_command("--key k.svg"), run_command("--key k.svg"))
    expect first.exit_code == 0 and second.exit_code == 0 and first.stderr != second.stderr
  })
}

test "the help gives the limit on cells" with scenarios {
  with_tool(() => {
    expect run_command("--help").stdout.contains("at most 1600 cells")
  })
}

test "the help covers sets" with scenarios {
  with_tool(() => {
    help = run_command("--help").stdout
    for word in ["--count", "--seeds", "--paper", "--per-page", "mixed", "HTML"] {
      expect help.contains(word)
    }
  })
}

test "a wrong option is refused" with scenarios {
  with_tool(() => {
    for options in ["--width 0", "--height 101", "--grade fiendish", "--seed -1", "extra"] {
      result = run_command(options)
      expect result.exit_code == 2 and result.stdout == ""
    }
  })
}

test "a board of over 1600 cells is refused, and nothing is saved" with scenarios {
  options = each(
    "--width 41 --height 40",
    "--width 100 --height 100 --seed 1 --sheet s.svg --key k.svg",
    "--width 18 --height 89 --grade easy --seed 1",  // This is the smallest, at 1602.
  )
  with_tool(() => {
    write_old_pictures()
    expect run_changing_no_file(options)
      == CommandResult { exit_code: 2, stderr: "swirls: a board may have at most 1600 cells\n" }
  })
}

test "a set's wrong option is refused by name" with scenarios {
  with_tool(() => {
    for (options, name) in [
      ("--paper a4", "--paper"),
      ("--per-page 1", "--per-page"),
      ("--grade mixed --seed 1", "--grade"),
      ("--width 13 --seed 1 --count 4 --per-page 4", "--per-page"),
      ("--height 13 --count 1 --per-page 4", "--per-page"),
      ("--count 0", "--count"),
      ("--count 101", "--count"),
      ("--count many", "--count"),
      ("--count 2 --paper a5", "--paper"),
      ("--count 2 --per-page 2", "--per-page"),
      ("--count 2 --per-page 6", "--per-page"),
      ("--count 2 --width 41 --height 40", "1600 cells"),
      ("--seeds 12,3 --width 41 --height 40", "1600 cells"),
      ("--seeds 12,3 --width 13 --per-page 4", "--per-page"),
    ] {
      result = run_changing_no_file("{options} --sheet s.html")
      expect result.exit_code == 2 and result.stdout == "" and result.stderr.contains(name)
    }
  })
}

test "a wrong use of --seeds is refused by name" with scenarios {
  too_many = List.filled_by(101, at => "{at + 1}").join(",")
  with_tool(() => {
    for rest in ["12,3 --count 2", "12,3 --seed 1", "", "12,,3", "-1", too_many[..]] {
      result = run_changing_no_file("--sheet s.html --seeds={rest}")
      expect result.exit_code == 2 and result.stdout == "" and result.stderr.contains("--seeds")
    }
  })
}

test "an option that needs a set offers both ways to make one" with scenarios {
  (options, name) = each(
    ("--paper a4", "--paper"),
    ("--per-page 1", "--per-page"),
    ("--grade mixed", "--grade mixed"),
  )
  with_tool(() => {
    expect run_command(options).stderr == "swirls: {name} needs --count or --seeds (see --help)\n"
  })
}

test "an option that's given twice is refused by name, and changes no file" with scenarios {
  (options, name) = each(
    ("--seeds 12,3 --seeds 40 --sheet s.html --key k.html", "--seeds"),
    ("--seed 1 --sheet s.svg --sheet k.svg", "--sheet"),
    ("--grade easy --seed 1 --grade easy --key k.svg", "--grade"),
  )
  with_tool(() => {
    write_old_pictures()
    expect run_changing_no_file(options)
      == CommandResult { exit_code: 2, stderr: "swirls: {name} was given twice (see --help)\n" }
  })
}

test "no option in the help may be given twice, even with the same value" with scenarios {
  values = Map.of_pairs([
    ("--width", "6"),
    ("--height", "5"),
    ("--grade", "easy"),
    ("--seed", "3"),
    ("--sheet", "s.svg"),
    ("--key", "k.svg"),
    ("--count", "1"),
    ("--seeds", "3"),
    ("--paper", "a4"),
    ("--per-page", "4"),
  ])
  with_tool(() => {
    help = run_command("--help").stdout
    names = help.lines().filter_map(line => line.words().first()).filter(w => w.starts_with("--"))
    expect names.size == values.size
    for name in names {
      value = values.get(name) else panic("a new option needs a value here")
      expect run_command("{name} {value} {name}={value}")
        == CommandResult { exit_code: 2, stderr: "swirls: {name} was given twice (see --help)\n" }
    }
  })
}
