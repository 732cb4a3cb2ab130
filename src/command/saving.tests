// Both pictures are saved, or no file changes.
import file_details
import server/scenarios { run_command, write_file }
import ../main { all_files, run_changing_no_file, small, with_tool, write_old_pictures }
import ../samples { made_on }
import ../sheet
import ../storms

// Names that a picture may be given, and the file that each leads to.
table Place         | path: Str           | file: Str           | can_save: Bool {
  existing          | "s.svg"             | "s.svg"             | true
  other_existing    | "k.svg"             | "k.svg"             | true
  link_to_existing  | "link"              | "s.svg"             | true
  absent            | "new.svg"           | "new.svg"           | true
  other_absent      | "folder/new.svg"    | "folder/new.svg"    | true
  link_to_absent    | "dangling"          | "new.svg"           | true
  absent_respelled  | "./NEW.svg"         | "NEW.svg"           | true
  in_missing_folder | "missing/a.svg"     | "missing/a.svg"     | false
  folder            | "folder"            | "folder"            | false
  read_only         | "folder/locked.svg" | "folder/locked.svg" | false
}

fn set_up_places() {
  write_old_pictures()
  write_file("folder/locked.svg", "locked")
  scenarios.main_host().run_function(() => {
    {
      file_details.make_symlink("s.svg", "link")
      file_details.make_symlink("new.svg", "dangling")
      file_details.chmod("folder/locked.svg", 0o444)
    } catch _ {
      panic("the disk couldn't be set up")
    }
  })

  scenarios.main_host().edit_disk(disk => { disk.ignores_case = true })
}

// Returns the files as they'd be after a run that saves the small puzzle's pictures.
fn files_with_pictures(sheet_file: Str, key_file: Str) -> Map<Text, List<u8>> {
  made = made_on(6, 5, :easy, 3)
  var files = all_files()
  files[sheet_file] = sheet.draw(made.puzzle, :easy, small).into_bytes()
  files[key_file] = storms.draw(made.key, :easy, small).into_bytes()
  files
}

test "wherever the pictures go, both are saved or no file changes" with scenarios {
  set_time_limit(120s)
  (for_sheet, for_key) = (each(Place.all), each(Place.all))
  with_tool(() => {
    set_up_places()
    can_save = for_sheet.can_save and for_key.can_save
    is_one_file = for_sheet.file.equals_no_case_ascii(for_key.file)
    exit_code = if is_one_file { 2 } else if can_save { 0 } else { 3 }
    expected = if exit_code == 0 {
      files_with_pictures(for_sheet.file, for_key.file)
    } else {
      all_files()
    }

    result = run_command("{small} --sheet {for_sheet.path} --key {for_key.path}")
    expect result.exit_code == exit_code and all_files() == expected
  })
}

test "a run that can't save a picture says why, prints nothing and changes no file" with scenarios {
  set_time_limit(120s)
  (options, exit_code, word) = each(
    ("--seed 3 --grade easy --sheet missing/sheet.svg", 3, "no such file or folder"),
    ("--seed 3 --grade easy --sheet missing/sheet.svg --key new.svg", 3, "missing"),
    ("--seed 3 --grade easy --sheet new.svg --key missing/key.svg", 3, "missing"),
    ("--seed 3 --sheet s.svg --key missing/k.svg", 3, "missing"),
    ("--seed 1 --sheet s.svg --key keys", 3, "it's a folder"),
    ("--seed 4 --sheet k.svg --key k.svg", 2, "sheet"),
    ("--seed 4 --sheet k.svg --key ./k.svg", 2, "sheet"),
    ("{small} --sheet new.svg --key ./new.svg", 2, "sheet"),
  )
  with_tool(() => {
    write_old_pictures()
    write_file("keys/k.svg", "old key\n")
    result = run_changing_no_file(options)
    expect result.exit_code == exit_code and result.stdout == "" and result.stderr.contains(word)
  })
}

test "a set that can't save both documents changes no file" with scenarios {
  (files, exit_code, word) = each(
    ("--sheet s.svg --key missing/k.html", 3, "missing"),
    ("--sheet missing/s.html --key new.html", 3, "missing"),
    ("--sheet k.svg --key ./k.svg", 2, "one file"),
  )
  with_tool(() => {
    write_old_pictures()
    result = run_changing_no_file("{each("--seed 1 --count 2", "--seeds 12,3")} {files}")
    expect result.exit_code == exit_code and result.stdout == "" and result.stderr.contains(word)
    expect result.stderr.starts_with("--width 7")
  })
}

test "however little room is left, both pictures are saved or no file changes" with scenarios {
  set_time_limit(120s)
  has_old_pictures = each(true, false)
  percent = each(0, 5, 20, 50, 80, 95, 99, 100)  // of the room that both pictures take
  with_tool(() => {
    if has_old_pictures { write_old_pictures() }
    (before, after) = (all_files(), files_with_pictures("s.svg", "k.svg"))
    room = after.values().sum(bytes => bytes.size) * percent / 100
    scenarios.main_host().edit_disk(disk => { disk.free_bytes = room })
    result = run_command("{small} --sheet s.svg --key k.svg")
    expect (result.exit_code, all_files()) == if percent == 100 { (0, after) } else { (3, before) }
  })
}

test "if the disk fails once, both pictures are saved or no file changes" with scenarios {
  set_time_limit(120s)
  has_old_pictures = each(true, false)
  with_tool(() => {
    if has_old_pictures { write_old_pictures() }
    (before, after) = (all_files(), files_with_pictures("s.svg", "k.svg"))

    // The fault comes one change later in each run, until a run ends without meeting it.
    for changes in 0..100 {
      scenarios.main_host().edit_disk(disk => { disk.failing_changes = [changes] })
      result = run_command("{small} --sheet s.svg --key k.svg")
      if result.exit_code == 0 { break }
      expect result.exit_code == 3 and all_files() == before
    }

    expect all_files() == after
  })
}

test "a file that may be written but not read is still replaced" with scenarios {
  with_tool(() => {
    write_old_pictures()
    scenarios.main_host().run_function(() => {
      file_details.chmod("k.svg", 0o200) catch _ { panic("the disk couldn't be set up") }
    })

    expect run_command("{small} --sheet s.svg --key k.svg").exit_code == 0
    expect all_files() == files_with_pictures("s.svg", "k.svg")
  })
}
