// Helps the tests in command/ to run the real main on a simulated machine.
import server/scenarios { CommandResult, read_file, run_command, write_file }
import ./reading

pub const small = "--width 6 --height 5 --grade easy --seed 3"

pub fn with_tool(scene: fn()) { scenarios.run(main, autostart: false, scene) }

pub fn write_old_pictures() {
  write_file("s.svg", "old sheet\n")
  write_file("k.svg", "old key\n")
}

// Returns every file on the machine, including hidden ones.
pub fn all_files() -> Map<Text, List<u8>> {
  scenarios.main_host().edit_disk(disk => copy disk.files)
}

// Runs the command, and expects it to change no file, and to add none.
pub fn run_changing_no_file(arguments: Str) -> CommandResult {
  before = all_files()
  result = run_command(arguments)
  expect all_files() == before
  result
}

pub fn saved(name: Str) -> Text { read_file(name) else panic("a file wasn't saved") }

pub fn document_in(name: Str) -> reading.Document { reading.document(saved(name)) }
