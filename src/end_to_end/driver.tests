// Drives the real main on a simulated machine, for main.tests and the tests in this folder. Time is
// simulated, so waiting takes none.
import extra/tui
import server/scenarios {
  CommandResult, HostProcess, becomes_true, main_host, run_command, start_command,
}

pub fn screen(app: HostProcess) -> Text {
  var pane = tui.Pane.new(80, 24, 0)
  _ = pane.push(app.terminal_output().bytes)
  pane.frame(0).text()
}

// Types the keys, and waits for the screen to show the text.
pub fn press(app: HostProcess, keys: Str, expected: Str) {
  app.type_text(keys)
  expect becomes_true(5s, () => screen(app).contains(expected))
}

pub fn start(arguments: Str, expected: Str) -> HostProcess {
  app = start_command(arguments, has_terminal: true)
  expect becomes_true(5s, () => screen(app).contains(expected))
  app
}

pub fn quit(app: HostProcess) {
  app.type_text("q")
  expect app.wait_for_exit(5s) == 0
}

// Runs on the screen, types the keys and quits once it shows the text.
pub fn judge_by(keys: Str, expected: Str) {
  app = start("list", "q quit")
  press(app, keys, expected)
  quit(app)
}

pub fn final_report(app: HostProcess) -> List<Text> {
  quit(app)
  screen(app).trim().lines().map(line => Text(line))
}

pub fn report_of_a_run() -> List<Text> { final_report(start("list", "q quit")) }

pub const one_excused: List<Text> = ["0 to judge, 0 to fix, 1 excused, 0 waiting, 0 gone"]

// Returns the folders and the files of the whole disk.
pub fn disk_contents() -> (Map<Text, Bool>, Map<Text, List<u8>>) {
  var contents = (Map<Text, Bool>(), Map<Text, List<u8>>())
  main_host().edit_disk(disk => { contents = (disk.folders, disk.files) })
  contents
}

// Runs `--print`, which has to leave the disk as it was.
pub fn print(arguments: Str) -> CommandResult {
  before = disk_contents()
  outcome = run_command("list --print {arguments}")
  expect disk_contents() == before
  outcome
}

pub fn found(lines: [Str]) -> CommandResult {
  CommandResult { exit_code: 3, stdout: lines.join("\n") + "\n" }
}

pub const nothing_found = CommandResult { exit_code: 0 }
