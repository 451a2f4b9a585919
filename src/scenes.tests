// What the tests share that run the real main on a simulated machine.
import extra/tui
import server/scenarios {
  CommandResult, HostProcess, read_file, run_command, start_command, wait, write_file,
}
import ./fixtures
import ./main as program

pub const arguments: Str = "--classes classes.csv --sensors feed --audit shift.csv"

pub const help: Str =
  "Press Enter to confirm, or type a class code. Commands: /total, /fix, /waive, /same, /quit"

pub const lower_class_menu: Str = """
    1. Height misread (roof load, aerial)
    2. Axles miscounted
    3. Two vehicles sensed as one
    4. Permit or exemption shown
    5. Supervisor's instruction
  Reason [1-5, or Enter to go back]:
  """

pub const waiver_menu: Str = """
    1. No vehicle there
    2. Driver didn't pay
    3. Emergency vehicle
  Reason [1-3, or Enter to go back]:
  """

pub fn reused_id(line_number: Int, id: Str, reading: Str) -> Text {
  "NOT CHARGED: sensor line {line_number}: vehicle {id} was already charged with a different reading ({reading})"
}

pub fn with_feed(feed: Str, scene: fn()) {
  scenarios.run(
    program.main,
    autostart: false,
    files: [("classes.csv", fixtures.classes_csv), ("feed", feed)],
    scene,
  )
}

// Runs a console that has to end normally.
pub fn output_for(answers: Str) -> Text {
  outcome = run_command(arguments, input: answers)
  expect outcome.exit_code == 0 and outcome.stderr == ""
  outcome.stdout
}

// Starts a console, and lets it take these answers.
pub fn console_after(answers: Str) -> HostProcess {
  console = start_command(arguments)
  console.type_text(answers)
  wait(1s)
  console
}

pub fn audited() -> List<Text> {
  fixtures.without_times(read_file("shift.csv") else panic("the audit file exists"))
}

// Starts the audit file with these lines, which are given without their times.
pub fn write_audit(lines: [Str]) {
  timed = lines.map(line => "2027-01-06T10:08:45.701414Z,{line}\n")
  write_file("shift.csv", "time,vehicle,axles,sensed,charged,reason,fare\n{timed.join("")}")
}

pub fn totals(outcome: CommandResult) -> List<Str> {
  outcome.stdout.lines().filter_map(line => line.strip_prefix("Shift total: "))
}

// Starts a console at a terminal, with these environment variables, and waits for its first
// question.
pub fn at_terminal(feed: Str, variables: Str, scene: fn(HostProcess)) {
  with_feed(feed, () => {
    console = start_command("{variables} {arguments}", has_terminal: true)
    press(console, "", "Class [")
    scene(console)
  })
}

pub fn screen(console: HostProcess) -> Text {
  var pane = tui.Pane.new(80, 24, 0)
  _ = pane.push(console.terminal_output().bytes)
  pane.frame(0).text()
}

// Types the keys, and checks that the screen then shows the text.
pub fn press(console: HostProcess, keys: Str, expected: Str) {
  console.type_text(keys)
  wait(1s)
  expect screen(console).contains(expected)
}
