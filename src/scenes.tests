// What the tests share that run the real main on a simulated machine.
import server/scenarios { CommandResult, read_file, write_file }
import ./fixtures
import ./main as program

pub const arguments: Str = "--classes classes.csv --sensors feed --audit shift.csv"

pub const help: Str =
  "Press Enter to confirm, or type a class code. Commands: /total, /fix, /waive, /quit"

pub fn with_feed(feed: Str, scene: fn()) {
  scenarios.run(
    program.main,
    autostart: false,
    files: [("classes.csv", fixtures.classes_csv), ("feed", feed)],
    scene,
  )
}

pub fn audited() -> List<Text> {
  fixtures.without_times(read_file("shift.csv") else panic("the audit file exists"))
}

// Starts the audit file with these lines, which are given without their times.
pub fn write_audit(lines: [Str]) {
  timed = lines.map(line => "2027-01-06T10:08:45.701414Z,{line}\n")
  write_file("shift.csv", "time,vehicle,axles,sensed,charged,reason,fare\n{timed.join("")}")
}

pub fn totals(outcome: CommandResult) -> List<Str> {
  outcome.stdout.lines().filter_map(line => line.strip_prefix("Shift total: "))
}
