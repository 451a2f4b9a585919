// booth --classes FILE --sensors FILE --audit FILE
import cli
import io
import system
import ./attendant { Attendant }
import ./audit { Audit, AuditFile }
import ./booth
import ./classes { ClassTable }
import ./feed { Feed }
import ./fix
import ./keyboard { Keyboard, Keys, PendingKeys }
import ./shift
import ./terminal_console { TerminalConsole }

// There's no way to a new audit line around the functions that keep the rules.
claim never uses Audit.append except [booth.serve]
claim never uses Audit.amend except [fix.reopen]
claim never uses io.Appender.add except [audit.store, audit.load]
claim never uses audit.store except [audit.AuditFile.append, audit.AuditFile.amend]

// Nothing else changes a file.
claim never uses files except [
  files.read,
  io.open_appender,
  io.Appender.into_bookmark,
  audit.store,
  audit.load,
]

// An attendant's console, to confirm or override the class that a toll lane sensed.
data Options {
  classes: cli.File,  // the lane's class table, as CSV
  sensors: cli.File,  // the file or named pipe that has a line for each vehicle
  audit: cli.File,    // the shift's audit file, which is created or continued
}

Options is cli.Cli {
  classes as "--classes FILE", sensors as "--sensors FILE", audit as "--audit FILE"
}

fn report(exit_code: u8, message: Str) -> u8 {
  io.report(exit_code, "booth: {system.unquoted_line(message)}")
}

// Whether reading this would take the attendant's answers. /dev/null has none to take, and /dev/tty
// is a file of its own that stands for the terminal.
fn is_standard_input(path: Path) -> Bool {
  if io.is_same_file(path, "/dev/null") { return false }
  io.is_same_file(path, "/dev/stdin")
    or (io.is_same_file(path, "/dev/tty") and Terminal.is_terminal(:input))
}

fn main() -> u8 {
  options = cli.read<Options>("booth") catch e { return cli.report(e) }
  lane = ClassTable.parse(io.read_text(options.classes.path())) catch e {
    return report(2, "can't use the class table: {e}")
  }

  sensors = options.sensors.path()
  var feed = {
    if is_standard_input(sensors) { return report(2, "the sensors can't be on standard input") }
    Feed.open(sensors)
  } catch e {
    return report(2, "can't read the sensors: {e}")
  }

  audit_file = AuditFile.open(options.audit.path()) catch e {
    return report(2, "can't use the audit file: {e}")
  }

  with Audit = take audit_file,
      PendingKeys = Keys.new(),
      Stdin = Keyboard {},
      Attendant = TerminalConsole.new(lane) {
    bad_readings = shift.run(lane, edit feed) catch why { return report(3, "{why}") }
    if bad_readings == 0 { return 0 }
    report(1, "{bad_readings.with_noun("reading", "readings")} couldn't be used")
  }
}
