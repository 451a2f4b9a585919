import cli
import io
import ./classes { ClassTable }

// An attendant's console, to confirm or override the class that a toll lane sensed.
data Options {
  classes: cli.File,  // the lane's class table, as CSV
}

Options is cli.Cli { classes as "--classes FILE" }

fn main() -> u8 {
  options = cli.read<Options>("booth") catch e { return cli.report(e) }
  lane = ClassTable.parse(io.read_text(options.classes.path())) catch e {
    return io.report(2, "booth: can't use the class table: {e}")
  }

  for class in lane.classes { Console.print("{class.code} {class.fare}") }
  0
}
