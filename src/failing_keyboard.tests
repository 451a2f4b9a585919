// These tests have a keyboard that fails or hangs up in the middle of a shift.
import system { FakeStdin }
import ./attendant { Attendant }
import ./fixtures
import ./main as program { audited_on_fake_disk, save_lane }
import ./terminal_console { TerminalConsole }

with program

// Fails where the input would have ended.
type FailingKeyboard {}

FailingKeyboard is Stdin {
  fn read(self, max_bytes: Int) -> Stdin.read {
    answer = Stdin.read(max_bytes)
    if answer is :closed { :failed(:other) } else { answer }
  }

  forward read_into, open_file, stat_file
}

test "a keyboard that fails at any question stops the console, and a half-typed answer isn't one" {
  save_lane("1 CAR 2\n2 BUS 2\n")
  keys = "\n" + each("", "bus", "car\n", "car\n1", "car\n1\n", "car\n1\ny")
  with Stdin = FakeStdin.new(keys) {
    with Stdin = FailingKeyboard {} { expect program.main() == 3 }
  }

  expect Log.lines
    == [`booth: can't read the attendant's answer: "standard input": the system reported an error`]
  expect Stdout.out.utf8_lossy().count("Charged") == 1
  expect audited_on_fake_disk() == ["1,2,CAR,CAR,,3.00"]
}

test "a keyboard that hung up just before the lane was empty isn't taken for a pipe"
    with Stdin = FakeStdin.new("") {
  Terminal.is_terminal.answer_next(true)
  console = TerminalConsole.new(fixtures.lane())
  Stdin.read.answer_next(:failed(:other))
  with Attendant = console { expect Attendant.listen() is :stopped(:input_failed(_)) }
}

test "a keyboard that ends or fails as a vehicle is shown stops the console" {
  save_lane("1 CAR 2\n")
  Terminal.is_terminal.answer_next(true)
  with Stdin = FakeStdin.new("\n") {
    if each(true, false) {
      expect program.main() == 0
    } else {
      with Stdin = FailingKeyboard {} { expect program.main() == 3 }
    }
  }

  expect Stdout.out.utf8_lossy().contains("Vehicle 1") and audited_on_fake_disk().is_empty()
}
