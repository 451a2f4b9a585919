// Asks the attendant's questions in whole lines, which works through a pipe.
import io
import system
import ./attendant { Attendant, Stage, Stop }
import ./encoding { byte_order_mark }
import ./rules { Decision, Purpose, Vehicle }

pub fn ask_class(vehicle: Vehicle, stage: Stage) -> Attendant.ask_class {
  claim if result is :typed(answer) { last read_line returned line and line == answer }

  :typed(ask(attendant.class_question(vehicle, stage)) catch why { return :stopped(why) })
}

pub fn ask_reason(purpose: Purpose) -> Attendant.ask_reason {
  claim if result is :chosen(reason) {
    last read_line returned line
      and line.to_int() is some(number)
      and purpose.menu().get(number - 1) == reason
  }

  claim if result is :back { last read_line returned line and line.is_blank() }

  reasons = purpose.menu()
  for index, reason in reasons { Console.print("  {index + 1}. {reason.label}") }
  loop {
    answer = ask("Reason [1-{reasons.size}, or Enter to go back]:") catch why {
      return :stopped(why)
    }

    if answer.is_empty() { return :back }
    if answer.to_int() is some(number) and 1 <= number <= reasons.size {
      return :chosen(reasons[number - 1])
    }
  }
}

// There's no default, so that an Enter that was pressed twice decides nothing.
pub fn confirm(decision: Decision, stage: Stage) -> Attendant.confirm {
  claim (result is :yes) == (last read_line returned line and line.lower_ascii() is "y" | "yes")

  loop {
    answer = ask("{attendant.confirmation_question(decision, stage)} [y/n]") catch why {
      return :stopped(why)
    }

    match answer.lower_ascii() {
      "y" | "yes" => return :yes
      "n" | "no" => return :no
      else => {}
    }
  }
}

fn ask(question: Str) -> Text {
  Console.print(question)
  read_line()
}

fn read_line() -> Text {
  // An answer is a line of the input, and a failure never gives one.
  claim if succeeds {
    last read_raw_line returned line
      and result == (line.strip_prefix(byte_order_mark) else line).trim().utf8_lossy()
  }

  // A blank answer is an Enter, so it takes a line break. The end of the input won't do.
  claim if succeeds and result.is_blank() { last Stdin.read returned :ok(bytes) and bytes == "\n" }

  answer_in(read_raw_line())
}

// The line comes with its line break, unless the input ended first.
pub fn answer_in(line: [u8]) -> Text {
  answer = (line.strip_prefix(byte_order_mark) else line).trim().utf8_lossy()
  if answer.is_blank() and line.last() != '\n' { fail Stop.closed }
  answer
}

// Returns the next line with its line break, or else all that's left. It reads no further.
fn read_raw_line() -> List<u8> {
  claim if succeeds {
    result == read_byte.calls.filter_map(call => try call.result)
  }

  claim if succeeds { result.last() == '\n' or last read_byte returned none }

  var line = List<u8>()
  while line.last() != '\n' and read_byte() is some(byte) { line.push(byte) }
  line
}

// Returns none at the end of the input.
pub fn read_byte() -> u8? {
  claim if succeeds {
    if result is some(byte) {
      last Stdin.read returned :ok([byte])
    } else {
      last Stdin.read returned :closed
    }
  }

  reason: system.FsError = match Stdin.read(1) {
    :ok([byte]) => return byte
    :closed => return none
    :failed(reason) => reason
    :timed_out => :busy
    :canceled => :canceled
    :ok(_) | :malformed => :other
  }

  fail Stop.input_failed("{io.Error { path: "standard input", reason }}")
}
