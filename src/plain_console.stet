// Asks the attendant's questions in whole lines, which works through a pipe.
import io
import system
import ./attendant { Attendant, Stage, Stop }
import ./rules { Decision, Purpose, Vehicle }

pub fn ask_class(vehicle: Vehicle, stage: Stage) -> Attendant.ask_class {
  claim if result is :typed(answer) { last read_line returned line and line == answer }

  :typed(ask(attendant.class_question(vehicle, stage)) catch why { return :stopped(why) })
}

pub fn ask_reason(purpose: Purpose) -> Attendant.ask_reason {
  claim if result is :chosen(reason) {
    last read_line returned line
      and line.to_int() is some(number)
      and purpose.menu().get(number - 1) == reason
  }

  reasons = purpose.menu()
  for index, reason in reasons { Console.print("  {index + 1}. {reason.label}") }
  loop {
    answer = ask("Reason [1-{reasons.size}, or Enter to go back]:") catch why {
      return :stopped(why)
    }

    if answer.is_empty() { return :back }
    if answer.to_int() is some(number) and 1 <= number <= reasons.size {
      return :chosen(reasons[number - 1])
    }
  }
}

// There's no default, so that an Enter that was pressed twice decides nothing.
pub fn confirm(decision: Decision, stage: Stage) -> Attendant.confirm {
  claim (result is :yes) == (last read_line returned line and line.lower_ascii() is "y" | "yes")

  loop {
    answer = ask("{attendant.confirmation_question(decision, stage)} [y/n]") catch why {
      return :stopped(why)
    }

    match answer.lower_ascii() {
      "y" | "yes" => return :yes
      "n" | "no" => return :no
      else => {}
    }
  }
}

fn ask(question: Str) -> Text {
  Console.print(question)
  read_line()
}

pub fn read_line() -> Text {
  // An answer is a line of the input, and a failure never gives one.
  claim if succeeds {
    last io.read_stdin_line returned some(bytes) and result == bytes.trim().utf8_lossy()
  }

  // A blank answer is an Enter, so it takes a line break. The end of the input won't do.
  claim if succeeds and result.is_blank() { last Stdin.read returned :ok(bytes) and bytes == "\n" }

  line = io.read_stdin_line(system.no_limit) catch e { fail Stop.input_failed("{e}") }
  (line else fail Stop.closed).trim().utf8_lossy()
}
