// Asks the attendant's questions at a terminal, with Tab completion and a menu. Without a terminal
// that can do those, it asks them as the plain console does. What becomes of keys that are typed
// ahead is up to keyboard.stet.
import screen_io
import system
import tasks
import terminal
import extra/prompt
import extra/term_ui
import ./attendant { Attendant, Notice, Stage, Stop }
import ./classes { ClassTable }
import ./commands
import ./keyboard { AfterStray }
import ./plain_console
import ./rules { Decision, Purpose, Vehicle }

// `has_keyboard` is found out once, since a terminal that has hung up looks like a pipe.
pub type TerminalConsole { lane: ClassTable, has_keyboard: Bool }

pub fn TerminalConsole.new(take lane: ClassTable) -> TerminalConsole {
  TerminalConsole { lane, has_keyboard: Terminal.is_terminal(:input) }
}

pub TerminalConsole is Attendant {
  fn drop_typed_lines(self) -> Attendant.drop_typed_lines {
    if not @has_keyboard { return :dropped }  // Piped answers are all given in advance.
    keyboard.drop_whole_lines() catch why { return :stopped(why) }
    :dropped
  }

  fn ask_class(self, vehicle: Vehicle, stage: Stage) -> Attendant.ask_class {
    claim if result is :typed(line) {
      prompt.Input.read returned :text(line)
        or plain_console.ask_class(vehicle, stage) returned :typed(line)
    }

    var input = prompt.Input.new("{attendant.class_question(vehicle, stage)} ", [])
    answer = on_terminal(:keep_all, screen => with screen_io.ScreenIo = screen {
      input.read(complete: typed => completions(@lane, typed))
    }) catch why {
      return :stopped(why)
    }

    match answer else return plain_console.ask_class(vehicle, stage) {
      :text(typed) => :typed(typed)
      :interrupted | :eof => :stopped(:closed)
    }
  }

  fn ask_reason(self, purpose: Purpose) -> Attendant.ask_reason {
    claim if result is :chosen(reason) {
      (any prompt.Menu.select returned some(index) { purpose.menu().get(index) == reason })
        or plain_console.ask_reason(purpose) returned :chosen(reason)
    }

    reasons = purpose.menu()
    var menu = prompt.Menu.new("Reason (Esc to go back)", reasons.map(reason => copy reason.label))
    answer = on_terminal(:keep_half_typed_line, screen => with screen_io.ScreenIo = screen {
      if menu.select() is some(index) { Attendant.ask_reason.chosen(reasons[index]) } else { :back }
    }) catch why {
      return :stopped(why)
    }

    answer else plain_console.ask_reason(purpose)
  }

  fn confirm(self, decision: Decision, stage: Stage) -> Attendant.confirm {
    claim if result is :yes {
      prompt.confirm returned true or plain_console.confirm(decision, stage) returned :yes
    }

    claim before prompt.confirm(_, default) { default is none }

    answer = on_terminal(:keep_all, screen => with screen_io.ScreenIo = screen {
      prompt.confirm(attendant.confirmation_question(decision, stage), default: none)
    }) catch why {
      return :stopped(why)
    }

    if answer else return plain_console.confirm(decision, stage) { :yes } else { :no }
  }

  fn listen(self) -> Attendant.listen {
    if not @has_keyboard {
      _ = tasks.sleep(forever)  // Piped lines are the answers for vehicles that are still to come.
      return :canceled
    }

    :typed(keyboard.read_in_empty_lane() catch why {
      return if tasks.is_canceled() { :canceled } else { :stopped(why) }
    })
  }

  fn show(self, notice: Notice) { Console.print("{notice}") }
}

// Returns none if the question can't be asked at a terminal.
fn on_terminal<R: Owned>(
  after_stray: AfterStray,
  ask: fn(terminal.PromptIo) -> R fails screen_io.Interrupted,
) -> R? {
  // `terminal.prompt` would turn to the keyboard once piped answers had run out.
  if not Terminal.is_terminal(:input) { return none }
  terminal.prompt(screen => {
    with screen_io.ScreenIo = screen { screen_io.ScreenIo.hold() }  // Keys now come one by one.
    keyboard.skip_stray_enters(after_stray)
    keyboard.feed_dummy_backspace()
    ask(screen) catch _ { fail Stop.closed }
  }) catch e {
    match e {
      terminal.NoTerminal(_) => return none
      screen_io.Interrupted(_) => fail Stop.closed
      Stop(why) => fail why
      system.FsError(problem) => fail Stop.input_failed("{problem}")
    }
  }
}

fn completions(lane: ClassTable, typed: Str) -> term_ui.Completions {
  prefix = typed.trim_start()
  candidates: List<Text> = if commands.is_command(prefix) {
    commands.starting_with(prefix).map(command => copy command.word)
  } else {
    lane.starting_with(prefix).map(class => "{class.code}")
  }

  term_ui.Completions { start: 0, candidates }
}
