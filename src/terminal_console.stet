// Asks the attendant's questions at a terminal, with Tab completion and a menu. Without a terminal
// that can do those, it asks them as the plain console does. What becomes of keys that are typed
// ahead is up to keyboard.stet.
import screen_io
import system
import tasks
import terminal
import extra/prompt
import extra/term_ui
import ./attendant { Attendant, Notice, Stage, Stop }
import ./classes { ClassTable }
import ./commands
import ./keyboard
import ./plain_console
import ./rules { Decision, Purpose, Reason, Vehicle }

// `has_keyboard` is found out once, since a terminal that has hung up looks like a pipe.
pub type TerminalConsole { lane: ClassTable, has_keyboard: Bool }

pub fn TerminalConsole.new(take lane: ClassTable) -> TerminalConsole {
  TerminalConsole { lane, has_keyboard: Terminal.is_terminal(:input) }
}

pub TerminalConsole is Attendant {
  fn drop_typed_lines(self) -> Attendant.drop_typed_lines {
    if not @has_keyboard { return :dropped }  // Piped answers are all given in advance.
    keyboard.drop_whole_lines() catch why { return :stopped(why) }
    :dropped
  }

  fn ask_class(self, vehicle: Vehicle, stage: Stage) -> Attendant.ask_class {
    claim if result is :typed(line) {
      prompt.Input.read returned :text(line)
        or plain_console.ask_class(vehicle, stage) returned :typed(line)
    }

    reply = @ask(:class(attendant.class_question(vehicle, stage))) catch why {
      return :stopped(why)
    }

    match reply {
      :line(:text(typed)) => :typed(typed)
      :line(:interrupted | :eof) => :stopped(:closed)
      :no_terminal => plain_console.ask_class(vehicle, stage)
      :choice(_) | :is_yes(_) => panic("the class prompt gives a line")
    }
  }

  fn ask_reason(self, purpose: Purpose) -> Attendant.ask_reason {
    claim if result is :chosen(reason) {
      (any prompt.Menu.select returned some(index) { purpose.menu().get(index) == reason })
        or plain_console.ask_reason(purpose) returned :chosen(reason)
    }

    reply = @ask(:menu(purpose.menu())) catch why { return :stopped(why) }
    match reply {
      :choice(some(reason)) => :chosen(reason)
      :choice(none) => :back
      :no_terminal => plain_console.ask_reason(purpose)
      :line(_) | :is_yes(_) => panic("a menu gives a choice")
    }
  }

  fn confirm(self, decision: Decision, stage: Stage) -> Attendant.confirm {
    claim if result is :yes {
      prompt.confirm returned true or plain_console.confirm(decision, stage) returned :yes
    }

    claim before prompt.confirm(_, default) { default is none }

    question = attendant.confirmation_question(decision, stage)
    reply = @ask(:yes_or_no(question)) catch why { return :stopped(why) }
    match reply {
      :is_yes(is_yes) => if is_yes { :yes } else { :no }
      :no_terminal => plain_console.confirm(decision, stage)
      :line(_) | :choice(_) => panic("a y/n question gives a yes or a no")
    }
  }

  fn listen(self) -> Attendant.listen {
    if not @has_keyboard {
      _ = tasks.sleep(forever)  // Piped lines are the answers for vehicles that are still to come.
      return :canceled
    }

    :typed(keyboard.read_in_empty_lane() catch why {
      return if tasks.is_canceled() { :canceled } else { :stopped(why) }
    })
  }

  fn show(self, notice: Notice) { Console.print("{notice}") }
}

// Questions are data because the library's calls have to be written inside the `with` that gives
// them the screen. A closure that was passed in wouldn't get it.
type Question = class(Text) | menu(List<Reason>) | yes_or_no(Text)

type Reply = line(prompt.LineResult) | choice(Reason?) | is_yes(Bool) | no_terminal

fn TerminalConsole.ask(self, question: Question) -> Reply {
  // `terminal.prompt` would turn to the keyboard once piped answers had run out.
  if not Terminal.is_terminal(:input) { return :no_terminal }
  terminal.prompt(screen => with screen_io.ScreenIo = screen {
    screen_io.ScreenIo.hold()  // Keys now come one by one.
    keyboard.skip_stray_enters(if question is :menu(_) { :keep_half_typed_line } else { :keep_all })
    keyboard.feed_dummy_backspace()
    @ask_on_screen(question) catch _ { fail Stop.closed }
  }) catch e {
    match e {
      terminal.NoTerminal(_) => return :no_terminal
      screen_io.Interrupted(_) => fail Stop.closed
      Stop(why) => fail why
      system.FsError(problem) => fail Stop.input_failed("{problem}")
    }
  }
}

fn TerminalConsole.ask_on_screen(self, question: Question) -> Reply {
  match question {
    :class(text) => {
      var input = prompt.Input.new("{text} ", [])
      :line(input.read(complete: typed => completions(@lane, typed)))
    }
    :menu(reasons) => {
      labels = reasons.map(reason => copy reason.label)
      var menu = prompt.Menu.new("Reason (Esc to go back)", labels)
      :choice(if menu.select() is some(index) { reasons[index] } else { none })
    }
    :yes_or_no(text) => :is_yes(prompt.confirm(text, default: none))
  }
}

fn completions(lane: ClassTable, typed: Str) -> term_ui.Completions {
  prefix = typed.trim_start()
  candidates: List<Text> = if commands.is_command(prefix) {
    commands.starting_with(prefix).map(command => copy command.word)
  } else {
    lane.starting_with(prefix).map(class => "{class.code}")
  }

  term_ui.Completions { start: 0, candidates }
}
