// Asks the attendant's questions at a terminal, with Tab completion and a menu. Without a terminal
// that can do those, it asks them as the plain console does.
import io
import screen_io
import system
import tasks
import terminal
import extra/prompt
import extra/term_ui
import ./attendant { Attendant, Notice, Stage, Stop }
import ./classes { ClassTable }
import ./commands
import ./keyboard { PendingKeys }
import ./plain_console
import ./rules { Decision, Purpose, Vehicle }

// Keys that come this soon after a vehicle is shown were pressed before anyone could read it.
const reaction_time = 50ms

// An Enter that comes this soon after a question is due, or after another such Enter, is a stray.
const stray_time = 100ms

const backspace: u8 = 0x7f
const ctrl_c: u8 = 3
const ctrl_d: u8 = 4

// `has_keyboard` is found out once, since a terminal that has hung up looks like a pipe.
pub type TerminalConsole { lane: ClassTable, has_keyboard: Bool }

pub fn TerminalConsole.new(take lane: ClassTable) -> TerminalConsole {
  TerminalConsole { lane, has_keyboard: Terminal.is_terminal(:input) }
}

pub TerminalConsole is Attendant {
  fn drop_typed_lines(self) -> Attendant.drop_typed_lines {
    if not @has_keyboard { return :dropped }  // Piped answers are all given in advance.
    drop_lines(reaction_time) catch why { return :stopped(why) }
    :dropped
  }

  fn ask_class(self, vehicle: Vehicle, stage: Stage) -> Attendant.ask_class {
    claim if result is :typed(line) {
      prompt.Input.read returned :text(line)
        or plain_console.ask_class(vehicle, stage) returned :typed(line)
    }

    var input = prompt.Input.new("{attendant.class_question(vehicle, stage)} ", [])
    answer = on_terminal(:keep_lines, screen => with screen_io.ScreenIo = screen {
      input.read(complete: typed => completions(@lane, typed))
    }) catch why {
      return :stopped(why)
    }

    match answer else return plain_console.ask_class(vehicle, stage) {
      :text(typed) => :typed(typed)
      :interrupted | :eof => :stopped(:closed)
    }
  }

  fn ask_reason(self, purpose: Purpose) -> Attendant.ask_reason {
    claim if result is :chosen(reason) {
      (any prompt.Menu.select returned some(index) { purpose.menu().get(index) == reason })
        or plain_console.ask_reason(purpose) returned :chosen(reason)
    }

    reasons = purpose.menu()
    var menu = prompt.Menu.new("Reason (Esc to go back)", reasons.map(reason => copy reason.label))
    answer = on_terminal(:drop_lines, screen => with screen_io.ScreenIo = screen {
      if menu.select() is some(index) { Attendant.ask_reason.chosen(reasons[index]) } else { :back }
    }) catch why {
      return :stopped(why)
    }

    answer else plain_console.ask_reason(purpose)
  }

  fn confirm(self, decision: Decision, stage: Stage) -> Attendant.confirm {
    claim if result is :yes {
      prompt.confirm returned true or plain_console.confirm(decision, stage) returned :yes
    }

    claim before prompt.confirm(_, default) { default is none }

    answer = on_terminal(:keep_lines, screen => with screen_io.ScreenIo = screen {
      prompt.confirm(attendant.confirmation_question(decision, stage), default: none)
    }) catch why {
      return :stopped(why)
    }

    if answer else return plain_console.confirm(decision, stage) { :yes } else { :no }
  }

  // A half-typed command is kept if a vehicle arrives. Otherwise the Enter that ends the command
  // would confirm that vehicle.
  fn listen(self) -> Attendant.listen {
    if not @has_keyboard {
      _ = tasks.sleep(forever)  // Piped lines are the answers for vehicles that are still to come.
      return :canceled
    }

    PendingKeys.begin_line()
    :typed(read_in_empty_lane() catch why {
      PendingKeys.put_back()
      return if tasks.is_canceled() { :canceled } else { :stopped(why) }
    })
  }

  fn show(self, notice: Notice) { Console.print("{notice}") }
}

// Reads until the keyboard has been quiet for this long, and keeps only a half-typed line.
fn drop_lines(quiet_time: Duration) {
  PendingKeys.begin_line()
  loop {
    keys = tasks.limit_waits(quiet_time, () => io.read_stdin_chunk()) catch e {
      if e.reason is :busy { break }
      fail Stop.input_failed("{e}")
    }

    if keys is none { fail Stop.closed }
  }

  PendingKeys.drop_lines()
  PendingKeys.put_back()
}

// This leaves the editing to the terminal, except of keys that were typed ahead at a question.
// Those come all at once, and just as they were pressed.
fn read_in_empty_lane() -> Text {
  keys = (io.read_stdin_chunk() catch e { fail Stop.input_failed("{e}") }) else fail Stop.closed
  if keys.has(ctrl_c) or keys.first() == ctrl_d { fail Stop.closed }
  PendingKeys.put_back()

  var line = ""
  for key in plain_console.read_line().chars {
    match key {
      '\u{7f}' | '\u{8}' => _ = line.pop()  // Backspace
      '\u{15}' => line.clear()              // Ctrl-U
      else => line.push_char(key)
    }
  }

  line
}

// What becomes of whole lines that follow a stray Enter. At a menu, that Enter may have been meant
// to choose, so they'd be answers to later questions.
type AfterStray = keep_lines | drop_lines

// A second Enter after a command mustn't charge the vehicle. The prompt library can ignore one, but
// it drops all that's typed behind it, and the Enter that ends that would then charge the vehicle.
fn skip_stray_enters(after_stray: AfterStray) {
  loop {
    PendingKeys.begin_line()
    match tasks.limit_waits(stray_time, () => Stdin.read(1)) {
      :ok([key]) if keyboard.is_enter(key) => if after_stray is :drop_lines {
        drop_lines(stray_time) catch _ { fail Stop.closed }  // It ends as the question would have.
        break
      }
      // If the input has ended or failed, the question finds that out too.
      :ok(_) | :timed_out | :canceled | :closed | :failed(_) | :malformed => break
    }
  }

  PendingKeys.put_back()

  // The library only looks for a stray as its first key, so it gets one that changes nothing.
  PendingKeys.put_first(backspace)
}

// Returns none if the question can't be asked at a terminal.
fn on_terminal<R: Owned>(
  after_stray: AfterStray,
  ask: fn(terminal.PromptIo) -> R fails screen_io.Interrupted,
) -> R? {
  // `terminal.prompt` would turn to the keyboard once piped answers had run out.
  if not Terminal.is_terminal(:input) { return none }
  terminal.prompt(screen => {
    with screen_io.ScreenIo = screen { screen_io.ScreenIo.hold() }  // Keys now come one by one.
    skip_stray_enters(after_stray)
    ask(screen) catch _ { fail Stop.closed }
  }) catch e {
    match e {
      terminal.NoTerminal(_) => return none
      screen_io.Interrupted(_) => fail Stop.closed
      Stop(why) => fail why
      system.FsError(problem) => fail Stop.input_failed("{problem}")
    }
  }
}

fn completions(lane: ClassTable, typed: Str) -> term_ui.Completions {
  prefix = typed.trim_start()
  candidates: List<Text> = if commands.is_command(prefix) {
    commands.starting_with(prefix).map(command => copy command.word)
  } else {
    lane.starting_with(prefix).map(class => "{class.code}")
  }

  term_ui.Completions { start: 0, candidates }
}
