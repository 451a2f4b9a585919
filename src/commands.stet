// What the attendant can ask for besides a class.
import ./attendant { Attendant, Stop }
import ./audit { Audit }

pub table Command | word: Str {
  total           | "/total"
  quit            | "/quit"
}

pub fn is_command(typed: Str) -> Bool { typed.trim().starts_with("/") }

pub fn starting_with(prefix: Str) -> List<Command> {
  Command.all.filter(command => command.word.starts_with(prefix.lower_ascii()))
}

// A command may be shortened, as a class code may. Anything else shows the help.
pub fn run(typed: Str) {
  match starting_with(typed.trim()) {
    [:total] => show_total()
    [:quit] => fail Stop.closed
    else => Attendant.show(:help)
  }
}

pub fn show_total() {
  match Audit.summarize() {
    :summary(summary) => Attendant.show(:total(summary))
    :failed(problem) => fail Stop.audit_failed(problem)
    :timed_out | :canceled | :malformed => fail Stop.interrupted
  }
}
