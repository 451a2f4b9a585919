// What the attendant can ask for besides a class.
import ./attendant { Attendant, Stop }
import ./audit { Audit }

pub table Command | word: Str {
  total           | "/total"
  fix             | "/fix"
  waive           | "/waive"
  same            | "/same"
  quit            | "/quit"
}

// A command whose effect depends on the question that it was typed at.
pub type Request = fix(id: Text?) | waive | same

pub fn is_command(typed: Str) -> Bool { typed.trim().starts_with("/") }

// Whether the line is /waive or a start of it, with nothing after that.
pub spec fn is_waive(typed: Str) -> Bool {
  typed.words().list() is [word] and "/waive".starts_with(word.lower_ascii())
}

// The same, of /same.
pub spec fn is_same(typed: Str) -> Bool {
  typed.words().list() is [word] and "/same".starts_with(word.lower_ascii())
}

pub fn starting_with(prefix: Str) -> List<Command> {
  Command.all.filter(command => command.word.starts_with(prefix.lower_ascii()))
}

// A command may be shortened, as a class code may. Anything else shows the help.
pub fn run(typed: Str) -> Request? {
  require is_command(typed)

  words = typed.words().list()
  match (starting_with(words[0]), words[1..]) {
    ([:total], []) => show_total()
    ([:fix], []) => return :fix(none)
    ([:fix], [id]) => return :fix(id)
    ([:waive], []) => return :waive
    ([:same], []) => return :same
    ([:quit], []) => fail Stop.closed
    else => Attendant.show(:help)
  }

  none
}

pub fn show_total() {
  match Audit.summarize() {
    :summary(summary) => Attendant.show(:total(summary))
    :failed(problem) => fail Stop.audit_failed(problem)
    :timed_out | :canceled | :malformed => fail Stop.interrupted
  }
}
