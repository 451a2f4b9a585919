// What the attendant is asked and shown.
import printf
import ./audit { Summary }
import ./classes { Class, Code, Fare, Money }
import ./ledger { Correction, Entry, Standing }
import ./pipe { Leftover }
import ./rules { Decision, Purpose, Reason, Vehicle }
import ./sensors { BadReading }

pub port Attendant {
  // Drops the lines that are waiting to be read, which can't be about a vehicle that's just come.
  drop_typed_lines() within forever -> dropped | stopped(Stop)

  ask_class(vehicle: Vehicle, stage: Stage) within forever -> typed(Text) | stopped(Stop)

  ask_reason(purpose: Purpose) within forever -> chosen(Reason) | back | stopped(Stop)
    guarded claim if result is :chosen(reason) { reason.purpose == purpose }

  confirm(decision: Decision, stage: Stage) within forever -> yes | no | stopped(Stop)

  // Waits for a line while the lane is empty. It's canceled when a vehicle arrives.
  listen() within forever -> typed(Text) | stopped(Stop)
  show(notice: Notice)
}

// Whether a question is about a vehicle that's waiting, or one that has been reopened.
pub type Stage = arrival | fix

// Why the console stops before the sensors do. Only `closed` is the attendant's own choice.
pub type Stop =
  | closed
  | interrupted
  | input_failed(Text)
  | sensors_failed(Text)
  | audit_failed(Text)

pub Stop is Shown {
  fn text(self) -> Text {
    match self {
      :closed => "the console was closed"
      :interrupted => "the console was interrupted"
      :input_failed(problem) => "can't read the attendant's answer: {problem}"
      :sensors_failed(problem) => "can't read the sensors: {problem}"
      :audit_failed(problem) => "can't use the audit file: {problem}"
    }
  }
}

pub type Notice =
  | waiting
  | arrived(Vehicle)
  | bad_reading(line_number: Int, problem: BadReading)
  | reused_id(line_number: Int, earlier: Standing)
  | unknown_class(choices: List<Class>)
  | ambiguous_class(choices: List<Class>)
  | too_many_axles(axles: Size, class: Class, max_axles: Size)
  | abandoned
  | same_as(Correction)
  | nothing_to_repeat
  | recorded(Entry)
  | already_recorded(Standing)
  | no_such_vehicle
  | sensed_class_gone(Standing)
  | reopened(Standing)
  | changed(entry: Entry, new_fare: Fare)
  | unchanged(vehicle: Code)
  | changed_elsewhere(vehicle: Code)
  | left_waiting(Leftover)
  | total(Summary)
  | help

pub Notice is Shown {
  fn text(self) -> Text {
    match self {
      :waiting => "Waiting for a vehicle."
      :arrived(Vehicle { id, sensed, axles }) => "Vehicle {id}: sensed {describe(sensed)}, {axles.with_noun("axle", "axles")}, fare {sensed.fare}"
      :bad_reading(line_number, problem) =>
        "NOT CHARGED: sensor line {line_number}: {problem.message}"
      :reused_id(line_number, Standing { vehicle, sensed, axles, .. }) => "NOT CHARGED: sensor line {line_number}: vehicle {vehicle} was already charged with a different reading ({sensed}, {axles.with_noun("axle", "axles")})"
      :unknown_class(choices) => "No such class. The classes are {codes(choices)}."
      :ambiguous_class(choices) => "More than one class starts that way: {codes(choices)}."
      :too_many_axles(axles, class, max_axles) => "Refused: {class.code} allows at most {max_axles.with_noun("axle", "axles")}, and the sensors measured {axles}."
      :abandoned => "Correction dropped. Nothing has been charged."
      :same_as(Correction { vehicle, class, reason }) =>
        "Same as vehicle {vehicle}: {class}{if reason is some(why) { ", {why.label}" } else { "" }}"
      :nothing_to_repeat => "No correction to repeat."
      :recorded(Entry { vehicle, charged: none, .. }) => "Waived vehicle {vehicle}"
      :recorded(Entry { vehicle, sensed, charged: some(charged), fare, .. }) =>
        "Charged {fare}: vehicle {vehicle} as {charged_class(charged, sensed)}"
      :already_recorded(Standing { vehicle, charged: none, .. }) =>
        "Vehicle {vehicle} was already waived"
      :already_recorded(Standing { vehicle, sensed, charged: some(charged), paid, .. }) =>
        "Vehicle {vehicle} was already charged {paid} as {charged_class(charged, sensed)}"
      :no_such_vehicle => "No such vehicle in this shift."
      :sensed_class_gone(Standing { vehicle, sensed, .. }) =>
        "Can't fix vehicle {vehicle}: {sensed} isn't in the lane's table."
      :reopened(Standing { vehicle, axles, sensed, charged, paid, .. }) => {
        state = if charged is some(class) { "paid {paid} as {class}" } else { "waived" }
        "Fixing vehicle {vehicle}: sensed {sensed}, {axles.with_noun("axle", "axles")}, {state}"
      }
      :changed(Entry { vehicle, charged: none, fare, .. }, _) =>
        "Waived vehicle {vehicle}{money_to_move(fare)}"
      :changed(Entry { vehicle, charged: some(class), fare, .. }, new_fare) =>
        "Changed vehicle {vehicle} to {new_fare} as {class}{money_to_move(fare)}"
      :unchanged(vehicle) => "Vehicle {vehicle} is unchanged."
      :changed_elsewhere(vehicle) => "Vehicle {vehicle} was changed at another console."
      :left_waiting(Leftover { line, is_cut_short }) =>
        "LEFT WAITING: {as_written(line)}{if is_cut_short { " (cut short)" } else { "" }}"
      :total(Summary { vehicles, waived, total }) => {
        apart = if waived > 0 { ", {waived.with_commas()} waived" } else { "" }
        "Shift total: {total} from {vehicles.with_noun("vehicle", "vehicles")}{apart}"
      }
      :help =>
        "Press Enter to confirm, or type a class code. Commands: /total, /fix, /waive, /same, /quit"
    }
  }
}

pub fn class_question(vehicle: Vehicle, stage: Stage) -> Text {
  match stage {
    :arrival => "Class [{vehicle.sensed.code}]:"
    :fix => "New class [Enter to leave it]:"
  }
}

pub fn confirmation_question(decision: Decision, stage: Stage) -> Text {
  Vehicle { id, sensed, .. } = decision.vehicle
  class = decision.charged else return "Waive the fare of vehicle {id}?"
  match stage {
    :arrival =>
      "Charge {class.fare} as {describe(class)} instead of {sensed.fare} as {sensed.code}?"
    :fix => "Change vehicle {id} to {class.fare} as {describe(class)}?"
  }
}

fn money_to_move(due: Money) -> Text {
  if due > 0 { ". Collect {due}" } else if due < 0 { ". Give back {due.abs()}" } else { "" }
}

fn describe(class: Class) -> Text { "{class.code} ({printf.replace_control_chars(class.name)})" }

// A last CR is part of the line break.
fn as_written(line: [u8]) -> Text {
  printf.replace_control_chars(line.utf8_lossy().trim_suffix("\r"))
}

fn codes(choices: [Class]) -> Text { choices.map(class => "{class.code}").join(", ") }

fn charged_class(charged: Code, sensed: Code) -> Text {
  if charged == sensed { charged } else { "{charged}, sensed {sensed}" }
}
