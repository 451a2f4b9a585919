// The questions that lead to a decision about a vehicle.
import ./attendant { Attendant, Notice, Stop }
import ./classes { Class, ClassTable }
import ./commands
import ./rules { Decision, Purpose, Reason, Vehicle }

// Shows the vehicle that the next questions are about.
pub fn announce(notice: Notice) {
  Attendant.show(notice)
  match Attendant.drop_typed_lines() {
    :dropped => {}
    :stopped(why) => fail why
    :timed_out | :canceled | :malformed => fail Stop.interrupted
  }
}

// Returns none if the answer didn't choose a class.
pub fn ask_class(lane: ClassTable, vehicle: Vehicle) -> Class? {
  typed = match Attendant.ask_class(vehicle) {
    :typed(line) => line
    :stopped(why) => fail why
    :timed_out | :canceled | :malformed => fail Stop.interrupted
  }

  if typed.is_blank() { return vehicle.sensed }
  if commands.is_command(typed) {
    commands.run(typed)
    return none
  }

  match lane.complete(typed.trim()) {
    [class] => return class
    [] => Attendant.show(:unknown_class(lane.classes))
    several => Attendant.show(:ambiguous_class(several))
  }

  none
}

// Asks for any reason that the class needs. Returns none if it's refused, or the attendant goes
// back.
pub fn justify(vehicle: Vehicle, class: Class) -> Decision? {
  match rules.judge(vehicle, class) {
    :allowed => Decision.new(vehicle, class, none)
    :needs_reason => Decision.new(vehicle, class, try ask_reason(:lower_class))
    :too_many_axles(max_axles) => {
      Attendant.show(:too_many_axles(vehicle.axles, class, max_axles))
      none
    }
  }
}

fn ask_reason(purpose: Purpose) -> Reason? {
  match Attendant.ask_reason(purpose) {
    :chosen(reason) => reason
    :back => {
      Attendant.show(:not_corrected)
      none
    }
    :stopped(why) => fail why
    :timed_out | :canceled | :malformed => fail Stop.interrupted
  }
}

pub fn confirm(decision: Decision) -> Bool {
  match Attendant.confirm(decision) {
    :yes => true
    :no => {
      Attendant.show(:not_corrected)
      false
    }
    :stopped(why) => fail why
    :timed_out | :canceled | :malformed => fail Stop.interrupted
  }
}
