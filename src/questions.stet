// The questions that lead to a decision about a vehicle.
import ./attendant { Attendant, Notice, Stage, Stop }
import ./audit { Audit }
import ./classes { Class, ClassTable }
import ./commands
import ./rules { Decision, Purpose, Reason, Vehicle }

// Shows the vehicle that the next questions are about.
pub fn announce(notice: Notice) {
  Attendant.show(notice)
  match Attendant.drop_typed_lines() {
    :dropped => {}
    :stopped(why) => fail why
    :timed_out | :canceled | :malformed => fail Stop.interrupted
  }
}

// A class comes with a reason only if /same is repeating one.
pub type Answer = enter | class(Class, repeated: Reason?) | waive | fix(id: Text?)

// Returns none if the answer has been dealt with, and the question has to be asked again.
pub fn ask_class(lane: ClassTable, vehicle: Vehicle, stage: Stage) -> Answer? {
  typed = match Attendant.ask_class(vehicle, stage) {
    :typed(line) => line
    :stopped(why) => fail why
    :timed_out | :canceled | :malformed => fail Stop.interrupted
  }

  if typed.is_blank() { return :enter }
  if commands.is_command(typed) {
    return match try commands.run(typed) {
      :fix(id) => :fix(id)
      :waive => :waive
      :same => repeat_correction(lane)
    }
  }

  match lane.complete(typed.trim()) {
    [class] => return :class(class, none)
    [] => Attendant.show(:unknown_class(lane.classes))
    several => Attendant.show(:ambiguous_class(several))
  }

  none
}

// Returns none if there's no correction to repeat.
fn repeat_correction(lane: ClassTable) -> Answer? {
  correction = Audit.last_correction() else {
    Attendant.show(:nothing_to_repeat)
    return none
  }

  class = lane.find(correction.class) else panic("a console only charges its own lane's classes")
  Attendant.show(:same_as(correction))
  :class(class, correction.reason)
}

// Asks for any reason that the class needs, unless one is being repeated. Returns none if the class
// is refused, or the attendant goes back.
pub fn justify(vehicle: Vehicle, class: Class, repeated: Reason?) -> Decision? {
  proved require if repeated is some(why) { why.purpose is :lower_class }

  match rules.judge(vehicle, class) {
    :allowed => Decision.new(vehicle, class, none)
    :needs_reason => Decision.new(vehicle, class, repeated else try ask_reason(:lower_class))
    :too_many_axles(max_axles) => {
      Attendant.show(:too_many_axles(vehicle.axles, class, max_axles))
      none
    }
  }
}

// Returns none if the attendant goes back.
pub fn justify_waiver(vehicle: Vehicle) -> Decision? {
  Decision.waiver(vehicle, try ask_reason(:waiver))
}

fn ask_reason(purpose: Purpose) -> Reason? {
  match Attendant.ask_reason(purpose) {
    :chosen(reason) => reason
    :back => {
      Attendant.show(:abandoned)
      none
    }
    :stopped(why) => fail why
    :timed_out | :canceled | :malformed => fail Stop.interrupted
  }
}

pub fn confirm(decision: Decision, stage: Stage) -> Bool {
  match Attendant.confirm(decision, stage) {
    :yes => true
    :no => {
      Attendant.show(:abandoned)
      false
    }
    :stopped(why) => fail why
    :timed_out | :canceled | :malformed => fail Stop.interrupted
  }
}

// Whether the line names the decision's class in the lane's table, is /same for the last
// correction's class, or is /waive for a waiver.
pub spec fn asks_for(lane: ClassTable, typed: Str, decision: Decision) -> Bool {
  if decision.charged is some(class) {
    lane.is_named(class, typed.trim())
      or (commands.is_same(typed)
        and lane.classes.has(class)
        and is_same_again(class, decision.reason))
  } else {
    commands.is_waive(typed)
  }
}

// Since their last answer, the attendant has been shown the last correction. It has this class, and
// if both have a reason, it's the same one.
spec fn is_same_again(class: Class, reason: Reason?) -> Bool {
  last Audit.last_correction returned some(correction)
    and after Attendant.ask_class returned _ {
      Audit.last_correction called and Attendant.show(:same_as(correction)) called
    }
    and class.has_code(correction.class)
    and (reason is none or correction.reason is none or reason == correction.reason)
}

// It's the decision that the attendant last said yes to, and they've typed no class since.
pub spec fn is_confirmed(decision: Decision, stage: Stage) -> Bool {
  last Attendant.confirm(decision, stage) returned :yes
    and after Attendant.ask_class returned _ { Attendant.confirm called }
}

// Any reason is the one that the attendant last chose, and they've typed no class since. Or else
// their last answer was /same, and it's the last correction's.
pub spec fn has_chosen_reason(decision: Decision) -> Bool {
  if decision.reason is some(reason) {
    (last Attendant.ask_reason returned :chosen(reason)
        and after Attendant.ask_class returned _ { Attendant.ask_reason called })
      or (last Attendant.ask_class returned :typed(typed)
        and commands.is_same(typed)
        and last Audit.last_correction returned some(correction)
        and correction.reason == reason)
  }
}
