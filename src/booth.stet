// The dialogue that takes one vehicle from its reading to its charge.
import ./attendant { Attendant, Stop }
import ./audit { Audit }
import ./classes { Class, ClassTable }
import ./commands
import ./rules { Decision, Reason, Vehicle }

pub fn serve(lane: ClassTable, vehicle: Vehicle) {
  // Only this vehicle is charged, once, and a correction only if it has just been confirmed.
  claim Audit.append.calls.size <= 1
  claim before Audit.append(decision) { decision.vehicle == vehicle and is_agreed(decision) }

  // A fare is shown as charged only after its audit line has been written.
  claim before Attendant.show(notice) {
    if notice is :charged(entry) { Audit.append returned :written(entry) }
  }

  match Audit.find(vehicle.id) {
    :not_charged => charge(decide(lane, vehicle))
    :charged(entry) => Attendant.show(:already_charged(entry))
    :failed(problem) => fail Stop.audit_failed(problem)
    :timed_out | :canceled | :malformed => fail Stop.interrupted
  }
}

// A correction is the one that the attendant last said yes to, with the reason that they last
// chose.
spec fn is_agreed(decision: Decision) -> Bool {
  (decision.charged == decision.vehicle.sensed or last Attendant.confirm(decision) returned :yes)
    and if decision.reason is some(reason) { last Attendant.ask_reason returned :chosen(reason) }
}

// Asks until the attendant has settled on a class that may be charged.
fn decide(lane: ClassTable, vehicle: Vehicle) -> Decision {
  Attendant.show(:arrived(vehicle))
  loop {
    class = ask_class(lane, vehicle) else continue
    reason: Reason? = match rules.judge(vehicle, class) {
      :allowed => none
      :needs_reason => ask_reason() else {
        Attendant.show(:not_corrected)
        continue
      }
      :too_many_axles(max_axles) => {
        Attendant.show(:too_many_axles(vehicle.axles, class, max_axles))
        continue
      }
    }

    decision = Decision.new(vehicle, class, reason)
    if not decision.is_correction() or confirm(decision) { return decision }
    Attendant.show(:not_corrected)
  }
}

// Returns none if the answer didn't choose a class.
fn ask_class(lane: ClassTable, vehicle: Vehicle) -> Class? {
  typed = match Attendant.ask_class(vehicle) {
    :typed(line) => line
    :stopped(why) => fail why
    :timed_out | :canceled | :malformed => fail Stop.interrupted
  }

  if typed.is_blank() { return vehicle.sensed }
  if commands.is_command(typed) {
    commands.run(typed)
    return none
  }

  match lane.complete(typed.trim()) {
    [class] => return class
    [] => Attendant.show(:unknown_class(lane.classes))
    several => Attendant.show(:ambiguous_class(several))
  }

  none
}

fn ask_reason() -> Reason? {
  match Attendant.ask_reason() {
    :chosen(reason) => reason
    :back => none
    :stopped(why) => fail why
    :timed_out | :canceled | :malformed => fail Stop.interrupted
  }
}

fn confirm(decision: Decision) -> Bool {
  match Attendant.confirm(decision) {
    :yes => true
    :no => false
    :stopped(why) => fail why
    :timed_out | :canceled | :malformed => fail Stop.interrupted
  }
}

fn charge(decision: Decision) {
  match Audit.append(decision) {
    :written(entry) => Attendant.show(:charged(entry))
    :already_charged(entry) => Attendant.show(:already_charged(entry))
    :failed(problem) => fail Stop.audit_failed(problem)
    :timed_out | :canceled | :malformed => fail Stop.interrupted
  }
}
