// The dialogue that puts right a vehicle that's already in the audit file.
import ./attendant { Attendant, Stop }
import ./audit { Audit }
import ./classes { Class, ClassTable }
import ./ledger { Standing }
import ./questions
import ./rules { Decision, Vehicle }

// With no id, it takes the vehicle on the file's last line.
pub fn reopen(lane: ClassTable, id: Str?) {
  seen = find(id) else return Attendant.show(:no_such_vehicle)
  sensed = lane.find(seen.sensed) else return Attendant.show(:sensed_class_gone(seen))
  vehicle = Vehicle { id: seen.vehicle, sensed, axles: seen.axles }
  if decide(lane, vehicle, seen) is some(decision) { change(seen, decision) } else { leave(seen) }
}

fn find(id: Str?) -> Standing? {
  match Audit.find(id) {
    :charged(standing) => standing
    :not_charged => none
    :failed(problem) => fail Stop.audit_failed(problem)
    :timed_out | :canceled | :malformed => fail Stop.interrupted
  }
}

// Asks until the attendant has confirmed a change. Returns none if they leave the vehicle as it is.
fn decide(lane: ClassTable, vehicle: Vehicle, seen: Standing) -> Decision? {
  questions.announce(:reopened(seen))
  loop {
    justified = match questions.ask_class(lane, vehicle, :fix) else continue {
      :enter => return none
      :class(class) if has_class(seen, class) => return none
      :class(class) => questions.justify(vehicle, class)
      :request(:waive) if seen.charged is none => return none
      :request(:waive) => questions.justify_waiver(vehicle)
      :request(:fix(_)) => {
        Attendant.show(:help)
        continue
      }
    }

    decision = justified else continue
    if questions.confirm(decision, :fix) { return decision }
  }
}

fn has_class(standing: Standing, class: Class) -> Bool {
  standing.charged is some(code) and code.equals_no_case_ascii(class.code)
}

fn change(seen: Standing, decision: Decision) {
  match Audit.amend(seen, decision) {
    :written(entry) => Attendant.show(:changed(entry, decision.fare()))
    :changed_elsewhere => Attendant.show(:changed_elsewhere(seen.vehicle))
    :failed(problem) => fail Stop.audit_failed(problem)
    :timed_out | :canceled | :malformed => fail Stop.interrupted
  }
}

// The attendant mustn't be told that the vehicle is as they saw it, if it no longer is.
fn leave(seen: Standing) {
  if find(seen.vehicle) == seen {
    Attendant.show(:unchanged(seen.vehicle))
  } else {
    Attendant.show(:changed_elsewhere(seen.vehicle))
  }
}
