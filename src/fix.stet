// The dialogue that puts right a vehicle that's already in the audit file.
import ./attendant { Attendant, Stop }
import ./audit { Audit }
import ./classes { Class, ClassTable }
import ./ledger { Standing }
import ./questions
import ./rules { Decision, Vehicle }

// With no id, it takes the vehicle on the file's last line.
pub fn reopen(lane: ClassTable, id: Str?) {
  // The attendant sees how the vehicle stands before they're asked about it.
  claim before Attendant.ask_class(asked, _) {
    last Audit.find(id) returned :found(seen)
      and seen.has_reading(asked)
      and Attendant.show(:reopened(seen)) called
  }

  // What they typed before they saw that is no answer.
  claim before Attendant.ask_class(_, _) {
    after Attendant.show(notice) returned _ {
      if notice is :reopened(_) { Attendant.drop_typed_lines returned :dropped }
    }
  }

  // Only that vehicle is changed, once, from how it was shown. It's judged by what the sensors
  // reported about it, and not by the class that it was last charged as.
  claim Audit.amend.calls.size <= 1
  claim before Audit.amend(seen, decision) {
    Audit.find.calls.size == 1
      and last Audit.find(id) returned :found(seen)
      and seen.has_reading(decision.vehicle)
      and lane.classes.has(decision.vehicle.sensed)
  }

  // The change is the one that the attendant typed, and Enter never makes one.
  claim before Audit.amend(_, decision) {
    last Attendant.ask_class(decision.vehicle, :fix) returned :typed(typed)
      and not typed.is_blank()
      and questions.asks_for(lane, typed, decision)
  }

  // Every change has just been confirmed, even one back to the sensed class.
  claim before Audit.amend(_, decision) {
    questions.is_confirmed(decision, :fix) and questions.has_chosen_reason(decision)
  }

  // A yes leads to the change, and the attendant is told what came of it.
  claim not Attendant.confirm returned :yes or Audit.amend called
  claim after Audit.amend(_, decision) returned :written(entry) {
    Attendant.show(:changed(entry, decision.fare())) called
  }

  claim after Audit.amend(seen, _) returned :changed_elsewhere {
    Attendant.show(:changed_elsewhere(seen.vehicle)) called
  }

  // A change is shown only after its audit line has been written, and a total only as the audit
  // file gave it.
  claim before Attendant.show(notice) {
    match notice {
      :changed(entry, _) => Audit.amend returned :written(entry)
      :unchanged(_) => Audit.amend never called
      :recorded(_) | :already_recorded(_) => false
      :same_as(correction) => last Audit.last_correction returned some(correction)
      :total(summary) => last Audit.summarize returned :summary(summary)
      else => true
    }
  }

  seen = find(id) else return Attendant.show(:no_such_vehicle)
  sensed = lane.find(seen.sensed) else return Attendant.show(:sensed_class_gone(seen))
  vehicle = Vehicle { id: seen.vehicle, sensed, axles: seen.axles }
  if decide(lane, vehicle, seen) is some(decision) { change(seen, decision) } else { leave(seen) }
}

fn find(id: Str?) -> Standing? {
  match Audit.find(id) {
    :found(standing) => standing
    :not_found => none
    :failed(problem) => fail Stop.audit_failed(problem)
    :timed_out | :canceled | :malformed => fail Stop.interrupted
  }
}

// Asks until the attendant has confirmed a change. Returns none if they leave the vehicle as it is.
fn decide(lane: ClassTable, vehicle: Vehicle, seen: Standing) -> Decision? {
  questions.announce(:reopened(seen))
  loop {
    justified = match questions.ask_class(lane, vehicle, :fix) else continue {
      :enter => return none
      :class(class, _) if has_class(seen, class) => return none
      :class(class, repeated) => questions.justify(vehicle, class, repeated)
      :waive if seen.charged is none => return none
      :waive => questions.justify_waiver(vehicle)
      :fix(_) => {
        Attendant.show(:help)
        continue
      }
    }

    decision = justified else continue
    if questions.confirm(decision, :fix) { return decision }
  }
}

fn has_class(standing: Standing, class: Class) -> Bool {
  standing.charged is some(code) and code.equals_no_case_ascii(class.code)
}

fn change(seen: Standing, decision: Decision) {
  match Audit.amend(seen, decision) {
    :written(entry) => Attendant.show(:changed(entry, decision.fare()))
    :changed_elsewhere => Attendant.show(:changed_elsewhere(seen.vehicle))
    :failed(problem) => fail Stop.audit_failed(problem)
    :timed_out | :canceled | :malformed => fail Stop.interrupted
  }
}

// The attendant mustn't be told that the vehicle is as they saw it, if it no longer is.
fn leave(seen: Standing) {
  if find(seen.vehicle) == seen {
    Attendant.show(:unchanged(seen.vehicle))
  } else {
    Attendant.show(:changed_elsewhere(seen.vehicle))
  }
}
