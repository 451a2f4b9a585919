// The dialogue that takes one vehicle from its reading to its audit line.
import ./attendant { Attendant, Stop }
import ./audit { Audit }
import ./classes { ClassTable }
import ./ledger { Standing }
import ./questions
import ./rules { Decision, Vehicle }

pub type Outcome =
  | recorded                   // It has been charged or waived, now or earlier.
  | reused_id(Standing)        // It wasn't recorded, since its id is on another reading's line.
  | put_off(id_to_fix: Text?)  // The attendant typed /fix, so it has to be served again after that.

pub fn serve(lane: ClassTable, vehicle: Vehicle) -> Outcome {
  // The attendant sees the reading before they're asked about it.
  claim before Attendant.ask_class(asked) {
    asked == vehicle and Attendant.show(:arrived(vehicle)) called
  }

  // What they typed before they saw it is no answer.
  claim before Attendant.ask_class(_) {
    after Attendant.show(notice) returned _ {
      if notice is :arrived(_) { Attendant.drop_typed_lines returned :dropped }
    }
  }

  // Only this vehicle is recorded, once, as the attendant chose, and a correction or a waiver only
  // if it has just been confirmed.
  claim Audit.append.calls.size <= 1
  claim before Audit.append(decision) { decision.vehicle == vehicle and is_agreed(decision) }
  claim before Audit.append(decision) { is_chosen(lane, decision) }

  // Enter, or a yes, is the last question, and leads to the audit line.
  claim before Attendant.ask_class(_) { not is_settled() }
  claim not is_settled() or Audit.append called

  // No vehicle is let through unless the audit file has its line, and a repeat is never refused.
  claim if succeeds {
    match result {
      :recorded => Audit.append returned :written(_)
        or (any Audit.find(id) returned :found(earlier) {
          id == vehicle.id and earlier.has_reading(vehicle)
        })
        or any Audit.append returned :already_recorded(earlier) { earlier.has_reading(vehicle) }
      :reused_id(earlier) => not earlier.has_reading(vehicle)
        and (Audit.find(vehicle.id) returned :found(earlier)
          or Audit.append returned :already_recorded(earlier))
      :put_off(_) => Audit.append never called
    }
  }

  claim after Audit.append returned :written(entry) { Attendant.show(:recorded(entry)) called }

  // A charge or a waiver is shown only after its audit line has been written, and a total only as
  // the audit file gave it.
  claim before Attendant.show(notice) {
    match notice {
      :recorded(entry) => Audit.append returned :written(entry)
      :already_recorded(earlier) => earlier.has_reading(vehicle)
        and (Audit.find(vehicle.id) returned :found(earlier)
          or Audit.append returned :already_recorded(earlier))
      :changed(_, _) => false
      :same_as(correction) => last Audit.last_correction returned some(correction)
      :total(summary) => last Audit.summarize returned :summary(summary)
      else => true
    }
  }

  match Audit.find(vehicle.id) {
    :not_found => ask_and_record(lane, vehicle)
    :found(earlier) => accept_repeat(vehicle, earlier)
    :failed(problem) => fail Stop.audit_failed(problem)
    :timed_out | :canceled | :malformed => fail Stop.interrupted
  }
}

// The attendant's last answer about this vehicle was Enter for the sensed class, or else asked for
// what's decided.
spec fn is_chosen(lane: ClassTable, decision: Decision) -> Bool {
  last Attendant.ask_class(decision.vehicle, :arrival) returned :typed(typed)
    and if typed.is_blank() {
      decision.charged == decision.vehicle.sensed
    } else {
      questions.asks_for(lane, typed, decision)
    }
}

// A correction or a waiver has been confirmed, and any reason is the attendant's.
spec fn is_agreed(decision: Decision) -> Bool {
  (if decision.charged != decision.vehicle.sensed { questions.is_confirmed(decision, :arrival) })
    and questions.has_chosen_reason(decision)
}

spec fn is_settled() -> Bool {
  Attendant.confirm returned :yes
    or any Attendant.ask_class returned :typed(typed) { typed.is_blank() }
}

// Asks until the attendant has settled on a class that may be charged, or on a waiver.
fn ask_and_record(lane: ClassTable, vehicle: Vehicle) -> Outcome {
  questions.announce(:arrived(vehicle))
  loop {
    invariant not is_settled()  // A question is asked again only if nothing has been settled.

    justified = match questions.ask_class(lane, vehicle, :arrival) else continue {
      :enter => questions.justify(vehicle, vehicle.sensed, none)
      :class(class, repeated) => questions.justify(vehicle, class, repeated)
      :waive => questions.justify_waiver(vehicle)
      :fix(id) => return :put_off(id)
    }

    decision = justified else continue
    if not decision.differs_from_sensed() or questions.confirm(decision, :arrival) {
      return record(decision)
    }
  }
}

fn record(decision: Decision) -> Outcome {
  match Audit.append(decision) {
    :written(entry) => {
      Attendant.show(:recorded(entry))
      :recorded
    }
    :already_recorded(earlier) => accept_repeat(decision.vehicle, earlier)
    :failed(problem) => fail Stop.audit_failed(problem)
    :timed_out | :canceled | :malformed => fail Stop.interrupted
  }
}

// Lets the vehicle through if the audit lines with its id are for the same reading.
fn accept_repeat(vehicle: Vehicle, earlier: Standing) -> Outcome {
  is_repeat = earlier.vehicle == vehicle.id
    and earlier.sensed.equals_no_case_ascii(vehicle.sensed.code)
    and earlier.axles == vehicle.axles
  if not is_repeat { return :reused_id(earlier) }

  Attendant.show(:already_recorded(earlier))
  :recorded
}
