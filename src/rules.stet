// Which classes a vehicle may be charged as.
import ./classes { Class, Code, Fare }

// What the sensors reported about one vehicle.
pub data Vehicle { id: Code, sensed: Class, axles: Size }

// What a reason is given for. Each has its own menu.
pub type Purpose = lower_class | waiver

// The audit file has the case's name, and the menu shows its label.
pub table Reason | purpose: Purpose | label: Str {
  height_misread | :lower_class     | "Height misread (roof load, aerial)"
  axles_misread  | :lower_class     | "Axles miscounted"
  two_vehicles   | :lower_class     | "Two vehicles sensed as one"
  permit         | :lower_class     | "Permit or exemption shown"
  supervisor     | :lower_class     | "Supervisor's instruction"
  no_vehicle     | :waiver          | "No vehicle there"
  unpaid         | :waiver          | "Driver didn't pay"
  emergency      | :waiver          | "Emergency vehicle"
}

pub fn Purpose.menu(self) -> List<Reason> { Reason.all.filter(reason => reason.purpose == self) }

pub type Verdict = allowed | needs_reason | too_many_axles(max_axles: Size)

// Says whether the vehicle may be charged as this class.
pub fn judge(vehicle: Vehicle, class: Class) -> Verdict {
  // Only a downward override is held up, and it's refused exactly when there are too many axles.
  claim (result is :allowed)
    == (class.rank >= vehicle.sensed.rank and class.fare >= vehicle.sensed.fare)
  claim (result is :too_many_axles(_))
    == (result is not :allowed and class.max_axles is some(limit) and vehicle.axles > limit)

  is_lower = class.rank < vehicle.sensed.rank or class.fare < vehicle.sensed.fare
  if not is_lower { return :allowed }
  if class.max_axles is some(limit) and vehicle.axles > limit { return :too_many_axles(limit) }
  :needs_reason
}

// A class that a vehicle may be charged as, or none to waive its fare. Nothing else can be written
// to the audit file.
pub type Decision {
  pub readonly vehicle: Vehicle,
  pub readonly charged: Class?,
  pub readonly reason: Reason?,
}
  // A lower class has a reason, and room for the measured axles.
  claim if @charged is some(class) and class.rank < @vehicle.sensed.rank {
    @reason is not none and has_room(class, @vehicle)
  }
  // However the table is ordered, no class takes less than the sensed fare without those.
  claim if @charged is some(class) and class.fare < @vehicle.sensed.fare {
    @reason is not none and has_room(class, @vehicle)
  }
  // Every waiver has a waiver's reason, and nothing else has one.
  claim (@charged is none) == (@reason is some(why) and why.purpose is :waiver)

spec fn has_room(class: Class, vehicle: Vehicle) -> Bool {
  if class.max_axles is some(limit) { vehicle.axles <= limit } else { true }
}

pub fn Decision.new(take vehicle: Vehicle, take charged: Class, reason: Reason?) -> Decision {
  proved require judge(vehicle, charged)
    == if reason is none { Verdict.allowed } else { Verdict.needs_reason }
  proved require if reason is some(why) { why.purpose is :lower_class }

  Decision { vehicle, charged, reason }
}

pub fn Decision.waiver(take vehicle: Vehicle, reason: Reason) -> Decision {
  proved require reason.purpose is :waiver

  Decision { vehicle, charged: none, reason }
}

// What the vehicle should have paid in all.
pub fn Decision.fare(self) -> Fare {
  claim result == if @charged is some(class) { class.fare } else { 0 }

  @charged?.fare else 0
}

// This is true of a correction, and of a waiver.
pub fn Decision.differs_from_sensed(self) -> Bool { @charged != @vehicle.sensed }
