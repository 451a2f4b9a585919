// The lane that the tests share.
import ./classes { Class, ClassTable, Code }
import ./rules { Reason, Vehicle }

pub const classes_csv: Str = """
  code,name,max_axles,fare
  MOTO,Motorcycle,2,1.50
  CAR,Car,2,3.00
  CARTR,Car with trailer,4,4.50
  BUS,Bus or coach,3,6.00
  TRUCK,Rigid truck,4,9.00
  HEAVY,Articulated truck,,14.00
  """

pub fn lane() -> ClassTable { ClassTable.parse(classes_csv) }

pub fn class(code: Str) -> Class { lane().find(code) else panic("the test names a real class") }

pub fn vehicle(id: Code, sensed: Str, axles: Size) -> Vehicle {
  Vehicle { id, sensed: class(sensed), axles }
}

// Returns an audit file's lines, without the header and the times.
pub fn without_times(contents: Str) -> List<Text> {
  contents.lines()[1..].map(line => copy line.cut(',').1 else "")
}

// Returns the class that a line with this reason has, which is none for a waiver.
pub fn car_unless_waived(reason: Reason?) -> Code? {
  if reason is some(:no_vehicle | :unpaid | :emergency) { none } else { "CAR" }
}
