// Parses a reading, which is the line such as "1041 CAR 2" that the sensors write for a vehicle.
import ./classes { ClassTable, Code }
import ./rules { Vehicle }

pub table BadReading | message: Str {
  wrong_shape        | "expected a vehicle id, a class code and an axle count"
  bad_id             | "the vehicle id isn't valid"
  unknown_class      | "the class isn't in the lane's table"
  bad_axles          | "the axle count isn't a whole number"
}

pub fn parse(lane: ClassTable, line: [u8]) -> Vehicle {
  claim if succeeds {
    line.utf8() is some(reading)
      and reading.words().list() is [id_word, class_word, axles_word]
      and result.id == id_word
      and lane.classes.has(result.sensed)
      and result.sensed.has_code(class_word)
      and axles_word.parse_digits(10) == result.axles
  }

  text = line.utf8() else fail BadReading.wrong_shape
  [id, code, axles] = text.words().list() else fail BadReading.wrong_shape
  count = axles.parse_digits(10) else fail BadReading.bad_axles
  Vehicle {
    id: Code.of(id) else fail BadReading.bad_id,
    sensed: lane.find(code) else fail BadReading.unknown_class,
    axles: Size.of(count) else fail BadReading.bad_axles,
  }
}
