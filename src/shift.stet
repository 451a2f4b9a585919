// Serves each vehicle that the sensors report.
import io
import ./attendant { Attendant, Stop }
import ./booth
import ./classes { ClassTable }
import ./commands
import ./sensors

// Runs until the feed ends or the attendant closes the console, and returns how many readings
// couldn't be used.
pub fn run(lane: ClassTable, edit feed: io.Reader) -> Int {
  var bad_readings = 0
  Attendant.show(:help)
  serve_all(lane, edit feed, edit bad_readings) catch :closed {}
  commands.show_total()
  bad_readings
}

fn serve_all(lane: ClassTable, edit feed: io.Reader, edit bad_readings: Int) {
  var line_number = 0
  while next_line(edit feed) is some(line) {
    line_number += 1
    if line.trim().is_empty() { continue }
    vehicle = sensors.parse(lane, line) catch problem {
      Attendant.show(:bad_reading(line_number, problem))
      bad_readings += 1
      continue
    }

    booth.serve(lane, vehicle)
  }
}

fn next_line(edit feed: io.Reader) -> List<u8>? {
  feed.read_line() catch e { fail Stop.sensors_failed("{e}") }
}
