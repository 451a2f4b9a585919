// Serves each vehicle that the sensors report.
import tasks
import ./attendant { Attendant, Stop }
import ./audit { Audit }
import ./booth
import ./classes { ClassTable }
import ./commands
import ./feed { Feed, FeedResult }
import ./fix
import ./ledger { Standing }
import ./rules { Vehicle }
import ./sensors

// Runs until the feed ends or the attendant closes the console, and returns how many readings
// couldn't be used.
pub fn run(lane: ClassTable, edit feed: Feed) -> Int {
  // Every amount that's shown as taken or given back is one that the audit file reported.
  claim before Attendant.show(notice) {
    match notice {
      :recorded(entry) => Audit.append returned :written(entry)
      :changed(entry, _) => Audit.amend returned :written(entry)
      :total(summary) => last Audit.summarize returned :summary(summary)
      else => true
    }
  }

  // No vehicle is waved through on another one's audit line.
  claim before Attendant.show(notice) {
    if notice is :already_recorded(earlier) {
      last sensors.parse returned vehicle and earlier.has_reading(vehicle)
    }
  }

  // Nothing is printed in another way.
  claim never uses Stdout except [Attendant]

  // No vehicle that has been read is passed over.
  claim after sensors.parse returned vehicle { booth.serve(lane, vehicle) called }
  claim before sensors.parse(_, _) { not booth.serve failed _ }

  // One that's put off for a fix is served again before the next is read.
  claim before booth.serve(_, vehicle) { last sensors.parse returned vehicle }
  claim before next_line(_, _) { not last booth.serve returned :put_off(_) }

  // One that can't be recorded for its id is reported, and counted.
  claim after booth.serve returned :reused_id(earlier) {
    any Attendant.show(notice) returned _ { notice is :reused_id(_, shown) and shown == earlier }
  }

  claim if succeeds and booth.serve returned :reused_id(_) { result > 0 }

  // So is a line that isn't a reading.
  claim after sensors.parse failed problem {
    any Attendant.show(notice) returned _ { notice is :bad_reading(_, shown) and shown == problem }
  }

  // The feed forgets a line at its next read, so by then that line has been dealt with.
  claim never uses Feed.read except [next_line]
  claim before next_line(_, _) {
    not booth.serve failed _ and after next_line returned some(line) {
      line.trim().is_empty() or sensors.parse(lane, line) called
    }
  }

  // Unless the feed has ended, what it still holds is listed, and nothing more is taken.
  claim last next_line returned none or list_left_waiting called
  claim before next_line(_, _) { not list_left_waiting called and not next_line failed _ }

  // Every first line is for the latest reading, and is a waiver or one of the lane's classes.
  claim before Audit.append(decision) {
    last sensors.parse returned vehicle
      and vehicle == decision.vehicle
      and if decision.charged is some(class) { lane.classes.has(class) }
  }

  var bad_readings = 0
  Attendant.show(:help)
  serve_all(lane, edit feed, edit bad_readings) catch why {
    list_left_waiting(edit feed)
    if why is not :closed { fail why }
  }

  commands.show_total()
  bad_readings
}

fn serve_all(lane: ClassTable, edit feed: Feed, edit bad_readings: Int) {
  claim bad_readings >= old bad_readings
  claim if booth.serve returned :reused_id(_) { bad_readings > old bad_readings }

  var line_number = 0
  while next_line(lane, edit feed) is some(line) {
    line_number += 1
    if line.trim().is_empty() { continue }
    vehicle = sensors.parse(lane, line) catch problem {
      Attendant.show(:bad_reading(line_number, problem))
      bad_readings += 1
      continue
    }

    if serve_between_fixes(lane, vehicle) is some(earlier) {
      Attendant.show(:reused_id(line_number, earlier))
      bad_readings += 1
    }
  }
}

// If the vehicle can't be recorded for its id, this returns the vehicle that has that id.
fn serve_between_fixes(lane: ClassTable, vehicle: Vehicle) -> Standing? {
  claim if booth.serve returned :reused_id(_) { succeeds and result is not none }

  loop {
    match booth.serve(lane, vehicle) {
      :recorded => return none
      :reused_id(earlier) => return earlier
      :put_off(id) => fix.reopen(lane, id)
    }
  }
}

fn list_left_waiting(edit feed: Feed) {
  claim last Feed.left_waiting returned leftovers
    and every left in leftovers { Attendant.show(:left_waiting(left)) called }

  for left in feed.left_waiting() { Attendant.show(:left_waiting(left)) }
}

// How long the feed has to be silent before the lane counts as empty.
const quiet_time = 100ms

// Returns none when the feed ends. While the lane is empty, it runs the attendant's commands.
fn next_line(lane: ClassTable, edit feed: Feed) -> List<u8>? {
  // It skips no line.
  claim before Feed.read(_) { not Feed.read returned :line(_) }
  claim if succeeds {
    if result is some(line) {
      Feed.read returned :line(line)
    } else {
      Feed.read returned :ended and not Feed.read returned :line(_)
    }
  }

  var heard = tasks.limit_waits(quiet_time, () => feed.read())
  loop {
    match heard {
      :line(line) => return line
      :ended => return none
      :failed(problem) => fail Stop.sensors_failed(problem)
      :not_yet => heard = wait_in_empty_lane(lane, edit feed)
    }
  }
}

// Waits until the sensors or the attendant say something.
fn wait_in_empty_lane(lane: ClassTable, edit feed: Feed) -> FeedResult {
  if tasks.is_canceled() { fail Stop.interrupted }
  Attendant.show(:waiting)
  (heard, answer) = tasks.race(() => feed.read(), () => Attendant.listen())
  match answer {
    :typed(typed) => if commands.is_command(typed) { run_in_empty_lane(lane, typed) }
    :stopped(why) => fail why
    :canceled => {}
    :timed_out | :malformed => fail Stop.interrupted
  }

  heard
}

fn run_in_empty_lane(lane: ClassTable, typed: Str) {
  match commands.run(typed) else return {
    :fix(id) => fix.reopen(lane, id)
    :waive | :same => Attendant.show(:help)
  }
}
