import system { FakeDisk }
import ./audit { AuditFile }
import ./fixtures { lane, vehicle }
import ./main { audited_on_fake_disk }

// An attendant who closes the console, unless a test has given another answer.
type FakeAttendant { shown: List<Text> = [] }

FakeAttendant is Attendant {
  fn drop_typed_lines(self) -> Attendant.drop_typed_lines { :dropped }

  fn ask_class(self, _vehicle: Vehicle, _stage: attendant.Stage) -> Attendant.ask_class {
    :stopped(:closed)
  }

  fn ask_reason(self, _purpose: rules.Purpose) -> Attendant.ask_reason { :stopped(:closed) }

  fn confirm(self, _decision: Decision, _stage: attendant.Stage) -> Attendant.confirm {
    :stopped(:closed)
  }

  fn listen(self) -> Attendant.listen { :stopped(:closed) }
  fn show(edit self, notice: attendant.Notice) { @shown.push("{notice}") }
}

with Fs, Disk, FileInfo, FileControl = FakeDisk.new(),
  Audit = AuditFile.open("shift.csv"),
  Attendant = FakeAttendant {}

fn will_type(lines: [Str]) {
  for line in lines { Attendant.ask_class.answer_next(:typed(line)) }
}

test "Enter, or the sensed code, charges the sensed class with no more questions" {
  will_type([each("", " ", "bus", "B")])
  expect serve(lane(), vehicle("7", "BUS", 2)) == :recorded
  expect Attendant.shown == [
    "Vehicle 7: sensed BUS (Bus or coach), 2 axles, fare 6.00",
    "Charged 6.00: vehicle 7 as BUS",
  ]
  expect audited_on_fake_disk() == ["7,2,BUS,BUS,,6.00"]
}

test "a higher class is confirmed, and needs no reason" {
  will_type(["tr"])
  Attendant.confirm.answer_next(:yes)
  expect serve(lane(), vehicle("7", "BUS", 2)) == :recorded
  expect before Audit.append(made) { Attendant.confirm(made) returned :yes }
  expect audited_on_fake_disk() == ["7,2,BUS,TRUCK,,9.00"]
}

test "each audit line is written before its fare is shown as charged" {
  will_type(["", "car", "heavy"])
  Attendant.ask_reason.answer_next(:chosen(:permit))
  for _ in 0..2 { Attendant.confirm.answer_next(:yes) }
  for id in ["1", "2", "3"] { expect serve(lane(), vehicle(id, "BUS", 2)) == :recorded }

  expect before Attendant.show(notice) {
    if notice is :recorded(entry) { Audit.append returned :written(entry) } else { true }
  }

  expect Attendant.show.calls.count(call => call.args.notice is :recorded(_)) == 3
  expect audited_on_fake_disk()
    == ["1,2,BUS,BUS,,6.00", "2,2,BUS,CAR,permit,3.00", "3,2,BUS,HEAVY,,14.00"]
}

test "a fare isn't shown as charged if its line can't be written" {
  will_type([""])
  Fs.free_bytes = 0
  expect serve(lane(), vehicle("7", "BUS", 2)) fails :audit_failed(_)
  expect Attendant.shown.size == 1 and audited_on_fake_disk().is_empty()
}

test "too many axles refuse a lower class before any reason is asked for" {
  will_type(["car", ""])
  expect serve(lane(), vehicle("7", "BUS", 3)) == :recorded
  expect Attendant.shown[1] == "Refused: CAR allows at most 2 axles, and the sensors measured 3."
  expect Attendant.ask_reason never called
  expect audited_on_fake_disk() == ["7,3,BUS,BUS,,6.00"]
}

test "a correction with no reason, or that isn't confirmed, is dropped along with its reason" {
  will_type(["car", "car", ""])
  Attendant.ask_reason.answer_next(:back)
  Attendant.ask_reason.answer_next(:chosen(:permit))
  Attendant.confirm.answer_next(:no)
  expect serve(lane(), vehicle("7", "BUS", 2)) == :recorded
  expect Attendant.shown.count(line => line == "Correction dropped. Nothing has been charged.") == 2
  expect audited_on_fake_disk() == ["7,2,BUS,BUS,,6.00"]
}

test "an unknown or ambiguous code lists the choices, and asks again" {
  will_type(["van", "ca"])
  expect serve(lane(), vehicle("7", "BUS", 2)) fails :closed
  expect Attendant.shown[1..] == [
    "No such class. The classes are MOTO, CAR, CARTR, BUS, TRUCK, HEAVY.",
    "More than one class starts that way: CAR, CARTR.",
  ]
}

test "closing the console at any question charges nothing" {
  will_type(each(List<Str>(), ["car"], ["heavy"], ["/waive"]))
  expect serve(lane(), vehicle("7", "BUS", 2)) fails :closed
  expect Audit.append never called
}

test "a vehicle that has been charged isn't asked about again" {
  will_type([""])
  for _ in 0..2 { expect serve(lane(), vehicle("7", "BUS", 2)) == :recorded }
  expect Attendant.shown[2..] == ["Vehicle 7 was already charged 6.00 as BUS"]
  expect audited_on_fake_disk().size == 1
}

test "a waiver takes any axles, and has a reason, a yes and a line before it's shown" {
  will_type([each("/waive", " /W ")])
  Attendant.ask_reason.answer_next(:chosen(:emergency))
  Attendant.confirm.answer_next(:yes)
  expect serve(lane(), vehicle("7", "BUS", 9)) == :recorded
  expect before Audit.append(made) {
    Attendant.ask_reason(:waiver) called and Attendant.confirm(made) returned :yes
  }

  expect Attendant.shown[1..] == ["Waived vehicle 7"]
  expect audited_on_fake_disk() == ["7,9,BUS,,emergency,0.00"]
}

test "a waiver with no reason, or that isn't confirmed, is dropped along with its reason" {
  will_type(["/waive", "/waive", ""])
  Attendant.ask_reason.answer_next(:back)
  Attendant.ask_reason.answer_next(:chosen(:unpaid))
  Attendant.confirm.answer_next(:no)
  expect serve(lane(), vehicle("7", "BUS", 2)) == :recorded
  expect Attendant.shown.count(line => line == "Correction dropped. Nothing has been charged.") == 2
  expect audited_on_fake_disk() == ["7,2,BUS,BUS,,6.00"]
}
