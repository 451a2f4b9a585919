import csv
import ./fixtures { class, vehicle }
import ./mending { Repair }

const first_line: Str = "time,vehicle,axles,sensed,charged,reason,fare\n"

fn entry_for(id: Code, fare: Money) -> Entry {
  Entry {
    time: Moment.epoch(),
    vehicle: id,
    axles: 2,
    sensed: "CAR",
    charged: "CAR",
    reason: none,
    fare,
  }
}

test "a line keeps the sensed class beside the charged one" {
  decision = Decision.new(vehicle("17", "BUS", 2), class("CAR"), :height_misread)
  expect header() == first_line
  expect Entry.of(decision, 0, Moment.epoch()).line()
    == "1970-01-01T00:00:00.000Z,17,2,BUS,CAR,height_misread,3.00\n"
}

test "lines read back as they were written, and add up" (rows: List<(u8, i32, Reason?)>) {
  entries = rows.map(((id, cents, reason)) => Entry {
    ..entry_for("{id}", Money.units(cents)),
    charged: fixtures.car_unless_waived(reason),
    reason,
  })

  ledger = Ledger.parse(header() + entries.map(entry => entry.line()).join(""))
  expect ledger.entries == entries
  expect ledger.total.units == rows.sum(row => Int(row.1))
}

test "a vehicle is found only by its own id" {
  ledger = Ledger.parse(header() + entry_for("17", 3).line())
  expect ledger.find("17")
    == Standing { vehicle: "17", axles: 2, sensed: "CAR", charged: "CAR", paid: 3, lines: 1 }
  expect ledger.find("1") is none
}

test "a vehicle has paid the sum of its lines, and has the class of its latest" {
  entries = [
    entry_for("7", 3),
    entry_for("8", 3),
    Entry { ..entry_for("7", -1.5), charged: "MOTO" },
  ]
  expect Ledger.parse(header() + entries.map(entry => entry.line()).join("")).find("7")
    == Standing { vehicle: "7", axles: 2, sensed: "CAR", charged: "MOTO", paid: 1.5, lines: 2 }
}

test "another kind of file is refused" {
  contents = each("code,name,max_axles,fare\n", "time,vehicle,axles,charged,sensed,reason,fare\n")
  expect Ledger.parse(contents) fails LedgerError.not_audit_file
}

test "a damaged line is refused, and not left out of the total" {
  fare = each("", "3.0x", "-")
  expect Ledger.parse(
    "{first_line}1970-01-01T00:00:00Z,17,2,CAR,CAR,,{fare}\n"
  ) fails csv.RecordError { line: 2, .. }
}

test "a line has either a class or a waiver's reason" {
  class_and_reason = each(",", ",permit", "CAR,unpaid")
  expect Ledger.parse(
    "{first_line}1970-01-01T00:00:00Z,17,2,CAR,{class_and_reason},0.00\n"
  ) fails csv.RecordError { line: 2, .. }
}

test "a total that can't be counted is refused" {
  var ledger = Ledger.new()
  ledger.add(entry_for("1", Money.units(Int.max_value())))
  expect ledger.add(entry_for("2", 0.01)) fails LedgerError.total_too_large
  expect ledger.entries.size == 1
}

test "a vehicle's sum that can't be counted is refused, even if the total can be" {
  var ledger = Ledger.new()
  ledger.add(entry_for("1", Money.units(Int.max_value())))
  ledger.add(entry_for("2", -1))
  expect ledger.add(entry_for("1", 0.01)) fails LedgerError.total_too_large
}

test "any entry reads back as it was written" (entry: Entry) {
  expect Ledger.parse(Repair.of(header() + entry.line()).mended()).entries == [entry]
}

test "a code that looks like a number, a Bool or nothing reads back as it was written" {
  code: Code = each("007", "1e5", "0x10", "1-2", "1_000", "true", "null", "none", "NA", "time")
  entry = Entry { ..entry_for(code, 0), sensed: code, charged: code }
  expect Ledger.parse(Repair.of(header() + entry.line()).mended()).entries == [entry]
}
