// The audit file's lines, and what they add up to.
//
// A vehicle is recorded once it has a line. That line either charges it a class's fare or waives
// it, and any later one is a change. A correction is a line with a class other than the sensed one,
// so a waiver isn't one.
import csv
import ./classes { Code, Money }
import ./rules { Decision, Reason, Vehicle }

// One line of the audit file. Its fare is the money that moved, which is negative if it was given
// back. That comes last, so a line that was cut short can't look whole. A waiver has no class.
pub data Entry {
  time: Moment,
  vehicle: Code,
  axles: Size,
  sensed: Code,
  charged: Code?,
  reason: Reason?,
  fare: Money,
}
  where (charged is none) == (reason is some(why) and why.purpose is :waiver),
    "must have either a class or a waiver's reason"

pub Entry is csv.Csv { is_saved = true }

// The line for a vehicle that has already paid `paid`, which is 0 if it's the first.
pub fn Entry.of(decision: Decision, paid: Money, time: Moment) -> Entry {
  claim result.records(decision, paid) and result.time == time

  Entry {
    time,
    vehicle: decision.vehicle.id,
    axles: decision.vehicle.axles,
    sensed: decision.vehicle.sensed.code,
    charged: decision.charged?.code,
    reason: decision.reason,
    fare: decision.fare() - paid,
  }
}

pub spec fn Entry.records(self, decision: Decision, paid: Money) -> Bool {
  @vehicle == decision.vehicle.id
    and @axles == decision.vehicle.axles
    and @sensed == decision.vehicle.sensed.code
    and @charged == decision.charged?.code
    and @reason == decision.reason
    and paid + @fare == decision.fare()
}

// What /same repeats of a line with a class other than its vehicle's sensed one.
pub data Correction { vehicle: Code, class: Code, reason: Reason? }
  where not (reason is some(why) and why.purpose is :waiver)

// Returns none for a waiver, or for a line with the sensed class.
pub fn Entry.correction(self) -> Correction? {
  class = try @charged
  if class == @sensed { none } else { Correction { vehicle: @vehicle, class, reason: @reason } }
}

pub fn header() -> Text { csv.column_names<Entry>().join(",") + "\n" }

pub fn Entry.line(self) -> Text {
  var writer = csv.Writer.for_programs(',', line_ending: :lf)
  writer.use_header(csv.column_names<Entry>())
  writer.write_record(self) catch e { panic("every field of an entry has a column: {e}") }
  writer.take_text()
}

// What a vehicle's lines come to. The reading and the class are those of the latest one, so
// it has no class if it stands waived.
pub data Standing {
  vehicle: Code,
  axles: Size,
  sensed: Code,
  charged: Code?,
  paid: Money,
  lines: Size,
}

// Whether the lines were written for that very reading, whatever was decided about it.
pub spec fn Standing.has_reading(self, vehicle: Vehicle) -> Bool {
  @vehicle == vehicle.id and vehicle.sensed.has_code(@sensed) and @axles == vehicle.axles
}

pub spec fn Standing.sums_up(self, entries: [Entry]) -> Bool {
  @paid == paid_by(@vehicle, entries)
    and @lines == lines_of(@vehicle, entries)
    and entries.filter(entry => entry.vehicle == @vehicle).last() is some(latest)
    and @axles == latest.axles
    and @sensed == latest.sensed
    and @charged == latest.charged
}

pub spec fn paid_by(vehicle: Str, entries: [Entry]) -> Money {
  entries.sum(entry => if entry.vehicle == vehicle { entry.fare } else { 0 })
}

pub spec fn lines_of(vehicle: Str, entries: [Entry]) -> Int {
  entries.count(entry => entry.vehicle == vehicle)
}

// A shift's entries, in the order of the file.
pub type Ledger {
  pub readonly entries: List<Entry> = [],
  pub readonly total: Money = 0,
  pub readonly by_vehicle: Map<Text, Standing> = Map(),
}
  claim @total == @entries.sum(entry => entry.fare)
  claim every entry in @entries { @by_vehicle.has(entry.vehicle) }
  claim every vehicle, standing in @by_vehicle {
    standing.vehicle == vehicle and standing.sums_up(@entries)
  }

pub spec fn Ledger.has_line_for(self, vehicle: Str) -> Bool {
  any entry in @entries { entry.vehicle == vehicle }
}

// Whether the vehicle's lines end in the decision's class and add up to its fare, or else end in a
// waiver and add up to nothing.
pub spec fn Ledger.has_settled(self, decision: Decision) -> Bool {
  paid = paid_by(decision.vehicle.id, @entries)
  @entries.last() is some(latest)
    and latest.vehicle == decision.vehicle.id
    and if decision.charged is some(class) {
      latest.charged == class.code and paid == class.fare
    } else {
      latest.charged is none and paid == 0
    }
}

// Whether every vehicle that `earlier` has is here too, with at least as many lines.
pub spec fn Ledger.covers(self, earlier: Ledger) -> Bool {
  every vehicle, standing in earlier.by_vehicle {
    @by_vehicle.get(vehicle) is some(now) and now.lines >= standing.lines
  }
}

pub table LedgerError | message: Str {
  not_audit_file      | "it doesn't start with an audit file's header"
  total_too_large     | "the shift total is too large to count"
}

pub LedgerError is Shown {
  fn text(self) -> Text { @message }
}

pub fn Ledger.new() -> Ledger { Ledger {} }

// The rows that a CSV reader finds in an audit file, or none if it can't be read.
pub spec fn rows_of(contents: [u8]) -> List<Entry>? {
  text = contents.utf8_lossy()
  if text.size <= Size.max_items() and csv.decode<Entry>(text, ',') returns rows {
    rows
  } else {
    none
  }
}

pub fn Ledger.parse(contents: [u8]) -> Ledger {
  // Every row counts, once.
  claim if succeeds { result.entries == rows_of(contents) }

  // New lines are written in the header's order, so no other order will do.
  text = contents.utf8_lossy()
  if csv.named_reader(text, ',').names != csv.column_names<Entry>() {
    fail LedgerError.not_audit_file
  }

  rows = csv.decode<Entry>(text, ',')
  var ledger = Ledger.new()
  for at, entry in rows {
    invariant ledger.entries == rows[..at]

    ledger.add(entry)
  }

  ledger
}

pub fn Ledger.add(edit self, entry: Entry) {
  claim @entries == if succeeds { old @entries + [entry] } else { old @entries }

  (total, standing) = @sums_with(entry)
  @total = total
  @entries.push(entry)
  @by_vehicle[entry.vehicle] = standing
}

// Returns what the total and the entry's vehicle would come to with this entry too.
pub fn Ledger.sums_with(self, entry: Entry) -> (Money, Standing) {
  Entry { vehicle, axles, sensed, charged, fare, .. } = entry
  var standing = Standing { vehicle, axles, sensed, charged, paid: fare, lines: 1 }
  if @by_vehicle.get(vehicle) is some(earlier) {
    standing.paid = earlier.paid.checked_add(fare) else fail LedgerError.total_too_large
    standing.lines = earlier.lines + 1
  }

  (@total.checked_add(fare) else fail LedgerError.total_too_large, standing)
}

// Returns none if the vehicle has no line.
pub fn Ledger.find(self, vehicle: Str) -> Standing? {
  claim (result is not none) == @has_line_for(vehicle)
  claim if result is some(standing) { standing.vehicle == vehicle and standing.sums_up(@entries) }

  @by_vehicle.get(vehicle)
}
