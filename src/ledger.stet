// The audit file's lines, and what they add up to.
import csv
import ./classes { Code, Fare, Money }
import ./rules { Decision, Reason }

// One line of the audit file. The fare comes last, so a line that was cut short can't look whole.
pub data Entry {
  time: Moment,
  vehicle: Code,
  axles: Size,
  sensed: Code,
  charged: Code,
  reason: Reason?,
  fare: Fare,
}

pub Entry is csv.Csv { is_saved = true }

pub fn Entry.of(decision: Decision, time: Moment) -> Entry {
  claim result.records(decision) and result.time == time

  Entry {
    time,
    vehicle: decision.vehicle.id,
    axles: decision.vehicle.axles,
    sensed: decision.vehicle.sensed.code,
    charged: decision.charged.code,
    reason: decision.reason,
    fare: decision.charged.fare,
  }
}

pub spec fn Entry.records(self, decision: Decision) -> Bool {
  @vehicle == decision.vehicle.id
    and @axles == decision.vehicle.axles
    and @sensed == decision.vehicle.sensed.code
    and @charged == decision.charged.code
    and @reason == decision.reason
    and @fare == decision.charged.fare
}

pub fn header() -> Text { csv.column_names<Entry>().join(",") + "\n" }

pub fn Entry.line(self) -> Text {
  var writer = csv.Writer.for_programs(',', line_ending: :lf)
  writer.use_header(csv.column_names<Entry>())
  writer.write_record(self) catch e { panic("every field of an entry has a column: {e}") }
  writer.take_text()
}

// A shift's entries, in the order of the file.
pub type Ledger {
  pub readonly entries: List<Entry> = [],
  pub readonly total: Money = 0,
  by_vehicle: Map<Text, Entry> = Map(),
}
  claim @total == @entries.sum(entry => entry.fare)
  claim every entry in @entries { @by_vehicle.has(entry.vehicle) }
  claim every vehicle, entry in @by_vehicle { entry.vehicle == vehicle and @entries.has(entry) }

pub spec fn Ledger.has_charged(self, vehicle: Str) -> Bool {
  any entry in @entries { entry.vehicle == vehicle }
}

// Whether every vehicle that `earlier` has is here too.
pub spec fn Ledger.covers(self, earlier: Ledger) -> Bool {
  every entry in earlier.entries { @has_charged(entry.vehicle) }
}

pub table LedgerError | message: Str {
  not_audit_file      | "it doesn't start with an audit file's header"
  total_too_large     | "the shift total is too large to count"
}

pub LedgerError is Shown {
  fn text(self) -> Text { @message }
}

pub fn Ledger.new() -> Ledger { Ledger {} }

// The rows that a CSV reader finds in an audit file, or none if it can't be read.
pub spec fn rows_of(contents: [u8]) -> List<Entry>? {
  text = contents.utf8_lossy()
  if text.size <= Size.max_items() and csv.decode<Entry>(text, ',') returns rows {
    rows
  } else {
    none
  }
}

pub fn Ledger.parse(contents: [u8]) -> Ledger {
  // Every row counts, once.
  claim if succeeds { result.entries == rows_of(contents) }

  // New lines are written in the header's order, so no other order will do.
  text = contents.utf8_lossy()
  if csv.named_reader(text, ',').names != csv.column_names<Entry>() {
    fail LedgerError.not_audit_file
  }

  rows = csv.decode<Entry>(text, ',')
  var ledger = Ledger.new()
  for at, entry in rows {
    invariant ledger.entries == rows[..at]

    ledger.add(entry)
  }

  ledger
}

pub fn Ledger.add(edit self, entry: Entry) {
  claim @entries == if succeeds { old @entries + [entry] } else { old @entries }

  @total = @total_with(entry)
  @entries.push(entry)
  @by_vehicle[entry.vehicle] = entry
}

// Returns what the total would be with this entry too.
pub fn Ledger.total_with(self, entry: Entry) -> Money {
  @total.checked_add(entry.fare) else fail LedgerError.total_too_large
}

// Returns the vehicle's entry, if it has been charged.
pub fn Ledger.find(self, vehicle: Str) -> Entry? {
  claim (result is not none) == @has_charged(vehicle)
  claim if result is some(entry) { entry.vehicle == vehicle and @entries.has(entry) }

  @by_vehicle.get(vehicle)
}

// Returns what has to be added to a file before the next line can be.
pub fn missing_ending(contents: [u8]) -> Text {
  if contents.is_empty() { header() } else if contents.ends_with("\n") { "" } else { "\n" }
}

// Returns the file as it is once it's ready for the next line.
pub fn mended(contents: [u8]) -> List<u8> {
  // It makes up no row.
  spec whole = without_unfinished_line(contents)
  claim if whole.is_empty() {
    result == header().bytes
  } else {
    result == whole or result == whole + ['\n']
  }

  kept = without_unfinished_line(contents)
  concat([kept, missing_ending(kept)])
}

// Returns the file without any last line that a crash left unfinished. Such a line is cut short, or
// after a power cut has zeros in it, and its fare was never shown as charged. A line that lacks
// only its line break is kept, since an editor may have saved the file that way.
pub fn without_unfinished_line(contents: [u8]) -> [u8] {
  claim result.is_prefix_of(contents)

  // A row is kept if anything was written after it, or if it has its line break and no zeros.
  claim every end, byte in contents {
    if byte == '\n' and any later in end + 1..contents.size { contents[later] != 0 } {
      end < result.size
    }
  }

  claim every end, byte in contents {
    if byte == '\n' and contents[..end].has('\n') and not contents[..end].has(0) {
      end < result.size
    }
  }

  written = contents[..(contents.find_last_where(byte => byte != 0) else -1) + 1]
  at = (written.strip_suffix("\n") else written).find_last('\n') else {
    return if is_unfinished_header(written) { [] } else { written }
  }

  last_line = written[at + 1..]
  is_finished = not last_line.has(0) and (last_line.ends_with("\n") or has_whole_fare(last_line))
  if is_finished { written } else { written[..at + 1] }
}

fn is_unfinished_header(line: [u8]) -> Bool {
  whole = header()
  if line == whole.bytes { return false }
  for at, byte in line {
    if byte != 0 and whole.get(at) != byte { return false }
  }

  true
}

fn has_whole_fare(line: [u8]) -> Bool {
  fare = line.split(',').get(csv.column_names<Entry>().size - 1) else return false
  fare.cut('.') is (_, some(cents)) and cents.size >= Money.places
}
