import io
import printf
import system { FakeDisk }
import ./fixtures { class, vehicle }
import ./main { audited_on_fake_disk }

with Fs, Disk, FileInfo, FileControl = FakeDisk.new()

const path: Path = "shift.csv"

fn confirmed(id: classes.Code, code: Str) -> Decision {
  Decision.new(vehicle(id, code, 2), class(code), none)
}

fn charge(id: classes.Code, code: Str) -> Entry {
  :written(entry) = Audit.append(confirmed(id, code)) else panic("the line wasn't written")
  entry
}

fn waived(id: classes.Code) -> Decision { Decision.waiver(vehicle(id, "CAR", 2), :unpaid) }

fn raised(id: classes.Code, code: Str) -> Decision {
  Decision.new(vehicle(id, "CAR", 2), class(code), none)
}

fn change(decision: Decision) -> Entry {
  :found(seen) = Audit.find(decision.vehicle.id) else panic("the vehicle has a line")
  :written(entry) = Audit.amend(seen, decision) else panic("the line wasn't written")
  entry
}

const first_car = Standing {
  vehicle: "1",
  axles: 2,
  sensed: "CAR",
  charged: "CAR",
  paid: 3,
  lines: 1,
}

test "a new file has just the header" with Audit = AuditFile.open(path) {
  expect io.read_text(path) == ledger.header()
  expect Audit.summarize() == :summary(Summary { vehicles: 0, total: 0 })
}

test "written lines survive a power cut" with Audit = AuditFile.open(path) {
  lines = charge("1", "CAR").line() + charge("2", "BUS").line()
  Disk.restart(each(0..10))
  expect io.read_text(path) == ledger.header() + lines
  expect Audit.summarize() == :summary(Summary { vehicles: 2, total: 9 })
}

test "a vehicle that another console charged isn't charged again"
    with Audit = AuditFile.open(path) {
  expect Audit.find("1") == :not_found
  entry = with Audit = AuditFile.open(path) { charge("1", "CAR") }
  expect Audit.append(confirmed("1", "BUS")) == :already_recorded(first_car)
  expect Audit.find("1") == :found(first_car)
  expect io.read_text(path) == ledger.header() + entry.line()
}

test "the total follows an edit to the file" with Audit = AuditFile.open(path) {
  _ = charge("1", "CAR")
  Fs.files["shift.csv"] = io.read(path).replace("3.00", "2.00")
  expect Audit.summarize() == :summary(Summary { vehicles: 1, total: 2 })
}

test "each change adds a line with the money that moved, which survives a power cut"
    with Audit = AuditFile.open(path) {
  _ = charge("1", "CAR")
  for decision in [raised("1", "BUS"), waived("1"), raised("1", "CARTR")] { _ = change(decision) }
  Disk.restart(each(0..10))
  expect audited_on_fake_disk()
    == ["1,2,CAR,CAR,,3.00", "1,2,CAR,BUS,,3.00", "1,2,CAR,,unpaid,-6.00", "1,2,CAR,CARTR,,4.50"]
  expect Audit.summarize() == :summary(Summary { vehicles: 1, total: 4.5 })
}

test "nothing is written if another console has changed the vehicle, even if it changed it back"
    with Audit = AuditFile.open(path) {
  _ = charge("1", "CAR")
  with Audit = AuditFile.open(path) {
    _ = change(waived("1"))
    if each(true, false) { _ = change(raised("1", "CAR")) }
  }

  before = io.read_text(path)
  expect Audit.amend(first_car, waived("1")) == :changed_elsewhere
  expect io.read_text(path) == before
}

test "nothing is given back on the strength of a fare that has since been edited"
    with Audit = AuditFile.open(path) {
  _ = charge("1", "CAR")
  io.save(path, io.read(path).replace(",3.00", ",2.00"))
  expect Audit.amend(first_car, waived("1")) == :changed_elsewhere
  expect change(waived("1")).fare == -2
}

test "another vehicle's line doesn't hold up a change" with Audit = AuditFile.open(path) {
  _ = charge("1", "CAR")
  _ = with Audit = AuditFile.open(path) { charge("2", "CAR") }
  expect Audit.amend(first_car, waived("1")) is :written(_)
}

test "the last correction is the latest charge or change to a class that wasn't sensed"
    with Audit = AuditFile.open(path) {
  _ = charge("1", "CAR")
  expect Audit.last_correction() is none
  _ = Audit.append(Decision.new(vehicle("2", "BUS", 2), class("CAR"), :permit))
  expect Audit.last_correction() == Correction { vehicle: "2", class: "CAR", reason: :permit }
  _ = change(raised("1", "BUS"))
  expect Audit.last_correction() == Correction { vehicle: "1", class: "BUS", reason: none }

  _ = charge("3", "CAR")
  _ = Audit.append(waived("4"))
  for decision in [confirmed("1", "CAR"), waived("1")] { _ = change(decision) }
  expect Audit.last_correction() == Correction { vehicle: "1", class: "BUS", reason: none }
}

test "a correction that this console didn't write isn't its last one"
    with Audit = AuditFile.open(path) {
  _ = with Audit = AuditFile.open(path) { Audit.append(raised("1", "BUS")) }
  expect Audit.append(raised("1", "TRUCK")) is :already_recorded(_)
  expect Audit.amend(first_car, raised("1", "TRUCK")) == :changed_elsewhere
  Fs.free_bytes = 0
  expect Audit.append(raised("2", "TRUCK")) is :failed(_)
  expect Audit.last_correction() is none
}

test "with no id, the vehicle on the last line is found, whoever wrote that"
    with Audit = AuditFile.open(path) {
  expect Audit.find(none) == :not_found
  for id in ["1", "2"] { _ = charge(classes.Code(id), "CAR") }
  expect Audit.find(none) is :found(Standing { vehicle: "2", .. })
  _ = with Audit = AuditFile.open(path) { change(waived("1")) }
  expect Audit.find(none) is :found(Standing { vehicle: "1", lines: 2, .. })
}

// Checks that every operation fails, however often it's tried.
fn expect_refused(error: AuditError) {
  for _ in 0..2 {
    expect Audit.find("1") == :failed("{error}")
    expect Audit.append(confirmed("1", "CAR")) == :failed("{error}")
    expect Audit.amend(first_car, waived("1")) == :failed("{error}")
    expect Audit.summarize() == :failed("{error}")
  }
}

test "a file that's moved away isn't started again, and can be put back"
    with Audit = AuditFile.open(path) {
  _ = charge("1", "CAR")
  io.rename(path, "moved.csv")
  expect_refused(:gone)
  expect not io.exists(path)

  io.rename("moved.csv", path)
  expect Audit.find("1") == :found(first_car)
}

test "a file that's moved away is missed even if this console has charged nobody"
    with Audit = AuditFile.open(path) {
  _ = with Audit = AuditFile.open(path) { charge("1", "CAR") }
  io.rename(path, "moved.csv")
  expect_refused(:gone)
}

test "a file that has lost a charged vehicle is refused, and left alone"
    with Audit = AuditFile.open(path) {
  (other, lost) = (charge("2", "BUS").line(), charge("1", "CAR").line())
  rest = ledger.header() + other
  (contents, vehicle_id) = each(
    ("", "2"),
    (ledger.header(), "2"),
    (rest, "1"),
    (rest + lost.first_bytes(lost.size - 2), "1"),
    (rest + lost.replace(",1,", ",3,"), "1"),
  )
  io.save(path, contents)
  expect_refused(:line_lost(vehicle_id))
  expect io.read_text(path) == contents
}

test "a file that's replaced by a copy is still the shift's" with Audit = AuditFile.open(path) {
  line = charge("1", "CAR").line()
  io.save(path, io.read(path))
  next_line = charge("2", "BUS").line()
  expect io.read_text(path) == ledger.header() + line + next_line
}

test "a line that couldn't be written doesn't count" with Audit = AuditFile.open(path) {
  Fs.free_bytes = each(0, 10)
  expect Audit.append(confirmed("1", "CAR")) is :failed(_)
  expect Audit.find("1") == :not_found
  expect io.read_text(path) == ledger.header()
}

test "a fare that the total can't hold isn't written" with Audit = AuditFile.open(path) {
  line = charge("1", "CAR").line()
  dear = classes.Class { ..class("CAR"), fare: Money.units(Int.max_value()) }
  expect Audit.append(Decision.new(vehicle("2", "CAR", 2), dear, none))
    == :failed("the shift total is too large to count")
  expect io.read_text(path) == ledger.header() + line
}

test "a change that couldn't be written doesn't count" with Audit = AuditFile.open(path) {
  line = charge("1", "CAR").line()
  Fs.free_bytes = each(0, 10, 44)
  expect Audit.amend(first_car, waived("1")) is :failed(_)
  expect Audit.find("1") == :found(first_car)
  expect io.read_text(path) == ledger.header() + line
}

type Id = a | b | c

type Step =
  | charge(console: Bool, id: Id)
  | change(console: Bool, id: Id)
  | total(console: Bool)
  | delete_lines(id: Id)
  | delete_last_line
  | move_away_or_back

type Steps = List<Step> where it.size <= 16

// Returns each line's cells, without the program's reader.
fn cells_in(name: Path) -> List<List<Text>> {
  io.read_text(name).lines()[1..].map(line => line.split(',').map(cell => copy cell))
}

// Returns the vehicle of each line.
fn ids_in(name: Path) -> List<Text> { cells_in(name).map(cells => copy cells[1]) }

fn has_lost_any(ids: [Text], seen: [Text]) -> Bool {
  seen.any(id => ids.count(other => other == id) < seen.count(other => other == id))
}

test "however the file is meddled with, no console charges twice, and each total is the file's" (
  steps: Steps,
) {
  var consoles = [AuditFile.open(path), AuditFile.open(path)]
  var seen = [List<Text>(), List<Text>()], is_away = false
  for step in steps {
    current: Path = if is_away { "moved.csv" } else { path }
    before = io.read_text(current)
    in_file = ids_in(current)
    match step {
      :charge(console, id) => {
        at = if console { 1 } else { 0 }
        answer = consoles[at].append(confirmed(classes.Code(id.name), "CARTR"))
        if is_away or has_lost_any(in_file, seen[at]) {
          expect answer is :failed(_) and io.read_text(current) == before
          continue
        }

        if in_file.has(id.name) {
          expect answer is :already_recorded(_) and io.read_text(current) == before
        } else {
          expect answer is :written(entry) and io.read_text(current) == before + entry.line()
        }

        seen[at] = ids_in(current)
      }
      :change(console, id) => {
        at = if console { 1 } else { 0 }
        found = consoles[at].find(id.name)
        if is_away or has_lost_any(in_file, seen[at]) {
          expect found is :failed(_)
          continue
        }

        expect (found is :found(_)) == in_file.has(id.name)
        if found is :found(standing) {
          code = classes.Code(id.name)
          is_waived = in_file.count(other => other == code) % 2 == 0
          (decision, due) = if is_waived {
            (raised(code, "CARTR"), Money(4.5))
          } else {
            (waived(code), Money(-4.5))
          }

          expect consoles[at].amend(standing, decision) is :written(entry)
            and entry.fare == due
            and io.read_text(current) == before + entry.line()
        }

        seen[at] = ids_in(current)
      }
      :total(console) => {
        at = if console { 1 } else { 0 }
        answer = consoles[at].summarize()
        if is_away or has_lost_any(in_file, seen[at]) {
          expect answer is :failed(_)
          continue
        }

        cents =
          cells_in(current).sum(cells => cells[6].replace(".", "").to_int() else panic("a fare"))
        latest_class = Map.of(cells_in(current), cells => (copy cells[1], copy cells[4]))
        expect answer == :summary(Summary {
          vehicles: latest_class.count((_, code) => code != ""),
          waived: latest_class.count((_, code) => code == ""),
          total: Money.units(cents),
        })

        seen[at] = in_file
      }
      :delete_lines(id) => {
        kept = before.lines().filter(line => not line.contains(",{id.name},"))
        io.save(current, kept.join("\n") + "\n")
      }
      :delete_last_line => if not in_file.is_empty() {
        io.save(current, before.lines()[..in_file.size].join("\n") + "\n")
      }
      :move_away_or_back => {
        io.rename(current, if is_away { path } else { "moved.csv" })
        is_away = not is_away
      }
    }
  }
}

const first: Str = "2027-01-07T09:00:00.000Z,1,2,CAR,CAR,,3.00\n"
const second: Str = "2027-01-07T09:01:00.000Z,2,5,HEAVY,HEAVY,,14.00\n"
const refund: Str = "2027-01-07T09:02:00.000Z,1,2,CAR,MOTO,permit,-1.50\n"
const waiver: Str = "2027-01-07T09:03:00.000Z,1,2,CAR,,no_vehicle,-3.00\n"

// Returns what the file holds once it has been opened.
fn reopened(contents: [u8]) -> Text {
  io.save(path, contents)
  _ = AuditFile.open(path)
  io.read_text(path)
}

test "a line that was cut short is removed" {
  whole = ledger.header() + first
  line = each(second, refund, waiver)
  torn = line.first_bytes(each(0..line.size - 1))
  expect reopened(concat([whole, torn, List.filled(each(0, 5), u8(0))])) == whole
}

test "a last line with zeros in it is removed" {
  var torn = copy second.bytes
  torn[each(0..second.size - 1)] = 0
  expect reopened(concat([ledger.header(), first, torn])) == ledger.header() + first
}

test "a line that lacks only its line break is kept" {
  whole = ledger.header() + first + each(second, refund, waiver)
  expect reopened(whole.trim_end()) == whole
}

test "a header that was cut short is written again" {
  header = ledger.header()
  expect reopened(header.first_bytes(each(0..=header.size))) == header
  expect reopened(concat([[u8(0); 4], header.bytes[4..]])) == header
}

test "a file that's damaged or isn't an audit file is left alone" {
  contents =
    each("a note", "a note\nand more", "{ledger.header()}oops\n", "{ledger.header()}\0\n{first}")
  expect reopened(contents) fails _
  expect io.read_text(path) == contents
}

test "a file in which a vehicle has paid less than nothing is damaged, whatever its total" {
  contents = ledger.header()
    + second
    + each(first.replace("3.00", "-3.00"), first + refund.replace("1.50", "3.01"))
  expect reopened(contents) fails AuditError.paid_less_than_nothing("1")
  expect io.read_text(path) == contents
}

test "a file that has lost either a charge's line or a change's is refused, and left alone" {
  io.save(path, ledger.header() + first + refund)
  with Audit = AuditFile.open(path) {
    contents = ledger.header() + each(first, refund, first + second, first + refund.first_bytes(49))
    io.save(path, contents)
    expect_refused(:line_lost("1"))
    expect io.read_text(path) == contents
  }
}

test "a last line that a person or a spreadsheet saved without a line break isn't removed" {
  contents = each(
    (ledger.header() + first + second).replace(".00\n", "\n").trim_end().replace("\n", "\r\n"),
    ledger.header() + first + second.replace(",,", ",").trim_end(),
    "{ledger.header()}{first}Checked by Ann",
  )
  expect reopened(contents) fails _
  expect io.read_text(path) == contents
}

test "a short fare in a spreadsheet's file counts once its line has been ended" {
  saved = (ledger.header() + first + second).replace(".00\n", "\r\n")
  expect reopened(saved.trim_end()) fails AuditError.last_line_in_doubt
  expect reopened(saved) == saved
  expect AuditFile.open(path).known.total == 17
}

data Row { id: u8, axles: u8, reason: rules.Reason?, cents: u16, micros: u32 }

type Rows = List<Row> where 1 <= it.size <= 3

// Returns the file that a console would have written.
fn file_of(rows: [Row]) -> Text {
  lines = rows.map(
    made => Entry {
      time: Moment.epoch() + 1us * Int(made.micros),
      vehicle: classes.Code("V-{made.id}"),
      axles: made.axles,
      sensed: "TRUCK",
      charged: fixtures.car_unless_waived(made.reason),
      reason: made.reason,
      fare: Money.units(made.cents),
    }.line()
  )
  ledger.header() + lines.join("")
}

// What a person, an editor or a spreadsheet may do to the file, besides dropping its last line
// break.
data Edits {
  drops_trailing_zeros: Bool,
  respells_times: Bool,
  drops_last_comma: Bool,
  note: Text?,
  uses_cr_lf: Bool,
  adds_byte_order_mark: Bool,
}

fn edited(written: Str, edits: Edits) -> Text {
  var text = copy written
  if edits.drops_trailing_zeros { text = text.replace("0\n", "\n").replace(".0\n", "\n") }
  if edits.respells_times { text = text.replace("-01T", "-01 ") }
  if edits.drops_last_comma and text.cut_last(',') is (before, some(after)) {
    text = "{before}{after}"
  }

  if edits.note is some(note) { text += "Note: {printf.replace_control_chars(note)}\n" }
  text = text.lines().join(if edits.uses_cr_lf { "\r\n" } else { "\n" })
  if edits.adds_byte_order_mark { "\u{feff}{text}" } else { text }
}

test "opening removes nothing, unless a crash could have left the file just as it is" (
  rows: Rows,
  edits: Edits,
) {
  written = file_of(rows)
  saved = edited(written, edits)
  if written.starts_with(saved) { return }

  _ = reopened(saved) catch _ {}
  expect io.read_text(path).starts_with(saved)
}

test "wherever a crash cuts a line, opening removes it and no other" (rows: Rows, lost: u8) {
  (earlier, written) = (file_of(rows[..rows.size - 1]), file_of(rows))
  kept = Int(lost) % (written.size - earlier.size - 1)
  expect reopened(written.first_bytes(earlier.size + kept)) == earlier
}
