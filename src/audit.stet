// The shift's audit file, which is the only record of what has been charged or waived.
import io
import ./classes { Code, Money }
import ./ledger { Correction, Entry, Ledger, Standing }
import ./mending { Repair }
import ./rules { Decision }

// `vehicles` leaves out those that stand waived.
pub data Summary { vehicles: Size, waived: Size = 0, total: Money }

pub port Audit {
  // `written` means that the line is on the disk. This is only for a vehicle's first line.
  append(decision: Decision) keeps within forever
    -> written(Entry) | already_recorded(Standing) | failed(Text)

  // Adds a line for the difference between `seen` and the decision, if the vehicle still stands so.
  amend(seen: Standing, decision: Decision) keeps within forever
    -> written(Entry) | changed_elsewhere | failed(Text)

  // With no id, this finds the vehicle on the file's last line.
  find(vehicle: Str?) within forever -> found(Standing) | not_found | failed(Text)
  summarize() within forever -> summary(Summary) | failed(Text)

  // The latest one that this console has written since it started, whatever else the file has.
  last_correction() -> Correction?
}

// `known` is what the file held after the last turn that worked. It saves reading the file while
// `bookmark` shows that it hasn't changed, and otherwise says which lines must still be there. A
// turn that fails leaves no bookmark. `corrected` is the last correction that this console wrote.
pub type AuditFile { path: Path, known: Ledger, bookmark: io.Bookmark?, corrected: Correction? }
  // Whatever happens to the file, a line that was written or read there is never forgotten.
  claim every method { @path == old @path and @known.covers(old @known) }
  claim every method {
    every load(_, _) returned loaded { @known.covers(loaded) }
  }
  // A correction is remembered only once its line has been stored.
  claim every method {
    @corrected == old @corrected
      or any store(_, entry) returned _ { @corrected == entry.correction() }
  }

// Whether `now` is the last correction once the decision has been written, if `before` was.
spec fn is_last_correction(now: Correction?, before: Correction?, decision: Decision) -> Bool {
  if decision.charged is some(class) and class.code != decision.vehicle.sensed.code {
    now == Correction { vehicle: decision.vehicle.id, class: class.code, reason: decision.reason }
  } else {
    now == before
  }
}

pub type AuditError =
  | gone
  | line_lost(vehicle: Code)
  | paid_less_than_nothing(vehicle: Code)
  | last_line_in_doubt

pub AuditError is Shown {
  fn text(self) -> Text {
    match self {
      :gone => "it has been moved or removed. Put it back before you restart"
      :line_lost(vehicle) =>
        "it has lost vehicle {vehicle}'s line. Put that back before you restart"
      :paid_less_than_nothing(vehicle) => "vehicle {vehicle}'s lines add up to less than nothing"
      :last_line_in_doubt =>
        "its last line may be cut short. Check the fare there, and end it with a line break"
    }
  }
}

// Creates the file if it's missing, and fails if it's damaged or can't be written.
pub fn AuditFile.open(take path: Path) -> AuditFile {
  claim if succeeds {
    result.path == old path
      and last load(read_log, _) returned loaded
      and read_log.file.name == result.path.display()
      and result.known.entries == loaded.entries
      and result.corrected is none
  }

  var log = io.open_appender(path)
  known = load(edit log, Ledger.new())
  AuditFile { path, known, bookmark: log.into_bookmark(), corrected: none }
}

pub AuditFile is Audit {
  fn append(edit self, decision: Decision) -> Audit.append {
    claim if result is :written(entry) {
      entry.records(decision, 0) and store(entry: entry) returned _ and @known.entries.has(entry)
    }

    claim if result is :written(_) { @known.has_settled(decision) }
    claim if result is :written(_) { is_last_correction(@corrected, old @corrected, decision) }

    claim if result is :already_recorded(standing) {
      standing.vehicle == decision.vehicle.id and standing.sums_up(@known.entries)
    }

    // At most one line is added. It's this decision's, and goes in the audit file, and its vehicle
    // is neither one that was known nor one that has just been read from the file.
    claim store.calls.size <= 1
    claim before store(log, entry) {
      entry.records(decision, 0)
        and log.file.name == (old @path).display()
        and not (old @known).has_line_for(entry.vehicle)
        and every load(_, _) returned loaded { not loaded.has_line_for(entry.vehicle) }
    }

    // The file is read again unless it hasn't changed since the last turn.
    claim before store(log, _) { log.change is :same or load returned _ }

    {
      log = @begin_turn()
      if @known.find(decision.vehicle.id) is some(earlier) { return :already_recorded(earlier) }
      :written(@finish_turn(log, Entry.of(decision, 0, Clock.now())))
    } catch e {
      :failed("{e}")
    }
  }

  fn amend(edit self, seen: Standing, decision: Decision) -> Audit.amend {
    claim if result is :written(entry) {
      entry.records(decision, seen.paid)
        and store(entry: entry) returned _
        and @known.entries.has(entry)
    }

    // The vehicle ends up having paid its new fare, and never gets back more than it had paid.
    claim if result is :written(entry) { @known.has_settled(decision) and -entry.fare <= seen.paid }

    claim if result is :written(_) { is_last_correction(@corrected, old @corrected, decision) }

    // A change is only turned down if the vehicle no longer stands as it did.
    claim if result is :changed_elsewhere {
      store never called and @known.find(decision.vehicle.id) != seen
    }

    // At most one line is added. It's this decision's, and goes in the audit file, where `seen` is
    // still what the vehicle's lines come to.
    claim store.calls.size <= 1
    claim before store(log, entry) {
      entry.records(decision, seen.paid)
        and log.file.name == (old @path).display()
        and seen.vehicle == entry.vehicle
        and if last load(_, _) returned loaded {
          seen.sums_up(loaded.entries)
        } else {
          log.change is :same and seen.sums_up((old @known).entries)
        }
    }

    {
      log = @begin_turn()
      if @known.find(decision.vehicle.id) != seen { return :changed_elsewhere }
      :written(@finish_turn(log, Entry.of(decision, seen.paid, Clock.now())))
    } catch e {
      :failed("{e}")
    }
  }

  fn find(edit self, vehicle: Str?) -> Audit.find {
    claim if result is :found(standing) {
      standing.vehicle == (vehicle else @known.entries.last()?.vehicle)
        and standing.sums_up(@known.entries)
    }

    claim if result is :not_found {
      if vehicle is some(id) { not @known.has_line_for(id) } else { @known.entries.is_empty() }
    }

    @refresh() catch e { return :failed("{e}") }
    id = vehicle else @known.entries.last()?.vehicle else return :not_found
    if @known.find(id) is some(standing) { :found(standing) } else { :not_found }
  }

  fn summarize(edit self) -> Audit.summarize {
    // The total is that of the rows that this very call read from the audit file.
    claim result is :summary(_) | :failed(_)
    claim if result is :summary(summary) {
      last io.File.read_all(file, _) returned found
        and file.name == @path.display()
        and ledger.rows_of(Repair.of(found).mended()) is some(rows)
        and summary.total == rows.sum(row => row.fare)
        and @known.entries == rows
    }

    // Each vehicle in those rows is counted once, by its latest line.
    claim if result is :summary(summary) {
      summary.vehicles + summary.waived == @known.by_vehicle.size
        and summary.waived == @known.by_vehicle.count((_, standing) => standing.charged is none)
    }

    @bookmark = none  // A bookmark can miss an edit that keeps the size, so read the file itself.
    @refresh() catch e { return :failed("{e}") }
    waived = @known.by_vehicle.count((_, standing) => standing.charged is none)
    :summary(Summary { vehicles: @known.by_vehicle.size - waived, waived, total: @known.total })
  }

  fn last_correction(self) -> Correction? {
    claim result == @corrected

    @corrected
  }
}

fn AuditFile.finish_turn(edit self, take log: io.Appender, take entry: Entry) -> Entry {
  _ = @known.sums_with(entry)  // A fare that the total can't hold isn't written.
  store(edit log, entry)
  @known.add(entry)
  if entry.correction() is some(correction) { @corrected = correction }
  @bookmark = log.into_bookmark()
  entry
}

fn store(edit log: io.Appender, entry: Entry) {
  claim if succeeds {
    log.added == old log.added + entry.line().bytes and log.synced_size == log.size
  }

  log.add(entry.line())
  log.sync()
}

fn AuditFile.refresh(edit self) { @bookmark = @begin_turn().into_bookmark() }

// Locks the file until the result is dropped, and brings `known` up to date.
fn AuditFile.begin_turn(edit self) -> io.Appender {
  bookmark = @bookmark.take()
  must_read = bookmark is none

  // Otherwise `open_appender` would make a new file in its place.
  if io.stat(@path) is none { fail AuditError.gone }
  var log = io.open_appender(@path, bookmark)
  if must_read or log.change is not :same { @known = load(edit log, @known) }
  log
}

// Reads the file, and makes it ready for the next line. A file that's refused is left as it was.
fn load(edit log: io.Appender, earlier: Ledger) -> Ledger {
  proved require log.added.is_empty()

  // The entries are the rows of the file as this leaves it, and all of that is on the disk.
  claim if succeeds {
    last io.File.read_all(file, _) returned found
      and file.name == (old log).file.name
      and result.entries == ledger.rows_of(Repair.of(found).mended())
      and if found.size == old log.size { log.contents(found) == Repair.of(found).mended() }
  }

  claim if succeeds { log.synced_size == log.size and result.covers(earlier) }
  claim if succeeds {
    every _, standing in result.by_vehicle { standing.paid >= 0 }
  }

  contents = log.file.read_all()
  repair = Repair.of(contents)
  loaded = Ledger.parse(repair.mended())
  if repair.is_in_doubt(loaded.entries) { fail AuditError.last_line_in_doubt }
  refuse_lost_lines(loaded, earlier)
  refuse_negative_sums(loaded)
  mend(edit log, repair)
  loaded
}

fn refuse_lost_lines(loaded: Ledger, earlier: Ledger) {
  for vehicle, known in earlier.by_vehicle {
    is_kept = loaded.by_vehicle.get(vehicle) is some(now) and now.lines >= known.lines
    if not is_kept { fail AuditError.line_lost(known.vehicle) }
  }
}

fn refuse_negative_sums(loaded: Ledger) {
  for _, standing in loaded.by_vehicle {
    if standing.paid < 0 { fail AuditError.paid_less_than_nothing(standing.vehicle) }
  }
}

fn mend(edit log: io.Appender, repair: Repair) {
  if not repair.unfinished.is_empty() {
    log.cut_to(repair.kept.size)
    log.sync()  // Otherwise a power cut could mix the removed bytes with the next ones.
    removed = repair.unfinished.utf8_lossy()
    Log.line("booth: removed an unfinished line from the audit file: {removed}")
  }

  if not repair.ending.is_empty() { log.add(repair.ending) }

  // A console that was killed may not have synced its last line, which is about to count as
  // recorded.
  log.sync()
}
