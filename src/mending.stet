// What a crash can leave at the end of the audit file, and how that's put right. audit.tests tries
// it by opening such files.
import csv
import ./classes { Code, Money }
import ./ledger { Entry }
import ./rules { Reason }

// How to make a file ready for its next line. The file is `kept` and then `unfinished`, which has
// to be cut off. `ending` then has to be added.
pub data Repair { kept: [u8], unfinished: [u8], ending: Text }

pub fn Repair.of(contents: [u8]) -> Repair {
  // It makes up no row.
  spec whole = without_unfinished_line(contents)
  claim if whole.is_empty() {
    result.mended() == ledger.header().bytes
  } else {
    result.mended() == whole or result.mended() == whole + ['\n']
  }

  kept = without_unfinished_line(contents)
  Repair { kept, unfinished: contents[kept.size..], ending: missing_ending(kept) }
}

// Returns the file as it is afterward.
pub fn Repair.mended(self) -> List<u8> { concat([@kept, @ending]) }

// Whether the unfinished line may be whole after all, given the entries that were read from the
// kept ones. A spreadsheet saves 4.50 as 4.5, so a short fare only points to a crash if the rest of
// the file is just as a console writes it.
pub fn Repair.is_in_doubt(self, entries: [Entry]) -> Bool {
  if @kept.is_empty() or @unfinished.has(0) { return false }
  reaches_fare = @unfinished.split(',').count() == csv.column_names<Entry>().size
  reaches_fare and @kept != (ledger.header() + entries.map(entry => entry.line()).join("")).bytes
}

fn missing_ending(kept: [u8]) -> Text {
  if kept.is_empty() { ledger.header() } else if kept.ends_with("\n") { "" } else { "\n" }
}

// Returns the file without any last line that a crash left unfinished. Such a line is cut short, or
// after a power cut has zeros in it, and its fare was never shown. A line that lacks
// only its line break is kept, since an editor may have saved the file that way.
fn without_unfinished_line(contents: [u8]) -> [u8] {
  claim result.is_prefix_of(contents)

  // A row is kept if anything was written after it, or if it has its line break and no zeros.
  claim every end, byte in contents {
    if byte == '\n' and any later in end + 1..contents.size { contents[later] != 0 } {
      end < result.size
    }
  }

  claim every end, byte in contents {
    if byte == '\n' and contents[..end].has('\n') and not contents[..end].has(0) {
      end < result.size
    }
  }

  written = contents[..(contents.find_last_where(byte => byte != 0) else -1) + 1]
  at = (written.strip_suffix("\n") else written).find_last('\n') else {
    return if is_unfinished_header(written) { [] } else { written }
  }

  last_line = written[at + 1..]
  is_finished = not last_line.has(0) and (last_line.ends_with("\n") or not is_cut_short(last_line))
  if is_finished { written } else { written[..at + 1] }
}

fn is_unfinished_header(line: [u8]) -> Bool {
  whole = ledger.header()
  if line == whole.bytes { return false }
  for at, byte in line {
    if byte != 0 and whole.get(at) != byte { return false }
  }

  true
}

// Whether the line could be the start of one that a console writes, short of its whole fare.
fn is_cut_short(line: [u8]) -> Bool {
  for column, cell in line.split(',').list() {
    is_start = match csv.column_names<Entry>().get(column) else return false {
      "time" => starts_time(cell)
      "axles" => is_digits(cell)
      "reason" => Reason.all.any(reason => reason.name.bytes.starts_with(cell))
      "fare" => starts_fare(cell)
      else => cell.is_empty() or Code.of(cell.utf8_lossy()) is not none
    }

    if not is_start { return false }
  }

  true
}

fn starts_time(cell: [u8]) -> Bool {
  shape = cell.map(byte => if byte.is_digit() { u8('0') } else { byte })
  "0000-00-00T00:00:00.000Z".bytes.starts_with(shape)
    or "0000-00-00T00:00:00.000000Z".bytes.starts_with(shape)
}

fn starts_fare(cell: [u8]) -> Bool {
  (whole, cents) = (cell.strip_prefix("-") else cell).cut('.')
  places = cents else []
  is_digits(whole) and is_digits(places) and places.size < Money.places
}

fn is_digits(cell: [u8]) -> Bool { cell.all(byte => byte.is_digit()) }
