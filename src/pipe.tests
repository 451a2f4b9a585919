// These tests have the sensors on a fake named pipe.
import system { FakeStdin, OpenFile }
import ./attendant { Attendant }
import ./audit { Audit, AuditFile }
import ./feed { Feed, FeedResult }
import ./fixtures
import ./main as program { save_lane }
import ./sensors { BadReading }
import ./shift
import ./terminal_console { TerminalConsole }

with program

type ReadSize = Int where 1 <= it <= 40

// What a read finds once it has had all that the sensors wrote.
type Afterward = silence | end | error

// Makes "feed" a pipe, which gives at most `read_size` bytes to each read, after `delay`.
type FakePipe { unread: List<u8>, read_size: ReadSize, afterward: Afterward, delay: Duration = 0s }

fn is_feed(file: OpenFile) -> Bool {
  Disk.stat_file(file) is :ok(stat)
    and Fs.stat_path(:path("feed")) is :ok(named)
    and stat.is_same_file(named)
}

FakePipe is Disk {
  fn stat_file(self, file: OpenFile) -> Disk.stat_file {
    answer = Disk.stat_file(file)
    if is_feed(file) and answer is :ok(stat) { return :ok(system.Stat { ..stat, kind: :pipe }) }
    answer
  }

  fn size(self, file: OpenFile) -> Disk.size {
    if is_feed(file) { :failed(:invalid) } else { Disk.size(file) }
  }

  fn read_at_yielding(
    edit self,
    file: OpenFile,
    at: Int,
    edit into: [u8],
  ) -> Disk.read_at_yielding {
    if not is_feed(file) { return Disk.read_at_yielding(file, at, edit into) }
    if @delay > 0s and tasks.sleep(@delay) is not :woke { return :timed_out }
    if @unread.is_empty() {
      return match @afterward {
        :silence => :timed_out
        :end => :ok(0)
        :error => :failed(:other)
      }
    }

    count = min(@read_size, min(into.size, @unread.size))
    for index in 0..count { into[index] = @unread[index] }
    @unread.remove_range(0, count)
    :ok(count)
  }

  forward open,
    open_like,
    open_to_change,
    open_above,
    save_target,
    draft,
    draft_in_turn,
    draft_like,
    create_to_replace,
    publish,
    copy_range,
    read_at,
    write_at,
    sync,
    sync_yielding,
    resize,
    reserve,
    truncate_and_reopen,
    lock,
    is_locked,
    sync_parent,
    unlink,
    keep_open,
    free_space,
    close,
    real_path
}

// Returns the lines that a feed gives for a pipe with these bytes, and how it ends.
fn through_pipe(contents: [u8]) -> (List<List<u8>>, FeedResult) {
  save_lane("")
  with Disk = FakePipe { unread: contents, read_size: 40, afterward: :end } {
    var feed = Feed.open("feed"), lines = List<List<u8>>()
    loop {
      heard = feed.read()
      :line(line) = heard else return (lines, heard)
      lines.push(line)
    }
  }
}

const half_line = FeedResult.failed("they stopped in the middle of a line")

test "sensors that die in the middle of an axle count don't give a reading" {
  expect through_pipe("1 CAR 2\n2 HEAVY 1") == ([copy "1 CAR 2".bytes], half_line)
}

test "a pipe gives just the lines that were ended, and says if there was more" (
  readings: List<(u8, u8)>,
  cut: u16,
) {
  written = readings.map(((id, axles)) => "{id} CAR {axles}\n").join("")
  received = written.first_bytes(Int(cut) % (written.size + 1))
  (lines, ending) = through_pipe(received)
  expect lines == written.lines()[..received.count("\n")].map(line => copy line.bytes)
  expect ending == if received.is_empty() or received.ends_with("\n") { :ended } else { half_line }
}

// `verdicts` are the lines that were shown, other than the help and the questions.
data Run { exit_code: u8, verdicts: List<Text>, unread: List<u8> }

fn run_on(take pipe: FakePipe, answers: Str) -> Run {
  save_lane("")
  with Stdin = FakeStdin.new(answers), Disk = take pipe {
    exit_code = program.main()
    verdicts = Stdout.out.utf8_lossy()
      .lines()
      .filter(line => not ["Press ", "Vehicle ", "Class "].any(start => line.starts_with(start)))
      .map(line => copy line)
    Run { exit_code, verdicts, unread: Disk.unread }
  }
}

test "a line is listed as it was written, but for its line break and control characters" {
  unread = concat(["1 CAR 2\r\n\r\n  2  bus 2 \n\u{feff}\n3\u{1b}[2J\r", [u8(0xff)], "\n4 HEA"])
  expect run_on(FakePipe { unread, read_size: 40, afterward: each(Afterward.all) }, "").verdicts
    == [
      "LEFT WAITING: 1 CAR 2",
      "LEFT WAITING:   2  bus 2 ",
      "LEFT WAITING: 3\u{fffd}[2J\u{fffd}\u{fffd}",
      "LEFT WAITING: 4 HEA (cut short)",
      "Shift total: 0.00 from 0 vehicles",
    ]
}

test "a vehicle that was put off for a fix is listed if the console stops during it" {
  unread = "1 CAR 2\n2 CAR 2\n3 CAR 2\n".bytes
  run = run_on(FakePipe { unread, read_size: 40, afterward: :silence }, "\n/fix\n/quit\n")
  expect run.verdicts[3..]
    == ["LEFT WAITING: 2 CAR 2", "LEFT WAITING: 3 CAR 2", "Shift total: 3.00 from 1 vehicle"]
}

// Enters /quit at the very moment that a vehicle arrives in the empty lane.
type LeavingAttendant {}

LeavingAttendant is Attendant {
  fn listen(self) -> Attendant.listen {
    _ = tasks.sleep(forever)
    :typed("/quit")
  }

  forward drop_typed_lines, ask_class, ask_reason, confirm, show
}

test "a line that arrives together with /quit is listed"
    with Stdin = FakeStdin.new(""), Attendant = TerminalConsole.new(fixtures.lane()) {
  save_lane("")
  slow = FakePipe { unread: "1 CAR 2\n".bytes, read_size: 40, afterward: :silence, delay: 1s }
  with Disk = take slow, Audit = AuditFile.open("shift.csv"), Attendant = LeavingAttendant {} {
    var feed = Feed.open("feed")
    expect shift.run(fixtures.lane(), edit feed) == 0
  }

  expect Stdout.out.utf8_lossy().lines()[1..]
    == ["Waiting for a vehicle.", "LEFT WAITING: 1 CAR 2", "Shift total: 0.00 from 0 vehicles"]
}

type Line = car | malformed | blank
type Lines = List<Line> where it.size <= 8

test "all that's taken from a pipe is charged, reported or listed, and it's left at a line's start" (
  lines: Lines,
  lost_bytes: u8,
  read_size: ReadSize,
  afterward: Afterward,
  enters: u8,
  types_quit: Bool,
) {
  var written = ""
  for id, line in lines {
    written += match line {
      :car => "{id} CAR 2\n"
      :malformed => "{id} CAR\n"
      :blank => " \n"
    }
  }

  received = written.first_bytes(max(written.size - Int(lost_bytes) % 8, 0))
  cars = received.count("CAR 2\n")
  charged = Int(enters) % (cars + 1)
  is_closed = charged < cars
  if not is_closed and afterward is :silence { return }  // The console is still waiting.

  answers = "\n".repeat(charged) + if types_quit { "/quit\n" } else { "" }
  run = run_on(FakePipe { unread: received.bytes, read_size, afterward }, answers)
  taken = received.first_bytes(received.size - run.unread.size)
  expect run.unread.is_empty() or taken.ends_with("\n")

  var verdicts = List<Text>(), cars_seen = 0, exit_code: u8 = 0
  for id, line in taken.lines() {
    if line.is_blank() { continue }
    if id == taken.count("\n") {
      verdicts.push("LEFT WAITING: {line} (cut short)")
      continue
    }

    if lines[id] is :car { cars_seen += 1 }
    if cars_seen > charged {
      verdicts.push("LEFT WAITING: {line}")
    } else if lines[id] is :car {
      verdicts.push("Charged 3.00: vehicle {id} as CAR")
    } else {
      verdicts.push("NOT CHARGED: sensor line {id + 1}: {BadReading.wrong_shape.message}")
      exit_code = 1
    }
  }

  is_cut_short = not (received.is_empty() or received.ends_with("\n"))
  if is_closed or (afterward is :end and not is_cut_short) {
    verdicts.push("Shift total: {3 * charged}.00 from {charged.with_noun("vehicle", "vehicles")}")
  } else {
    exit_code = 3
  }

  expect run.verdicts == verdicts and run.exit_code == exit_code
}
