// These tests run the real main, with the sensors on a fake named pipe.
import io
import system { FakeDisk, FakeEnv, FakeLog, FakeStdin, FakeStdout, OpenFile }
import unix { FakeTerminal }
import ./fixtures
import ./main as program
import ./sensors { BadReading }

with Fs, Disk, FileInfo, FileControl = FakeDisk.new(),
  Env = FakeEnv {
    arguments: ["--classes", "classes.csv", "--sensors", "lane", "--audit", "shift.csv"],
    trusts_arguments: true,
  },
  Stdout, Console = FakeStdout.new(),
  Log = FakeLog.new(),
  Terminal = FakeTerminal { attached: false }

type ReadSize = Int where 1 <= it <= 40

// What a read finds once it has had all that the sensors wrote.
type Afterward = silence | end | error

// Makes "lane" a pipe, which gives at most `read_size` bytes to each read.
type FakePipe { unread: List<u8>, read_size: ReadSize, afterward: Afterward }

fn is_lane(file: OpenFile) -> Bool {
  Disk.stat_file(file) is :ok(stat)
    and Fs.stat_path(:path("lane")) is :ok(lane)
    and stat.is_same_file(lane)
}

FakePipe is Disk {
  fn stat_file(self, file: OpenFile) -> Disk.stat_file {
    answer = Disk.stat_file(file)
    if is_lane(file) and answer is :ok(stat) { return :ok(system.Stat { ..stat, kind: :pipe }) }
    answer
  }

  fn size(self, file: OpenFile) -> Disk.size {
    if is_lane(file) { :failed(:invalid) } else { Disk.size(file) }
  }

  fn read_at_yielding(
    edit self,
    file: OpenFile,
    at: Int,
    edit into: [u8],
  ) -> Disk.read_at_yielding {
    if not is_lane(file) { return Disk.read_at_yielding(file, at, edit into) }
    if @unread.is_empty() {
      return match @afterward {
        :silence => :timed_out
        :end => :ok(0)
        :error => :failed(:other)
      }
    }

    count = min(@read_size, min(into.size, @unread.size))
    for index in 0..count { into[index] = @unread[index] }
    @unread.remove_range(0, count)
    :ok(count)
  }

  forward open,
    open_like,
    open_to_change,
    open_above,
    save_target,
    draft,
    draft_in_turn,
    draft_like,
    create_to_replace,
    publish,
    copy_range,
    read_at,
    write_at,
    sync,
    sync_yielding,
    resize,
    reserve,
    truncate_and_reopen,
    lock,
    is_locked,
    sync_parent,
    unlink,
    keep_open,
    free_space,
    close,
    real_path
}

// `verdicts` are the lines that were shown, other than the help and the questions.
data Run { exit_code: u8, verdicts: List<Text>, unread: List<u8> }

fn run_on(take pipe: FakePipe, answers: Str) -> Run {
  io.save("classes.csv", fixtures.classes_csv)
  io.save("lane", "")
  with Stdin = FakeStdin.new(answers), Disk = take pipe {
    exit_code = program.main()
    verdicts = Stdout.out.utf8_lossy()
      .lines()
      .filter(line => not ["Press ", "Vehicle ", "Class "].any(start => line.starts_with(start)))
      .map(line => copy line)
    Run { exit_code, verdicts, unread: Disk.unread }
  }
}

type Line = car | malformed | blank
type Lines = List<Line> where it.size <= 8

test "all that's taken from a pipe is charged, reported or listed, and it's left at a line's start" (
  lines: Lines,
  lost_bytes: u8,
  read_size: ReadSize,
  afterward: Afterward,
  enters: u8,
  types_quit: Bool,
) {
  var written = ""
  for id, line in lines {
    written += match line {
      :car => "{id} CAR 2\n"
      :malformed => "{id} CAR\n"
      :blank => " \n"
    }
  }

  received = written.first_bytes(max(written.size - Int(lost_bytes) % 8, 0))
  cars = received.count("CAR 2\n")
  charged = Int(enters) % (cars + 1)
  is_closed = charged < cars
  if not is_closed and afterward is :silence { return }  // The console is still waiting.

  answers = "\n".repeat(charged) + if types_quit { "/quit\n" } else { "" }
  run = run_on(FakePipe { unread: received.bytes, read_size, afterward }, answers)
  taken = received.first_bytes(received.size - run.unread.size)
  expect run.unread.is_empty() or taken.ends_with("\n")

  var verdicts = List<Text>(), cars_seen = 0, exit_code: u8 = 0
  for id, line in taken.lines() {
    if line.is_blank() { continue }
    if id == taken.count("\n") {
      verdicts.push("LEFT WAITING: {line} (cut short)")
      continue
    }

    if lines[id] is :car { cars_seen += 1 }
    if cars_seen > charged {
      verdicts.push("LEFT WAITING: {line}")
    } else if lines[id] is :car {
      verdicts.push("Charged 3.00: vehicle {id} as CAR")
    } else {
      verdicts.push("NOT CHARGED: sensor line {id + 1}: {BadReading.wrong_shape.message}")
      exit_code = 1
    }
  }

  is_cut_short = not (received.is_empty() or received.ends_with("\n"))
  if is_closed or (afterward is :end and not is_cut_short) {
    verdicts.push("Shift total: {3 * charged}.00 from {charged.with_noun("vehicle", "vehicles")}")
  } else {
    exit_code = 3
  }

  expect run.verdicts == verdicts and run.exit_code == exit_code
}
