// These tests have the sensors' lines in a file, which may change during the shift.
import server/scenarios { CommandResult, run_command, start_command, wait, write_file }
import ./scenes { arguments, audited, help, totals, with_feed }

test "a feed that an editor saved is read to its last line" with scenarios {
  with_feed("\u{feff}1 CAR 2\r\n\r\n2 BUS 3", () => {
    expect run_command(arguments, input: "\n\n").exit_code == 0
    expect audited() == ["1,2,CAR,CAR,,3.00", "2,3,BUS,BUS,,6.00"]
  })
}

test "a feed file's vehicles aren't listed as left waiting" with scenarios {
  with_feed("1 CAR 2\n2 HEAVY 6\n3 BUS 2\n", () => {
    expect run_command(arguments, input: "\n/quit\n") == CommandResult {
      stdout: """
        {help}
        Vehicle 1: sensed CAR (Car), 2 axles, fare 3.00
        Class [CAR]:
        Charged 3.00: vehicle 1 as CAR
        Vehicle 2: sensed HEAVY (Articulated truck), 6 axles, fare 14.00
        Class [HEAVY]:
        Shift total: 3.00 from 1 vehicle

        """,
    }
  })
}

const got_shorter: Str = "booth: can't read the sensors: it got shorter while it was being read\n"

const changed: Str =
  "booth: can't read the sensors: the file has changed. Restart to read the rest\n"

test "a feed that's cut short during the shift stops the console" with scenarios {
  // The second vehicle is too far into the feed for its first read.
  with_feed("1 CAR 2\n{"\n".repeat(10_000)}2 BUS 2\n", () => {
    console = start_command(arguments)
    wait(1s)
    write_file("feed", "")
    console.type_text("\n\n")
    expect console.wait_for_exit(1s) == 3
    expect console.stderr() == got_shorter
    expect audited() == ["1,2,CAR,CAR,,3.00"]
  })
}

test "a feed that's added to during the shift isn't taken to have ended" with scenarios {
  with_feed(each("1 CAR 2\n", "1 CAR 2\n2 HEAVY 1"), () => {
    console = start_command(arguments)
    wait(1s)
    write_file("feed", "1 CAR 2\n2 HEAVY 10\n")
    console.type_text("\ncar\n1\ny\n/quit\n")
    expect console.wait_for_exit(1s) == 3
    expect console.stderr() == changed
    expect audited() == ["1,2,CAR,CAR,,3.00"]

    expect totals(run_command(arguments, input: "\n")) == ["17.00 from 2 vehicles"]
    expect audited() == ["1,2,CAR,CAR,,3.00", "2,10,HEAVY,HEAVY,,14.00"]
  })
}

test "a feed that's rewritten during the shift gives no vehicle that it didn't have"
    with scenarios {
  with_feed(List.filled_by(400, at => "{1001 + at} HEAVY 6\n").join(""), () => {
    console = start_command(arguments)
    wait(1s)
    write_file("feed", List.filled_by(500, at => "{5001 + at} CAR 2\n").join(""))
    console.type_text("\n".repeat(900))
    expect console.wait_for_exit(1m) == 3
    expect console.stderr() == changed
    for at, line in audited() { expect line == "{1001 + at},6,HEAVY,HEAVY,,14.00" }
  })
}

type AxleCounts = List<u8> where 1 <= it.size <= 4

test "wherever the sensors had got to in a feed file, each vehicle is charged as they wrote it" (
  counts: AxleCounts,
  cut: u8,
) with scenarios {
  var rest = "", lines = ["first,2,CAR,CAR,,3.00"].map(line => copy line)
  for id, axles in counts {
    rest += "{id} HEAVY {axles}\n"
    lines.push("{id},{axles},HEAVY,HEAVY,,14.00")
  }

  written = rest.first_bytes(Int(cut) % rest.size)
  answers = "\n".repeat(lines.size)
  with_feed("first CAR 2\n{written}", () => {
    console = start_command(arguments)
    wait(1s)
    write_file("feed", "first CAR 2\n{rest}")
    console.type_text(answers)
    expect console.wait_for_exit(1s) == 3
    expect audited() == lines[..1 + written.count("\n")]

    expect run_command(arguments, input: answers).exit_code == 0
    expect audited() == lines
  })
}

type Arrivals = List<(u8, u8)> where 1 <= it.size <= 4

test "however a feed file is rewritten, the console asks only about the lines that it began with" (
  before: Arrivals,
  after: Arrivals,
  read_early: u8,
) with scenarios {
  var old_lines = ""
  var questions = ["Vehicle first: sensed CAR (Car), 2 axles"].map(line => copy line)
  for at, (id, axles) in before {
    old_lines += "{at}{id} BUS {axles}\n"
    questions.push(
      "Vehicle {at}{id}: sensed BUS (Bus or coach), {Int(axles).with_noun("axle", "axles")}"
    )
  }

  // The blank lines put the end of a first read of 4 KB anywhere among the old lines.
  start = "first CAR 2\n".pad_end(4096 - Int(read_early) % old_lines.size, '\n')
  new_lines = after.map(((id, axles)) => "{id} BUS {axles}\n").join("")
  with_feed(start + old_lines, () => {
    console = start_command(arguments)
    wait(1s)
    write_file("feed", start + new_lines)
    console.type_text("\n".repeat(9))
    expect console.wait_for_exit(1s) == 3
    expect console.stderr() == changed
      or (new_lines.size < old_lines.size and console.stderr() == got_shorter)

    output = console.stdout()
    asked = output.lines().filter(line => line.starts_with("Vehicle "))
    expect 1 <= asked.size <= questions.size and not output.contains("NOT CHARGED")
    for at, question in asked { expect question.starts_with(questions[at]) }
  })
}
