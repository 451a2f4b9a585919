// These tests run the real main on a simulated machine.
import server/scenarios { CommandResult, read_file, run_command, write_file }
import ./fixtures

const arguments: Str = "--classes classes.csv --sensors feed --audit shift.csv"

const help: Str = "Press Enter to confirm, or type a class code. Commands: /total, /quit"

fn with_feed(feed: Str, scene: fn()) {
  scenarios.run(
    main,
    autostart: false,
    files: [("classes.csv", fixtures.classes_csv), ("feed", feed)],
    scene,
  )
}

fn audited() -> List<Text> {
  fixtures.without_times(read_file("shift.csv") else panic("the audit file exists"))
}

test "a shift through a pipe" with scenarios {
  with_feed("1 CAR 2\n\n2 TRUCK 3\n", () => {
    expect run_command(arguments, input: "\ncar\nb\n0\n6\n1\n\nY\n") == CommandResult {
      stdout: """
        {help}
        Vehicle 1: sensed CAR (Car), 2 axles, fare 3.00
        Class [CAR]:
        Charged 3.00: vehicle 1 as CAR
        Vehicle 2: sensed TRUCK (Rigid truck), 3 axles, fare 9.00
        Class [TRUCK]:
        Refused: CAR allows at most 2 axles, and the sensors measured 3.
        Class [TRUCK]:
          1. Height misread (roof load, aerial)
          2. Axles miscounted
          3. Two vehicles sensed as one
          4. Permit or exemption shown
          5. Supervisor's instruction
        Reason [1-5, or Enter to go back]:
        Reason [1-5, or Enter to go back]:
        Reason [1-5, or Enter to go back]:
        Charge 6.00 as BUS (Bus or coach) instead of 9.00 as TRUCK? [y/n]
        Charge 6.00 as BUS (Bus or coach) instead of 9.00 as TRUCK? [y/n]
        Charged 6.00: vehicle 2 as BUS, sensed TRUCK
        Shift total: 9.00 from 2 vehicles

        """,
    }

    expect audited() == ["1,2,CAR,CAR,,3.00", "2,3,TRUCK,BUS,height_misread,6.00"]
  })
}

test "the end of the input isn't an answer, and a restart picks up at that vehicle" with scenarios {
  with_feed("1 CAR 2\n2 BUS 2\n", () => {
    expect run_command(arguments, input: each("\n", "\ncar\n", "\ncar\n1\n")).exit_code == 0
    expect audited() == ["1,2,CAR,CAR,,3.00"]
    expect run_command(arguments, input: "\n").stdout
      .starts_with("{help}\nVehicle 1 was already charged 3.00 as CAR\nVehicle 2: ")
    expect audited() == ["1,2,CAR,CAR,,3.00", "2,2,BUS,BUS,,6.00"]
  })
}

test "a bad reading is reported, and the lane carries on" with scenarios {
  with_feed("1 VAN 2\n2 CAR 2\n", () => {
    outcome = run_command(arguments, input: "\n")
    expect outcome.stdout.starts_with(
      "{help}\nNOT CHARGED: sensor line 1: the class isn't in the lane's table\n"
    )
    expect outcome.exit_code == 1 and outcome.stderr == "booth: 1 reading couldn't be used\n"
    expect audited() == ["2,2,CAR,CAR,,3.00"]
  })
}

fn refusal(message: Str) -> CommandResult {
  CommandResult { exit_code: 2, stderr: "booth: {message}\n" }
}

test "the console doesn't start on a file that it can't use" with scenarios {
  with_feed("1 CAR 2\n", () => {
    expect run_command("--classes classes.csv --sensors gone --audit shift.csv")
      == refusal(`can't read the sensors: "gone": no such file or folder`)
    expect run_command("--classes classes.csv --sensors feed --audit feed")
      == refusal("can't use the audit file: it doesn't start with an audit file's header")
    write_file("classes.csv", "code,name,max_axles,fare\n")
    expect run_command(arguments) == refusal("can't use the class table: the table has no classes")
    expect read_file("shift.csv") is none
  })
}

fn totals(outcome: CommandResult) -> List<Str> {
  outcome.stdout.lines().filter_map(line => line.strip_prefix("Shift total: "))
}

test "the total is shown on request and at the end, and includes earlier runs" with scenarios {
  with_feed("1 CAR 2\n2 BUS 2\n3 MOTO 2\n", () => {
    expect totals(run_command(arguments, input: "/total\n\n/T\n/quit\n\n"))
      == ["0.00 from 0 vehicles", "3.00 from 1 vehicle", "3.00 from 1 vehicle"]
    expect totals(run_command(arguments, input: "\n/total\n\n"))
      == ["9.00 from 2 vehicles", "10.50 from 3 vehicles"]
  })
}

test "an unknown command shows the help, and charges nothing" with scenarios {
  with_feed("1 CAR 2\n", () => {
    expect run_command(arguments, input: "/\n/sum\n").stdout.count(help) == 3
    expect audited().is_empty()
  })
}
