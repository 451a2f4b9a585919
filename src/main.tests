// These tests are about starting the console, its exit codes and a plain shift.
//
// Other tests of the whole program go in the file for their subject:
// - what's typed: piped_answers, terminal_console, typed_ahead and failing_keyboard
// - commands: fix and same
// - readings: feed_files, pipe and used_ids
// - the audit file: two_consoles and disk_failures
// - any rule that changes what a shift is charged: shift_model, as well
//
// scenes.tests and main.fakes have the machines that they run on.
import server/scenarios { CommandResult, read_file, run_command, write_file }
import ./scenes {
  arguments, audited, help, lower_class_menu, output_for, totals, with_feed, write_audit,
}

test "a shift through a pipe" with scenarios {
  with_feed("1 CAR 2\n\n2 TRUCK 3\n", () => {
    expect run_command(arguments, input: "\ncar\nb\n0\n6\n1\n\nY\n") == CommandResult {
      stdout: """
        {help}
        Vehicle 1: sensed CAR (Car), 2 axles, fare 3.00
        Class [CAR]:
        Charged 3.00: vehicle 1 as CAR
        Vehicle 2: sensed TRUCK (Rigid truck), 3 axles, fare 9.00
        Class [TRUCK]:
        Refused: CAR allows at most 2 axles, and the sensors measured 3.
        Class [TRUCK]:
          1. Height misread (roof load, aerial)
          2. Axles miscounted
          3. Two vehicles sensed as one
          4. Permit or exemption shown
          5. Supervisor's instruction
        Reason [1-5, or Enter to go back]:
        Reason [1-5, or Enter to go back]:
        Reason [1-5, or Enter to go back]:
        Charge 6.00 as BUS (Bus or coach) instead of 9.00 as TRUCK? [y/n]
        Charge 6.00 as BUS (Bus or coach) instead of 9.00 as TRUCK? [y/n]
        Charged 6.00: vehicle 2 as BUS, sensed TRUCK
        Shift total: 9.00 from 2 vehicles

        """,
    }

    expect audited() == ["1,2,CAR,CAR,,3.00", "2,3,TRUCK,BUS,height_misread,6.00"]
  })
}

test "a class is lower if it's cheaper, or earlier in the table" with scenarios {
  with_feed("1 VAN 3\n2 VAN 2\n3 VAN 2\n", () => {
    write_file(
      "classes.csv",
      "code,name,max_axles,fare\nCAR,Car,2,3\n VAN , Van , 3 , 3.00\nECO,Electric,2,0.5\n",
    )
    expect output_for("eco\n\neco\n4\ny\ncar\n1\ny\n") == """
      {help}
      Vehicle 1: sensed VAN (Van), 3 axles, fare 3.00
      Class [VAN]:
      Refused: ECO allows at most 2 axles, and the sensors measured 3.
      Class [VAN]:
      Charged 3.00: vehicle 1 as VAN
      Vehicle 2: sensed VAN (Van), 2 axles, fare 3.00
      Class [VAN]:
      {lower_class_menu}
      Charge 0.50 as ECO (Electric) instead of 3.00 as VAN? [y/n]
      Charged 0.50: vehicle 2 as ECO, sensed VAN
      Vehicle 3: sensed VAN (Van), 2 axles, fare 3.00
      Class [VAN]:
      {lower_class_menu}
      Charge 3.00 as CAR (Car) instead of 3.00 as VAN? [y/n]
      Charged 3.00: vehicle 3 as CAR, sensed VAN
      Shift total: 6.50 from 3 vehicles

      """
    expect audited()
      == ["1,3,VAN,VAN,,3.00", "2,2,VAN,ECO,permit,0.50", "3,2,VAN,CAR,height_misread,3.00"]
  })
}

test "a bad reading is reported, and the lane carries on" with scenarios {
  with_feed("1 VAN 2\n2 CAR 2\n", () => {
    outcome = run_command(arguments, input: "\n")
    expect outcome.stdout.starts_with(
      "{help}\nNOT CHARGED: sensor line 1: the class isn't in the lane's table\n"
    )
    expect outcome.exit_code == 1 and outcome.stderr == "booth: 1 reading couldn't be used\n"
    expect audited() == ["2,2,CAR,CAR,,3.00"]
  })
}

test "each bad reading is reported with its line's number, and counted" with scenarios {
  with_feed("1 CAR\n\n1,2 CAR 2\n3 VAN 2\n4 CAR 2.5\n5 car 5\n", () => {
    expect run_command(arguments, input: "\n") == CommandResult {
      exit_code: 1,
      stdout: """
        {help}
        NOT CHARGED: sensor line 1: expected a vehicle id, a class code and an axle count
        NOT CHARGED: sensor line 3: the vehicle id isn't valid
        NOT CHARGED: sensor line 4: the class isn't in the lane's table
        NOT CHARGED: sensor line 5: the axle count isn't a whole number
        Vehicle 5: sensed CAR (Car), 5 axles, fare 3.00
        Class [CAR]:
        Charged 3.00: vehicle 5 as CAR
        Shift total: 3.00 from 1 vehicle

        """,
      stderr: "booth: 4 readings couldn't be used\n",
    }

    expect audited() == ["5,5,CAR,CAR,,3.00"]
  })
}

fn refusal(message: Str) -> CommandResult {
  CommandResult { exit_code: 2, stderr: "booth: {message}\n" }
}

test "the console doesn't start on a file that it can't use" with scenarios {
  with_feed("1 CAR 2\n", () => {
    expect run_command("--classes classes.csv --sensors gone --audit shift.csv")
      == refusal(`can't read the sensors: "gone": no such file or folder`)
    expect run_command("--classes classes.csv --sensors feed --audit feed")
      == refusal("can't use the audit file: it doesn't start with an audit file's header")
    write_file("classes.csv", "code,name,max_axles,fare\n")
    expect run_command(arguments) == refusal("can't use the class table: the table has no classes")
    expect read_file("shift.csv") is none
  })
}

test "the console doesn't start on a file that gives back more than was paid" with scenarios {
  with_feed("9 CAR 2\n", () => {
    write_audit(["6,6,HEAVY,HEAVY,,14.00", "7,2,CAR,CAR,,3.00", "7,2,CAR,,unpaid,-9.00"])
    expect run_command(arguments, input: "\n")
      == refusal("can't use the audit file: vehicle 7's lines add up to less than nothing")
    expect audited().size == 3
  })
}

test "the console doesn't start on a table that has a code twice" with scenarios {
  with_feed("1 CAR 2\n", () => {
    write_file("classes.csv", "code,name,max_axles,fare\nCAR,Car,2,3.00\ncar,Small car,2,2.00\n")
    expect run_command(arguments, input: "\n")
      == refusal("can't use the class table: the code car is in the table twice")
    expect read_file("shift.csv") is none
  })
}

test "the console doesn't start on a last fare that may be cut short, and leaves it there"
    with scenarios {
  with_feed("3 CAR 2\n", () => {
    saved = """
      time,vehicle,axles,sensed,charged,reason,fare
      2027-01-06T10:08:45.701414Z,1,2,CAR,CAR,,3
      2027-01-06T10:09:45.701414Z,2,3,CARTR,CARTR,,4.5
      """
    write_file("shift.csv", saved)
    expect run_command(arguments, input: "\n") == refusal(
      "can't use the audit file: its last line may be cut short. Check the fare there, and end it with a line break"
    )
    expect read_file("shift.csv") == saved
  })
}

test "the total is shown on request and at the end, and includes earlier runs" with scenarios {
  with_feed("1 CAR 2\n2 BUS 2\n3 MOTO 2\n", () => {
    expect totals(run_command(arguments, input: "/total\n\n/T\n/quit\n\n"))
      == ["0.00 from 0 vehicles", "3.00 from 1 vehicle", "3.00 from 1 vehicle"]
    expect totals(run_command(arguments, input: "\n/total\n\n"))
      == ["9.00 from 2 vehicles", "10.50 from 3 vehicles"]
  })
}

test "an unknown command shows the help, and charges nothing" with scenarios {
  with_feed("1 CAR 2\n", () => {
    expect run_command(arguments, input: "/\n/sum\n/waive 1\n/total 1\n").stdout.count(help) == 5
    expect audited().is_empty()
  })
}
