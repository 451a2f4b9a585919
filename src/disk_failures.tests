// These tests tear or move the audit file, fill the disk and cut the power under a whole shift.
import server/scenarios {
  CommandResult, power_loss, read_file, remove_file, run_command, set_disk_fault, start_command,
  wait, write_file,
}
import ./scenes { arguments, audited, help, totals, with_feed }

test "an unfinished audit line is removed and quoted, and its vehicle is asked about again"
    with scenarios {
  with_feed("1 CAR 2\n2 HEAVY 5\n", () => {
    unfinished = "2027-01-06T10:09:45.701414Z,2,5,HEAVY,HEA"
    write_file(
      "shift.csv",
      """
        time,vehicle,axles,sensed,charged,reason,fare
        2027-01-06T10:08:45.701414Z,1,2,CAR,CAR,,3.00
        {unfinished}
        """,
    )
    expect run_command(arguments, input: "\n") == CommandResult {
      stdout: """
        {help}
        Vehicle 1 was already charged 3.00 as CAR
        Vehicle 2: sensed HEAVY (Articulated truck), 5 axles, fare 14.00
        Class [HEAVY]:
        Charged 14.00: vehicle 2 as HEAVY
        Shift total: 17.00 from 2 vehicles

        """,
      stderr: "booth: removed an unfinished line from the audit file: \"{unfinished}\"\n",
    }

    expect audited() == ["1,2,CAR,CAR,,3.00", "2,5,HEAVY,HEAVY,,14.00"]
  })
}

test "a full disk stops the console before the fare is shown as charged" with scenarios {
  with_feed("1 CAR 2\n", () => {
    console = start_command(arguments)
    wait(1s)
    set_disk_fault(:full)
    console.type_text("\n")
    expect console.wait_for_exit(1s) == 3
    expect not console.stdout().contains("Charged")
    expect console.stderr().starts_with("booth: can't use the audit file: ")
    set_disk_fault(:ok)
    expect audited().is_empty()
  })
}

test "moving the audit file stops the console, and the shift continues once it's back"
    with scenarios {
  with_feed("1 CAR 2\n2 BUS 2\n1 CAR 2\n", () => {
    console = start_command(arguments)
    console.type_text("\n")
    wait(1s)
    moved = read_file("shift.csv") else panic("the audit file exists")
    remove_file("shift.csv")
    console.type_text(each("\n\n", "/total\n", "/quit\n"))
    expect console.wait_for_exit(1s) == 3
    expect console.stdout().ends_with("Class [BUS]:\n")
    expect console.stderr()
      == "booth: can't use the audit file: it has been moved or removed. Put it back before you restart\n"
    expect read_file("shift.csv") is none

    write_file("shift.csv", moved)
    expect totals(run_command(arguments, input: "\n\n")) == ["9.00 from 2 vehicles"]
    expect audited() == ["1,2,CAR,CAR,,3.00", "2,2,BUS,BUS,,6.00"]
  })
}

test "whatever fails, a fare that was shown is kept, and a restart charges the rest once"
    with scenarios {
  with_feed("1 BUS 2\n2 BUS 2\n", () => {
    answers = "car\n4\ny\n".repeat(2)
    outcome = simulate(() => run_command(arguments, input: answers))
    power_loss()
    for id in ["1", "2"] {
      if outcome.stdout.contains("Charged 3.00: vehicle {id}") {
        expect scenarios.holds(read_file("shift.csv"), ",{id},2,BUS,CAR,permit,3.00\n")
      }
    }

    expect totals(run_command(arguments, input: answers)) == ["6.00 from 2 vehicles"]
    power_loss()
    expect audited() == ["1,2,BUS,CAR,permit,3.00", "2,2,BUS,CAR,permit,3.00"]
  })
}
