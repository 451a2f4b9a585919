// These tests are about a reading whose id is already in the audit file.
import server/scenarios { CommandResult, run_command, write_file }
import ./ledger
import ./scenes { arguments, audited, help, reused_id, with_feed, write_audit }

test "a different vehicle with a used id is reported, and again after a restart" with scenarios {
  with_feed("7 CAR 2\n7 HEAVY 6\n8 BUS 2\n", () => {
    expect run_command(arguments, input: "\n\n") == CommandResult {
      exit_code: 1,
      stdout: """
        {help}
        Vehicle 7: sensed CAR (Car), 2 axles, fare 3.00
        Class [CAR]:
        Charged 3.00: vehicle 7 as CAR
        {reused_id(2, "7", "CAR, 2 axles")}
        Vehicle 8: sensed BUS (Bus or coach), 2 axles, fare 6.00
        Class [BUS]:
        Charged 6.00: vehicle 8 as BUS
        Shift total: 9.00 from 2 vehicles

        """,
      stderr: "booth: 1 reading couldn't be used\n",
    }

    expect run_command(arguments) == CommandResult {
      exit_code: 1,
      stdout: """
        {help}
        Vehicle 7 was already charged 3.00 as CAR
        {reused_id(2, "7", "CAR, 2 axles")}
        Vehicle 8 was already charged 6.00 as BUS
        Shift total: 9.00 from 2 vehicles

        """,
      stderr: "booth: 1 reading couldn't be used\n",
    }

    expect audited() == ["7,2,CAR,CAR,,3.00", "8,2,BUS,BUS,,6.00"]
  })
}

test "a repeat has the class that was sensed, in either case, and not the one that was charged"
    with scenarios {
  with_feed("1042 truck 3\n\n1042 BUS 3\n", () => {
    sensed = each("TRUCK", "Truck")
    line = "1042,3,{sensed},BUS,height_misread,6.00"
    write_file("shift.csv", "{ledger.header()}2027-01-06T10:08:45.701414Z,{line}\n")
    outcome = run_command(arguments)
    expect outcome.stdout == """
      {help}
      Vehicle 1042 was already charged 6.00 as BUS, sensed {sensed}
      {reused_id(3, "1042", "{sensed}, 3 axles")}
      Shift total: 6.00 from 1 vehicle

      """
    expect outcome.exit_code == 1 and audited() == [line]
  })
}

test "a repeat has the same axle count" with scenarios {
  with_feed("5 MOTO 1\n5 MOTO 2\n5 moto 1\n", () => {
    outcome = run_command(arguments, input: "\n")
    expect outcome.stdout == """
      {help}
      Vehicle 5: sensed MOTO (Motorcycle), 1 axle, fare 1.50
      Class [MOTO]:
      Charged 1.50: vehicle 5 as MOTO
      {reused_id(2, "5", "MOTO, 1 axle")}
      Vehicle 5 was already charged 1.50 as MOTO
      Shift total: 1.50 from 1 vehicle

      """
    expect outcome.exit_code == 1 and audited() == ["5,1,MOTO,MOTO,,1.50"]
  })
}

test "a corrected vehicle can be repeated, and an id in another case is another vehicle's"
    with scenarios {
  with_feed("a1 CAR 3\na1 CAR 3\nA1 BUS 2\n", () => {
    expect run_command(arguments, input: "cartr\ny\n\n") == CommandResult {
      stdout: """
        {help}
        Vehicle a1: sensed CAR (Car), 3 axles, fare 3.00
        Class [CAR]:
        Charge 4.50 as CARTR (Car with trailer) instead of 3.00 as CAR? [y/n]
        Charged 4.50: vehicle a1 as CARTR, sensed CAR
        Vehicle a1 was already charged 4.50 as CARTR, sensed CAR
        Vehicle A1: sensed BUS (Bus or coach), 2 axles, fare 6.00
        Class [BUS]:
        Charged 6.00: vehicle A1 as BUS
        Shift total: 10.50 from 2 vehicles

        """,
    }
  })
}

test "a repeat shows the sum of its lines and its latest class, and is counted once"
    with scenarios {
  with_feed("7 TRUCK 2\n7 CAR 2\n", () => {
    write_audit(["7,2,TRUCK,TRUCK,,9.00", "7,2,TRUCK,CAR,permit,-6.00"])
    expect run_command(arguments) == CommandResult {
      exit_code: 1,
      stdout: """
        {help}
        Vehicle 7 was already charged 3.00 as CAR, sensed TRUCK
        {reused_id(2, "7", "TRUCK, 2 axles")}
        Shift total: 3.00 from 1 vehicle

        """,
      stderr: "booth: 1 reading couldn't be used\n",
    }

    expect audited().size == 2
  })
}

test "a waived vehicle's repeat says so, and the total counts it apart" with scenarios {
  with_feed("1 HEAVY 6\n2 CAR 2\n1 CAR 2\n", () => {
    write_audit(["1,6,HEAVY,,no_vehicle,0.00", "2,2,CAR,,unpaid,0.00", "2,2,CAR,CAR,,3.00"])
    expect run_command(arguments).stdout == """
      {help}
      Vehicle 1 was already waived
      Vehicle 2 was already charged 3.00 as CAR
      {reused_id(3, "1", "HEAVY, 6 axles")}
      Shift total: 3.00 from 1 vehicle, 1 waived

      """
  })
}

// There are few enough of these that they often agree in some parts and differ in others.
data Reading { is_vehicle_7: Bool, is_bus: Bool, has_3_axles: Bool, is_lower_case: Bool }

type Readings = List<Reading> where it.size <= 8

test "each reading is charged, shown as a repeat or reported, as its id's first reading decides" (
  readings: Readings,
) with scenarios {
  var feed = "", first = Map<Text, Text>(), starts = List<Text>(), exit_code = 0
  for at, reading in readings {
    id = if reading.is_vehicle_7 { "7" } else { "8" }
    code = if reading.is_bus { "BUS" } else { "CAR" }
    axles = if reading.has_3_axles { 3 } else { 2 }
    feed += "{id} {if reading.is_lower_case { code.lower_ascii() } else { code }} {axles}\n"

    described = "{code}, {axles} axles"
    match first.get(id) {
      none => starts.push("Charged ")
      some(earlier) if earlier == described => starts.push("Vehicle {id} was already charged ")
      some(earlier) => {
        starts.push(reused_id(at + 1, id, earlier))
        exit_code = 1
      }
    }

    _ = first.get_or_insert(id, described)
  }

  with_feed(feed, () => {
    outcome = run_command(arguments, input: "\n\n")
    verdicts = outcome.stdout.lines().filter(line => line.lower_ascii().contains("charged"))
    expect verdicts.size == starts.size
    for at, verdict in verdicts { expect verdict.starts_with(starts[at]) }
    expect outcome.exit_code == exit_code and audited().size == first.size
  })
}
