// These tests run the real main on a simulated machine.
import tasks
import server/scenarios { power_loss, read_file, run_command, set_disk_fault, wait, write_file }
import ./scenes {
  arguments, audited, console_after, help, lower_class_menu, output_for, totals, waiver_menu,
  with_feed, write_audit,
}

test "a wrong charge is put right, and can be changed again after a restart" with scenarios {
  with_feed("7 TRUCK 2\n8 CAR 2\n9 BUS 2\n", () => {
    expect output_for("\n/fix\ncar\n1\ny\n\n/quit\n") == """
      {help}
      Vehicle 7: sensed TRUCK (Rigid truck), 2 axles, fare 9.00
      Class [TRUCK]:
      Charged 9.00: vehicle 7 as TRUCK
      Vehicle 8: sensed CAR (Car), 2 axles, fare 3.00
      Class [CAR]:
      Fixing vehicle 7: sensed TRUCK, 2 axles, paid 9.00 as TRUCK
      New class [Enter to leave it]:
      {lower_class_menu}
      Change vehicle 7 to 3.00 as CAR (Car)? [y/n]
      Changed vehicle 7 to 3.00 as CAR. Give back 6.00
      Vehicle 8: sensed CAR (Car), 2 axles, fare 3.00
      Class [CAR]:
      Charged 3.00: vehicle 8 as CAR
      Vehicle 9: sensed BUS (Bus or coach), 2 axles, fare 6.00
      Class [BUS]:
      Shift total: 6.00 from 2 vehicles

      """
    expect audited()
      == ["7,2,TRUCK,TRUCK,,9.00", "7,2,TRUCK,CAR,height_misread,-6.00", "8,2,CAR,CAR,,3.00"]

    expect output_for("/fix 7\nbus\n4\ny\n/f\n/total\ntruck\ny\n\n") == """
      {help}
      Vehicle 7 was already charged 3.00 as CAR, sensed TRUCK
      Vehicle 8 was already charged 3.00 as CAR
      Vehicle 9: sensed BUS (Bus or coach), 2 axles, fare 6.00
      Class [BUS]:
      Fixing vehicle 7: sensed TRUCK, 2 axles, paid 3.00 as CAR
      New class [Enter to leave it]:
      {lower_class_menu}
      Change vehicle 7 to 6.00 as BUS (Bus or coach)? [y/n]
      Changed vehicle 7 to 6.00 as BUS. Collect 3.00
      Vehicle 9: sensed BUS (Bus or coach), 2 axles, fare 6.00
      Class [BUS]:
      Fixing vehicle 7: sensed TRUCK, 2 axles, paid 6.00 as BUS
      New class [Enter to leave it]:
      Shift total: 9.00 from 2 vehicles
      New class [Enter to leave it]:
      Change vehicle 7 to 9.00 as TRUCK (Rigid truck)? [y/n]
      Changed vehicle 7 to 9.00 as TRUCK. Collect 3.00
      Vehicle 9: sensed BUS (Bus or coach), 2 axles, fare 6.00
      Class [BUS]:
      Charged 6.00: vehicle 9 as BUS
      Shift total: 18.00 from 3 vehicles

      """
    expect audited()[3..]
      == ["7,2,TRUCK,BUS,permit,3.00", "7,2,TRUCK,TRUCK,,3.00", "9,2,BUS,BUS,,6.00"]
  })
}

test "a fix that's refused, dropped or left as it was writes nothing" with scenarios {
  with_feed("1 HEAVY 6\n2 CAR 2\n", () => {
    expect output_for(
      "/fix\n\n/fix 2\n/waive 1\n/fix 1\ncar\n/fix\n/waive\n2\nn\nheavy\n/fix\n\n\n"
    ) == """
      {help}
      Vehicle 1: sensed HEAVY (Articulated truck), 6 axles, fare 14.00
      Class [HEAVY]:
      No such vehicle in this shift.
      Vehicle 1: sensed HEAVY (Articulated truck), 6 axles, fare 14.00
      Class [HEAVY]:
      Charged 14.00: vehicle 1 as HEAVY
      Vehicle 2: sensed CAR (Car), 2 axles, fare 3.00
      Class [CAR]:
      No such vehicle in this shift.
      Vehicle 2: sensed CAR (Car), 2 axles, fare 3.00
      Class [CAR]:
      {help}
      Class [CAR]:
      Fixing vehicle 1: sensed HEAVY, 6 axles, paid 14.00 as HEAVY
      New class [Enter to leave it]:
      Refused: CAR allows at most 2 axles, and the sensors measured 6.
      New class [Enter to leave it]:
      {help}
      New class [Enter to leave it]:
      {waiver_menu}
      Waive the fare of vehicle 1? [y/n]
      Correction dropped. Nothing has been charged.
      New class [Enter to leave it]:
      Vehicle 1 is unchanged.
      Vehicle 2: sensed CAR (Car), 2 axles, fare 3.00
      Class [CAR]:
      Fixing vehicle 1: sensed HEAVY, 6 axles, paid 14.00 as HEAVY
      New class [Enter to leave it]:
      Vehicle 1 is unchanged.
      Vehicle 2: sensed CAR (Car), 2 axles, fare 3.00
      Class [CAR]:
      Charged 3.00: vehicle 2 as CAR
      Shift total: 17.00 from 2 vehicles

      """
    expect audited() == ["1,6,HEAVY,HEAVY,,14.00", "2,2,CAR,CAR,,3.00"]
  })
}

test "a fare is waived before or after it's charged, and a waived vehicle can be fixed"
    with scenarios {
  with_feed("1 HEAVY 6\n2 TRUCK 2\n3 CAR 2\n4 BUS 2\n", () => {
    expect output_for("/waive\n\n/w\n1\ny\n\n/fix\n/waive\n2\ny\n\n") == """
      {help}
      Vehicle 1: sensed HEAVY (Articulated truck), 6 axles, fare 14.00
      Class [HEAVY]:
      {waiver_menu}
      Correction dropped. Nothing has been charged.
      Class [HEAVY]:
      {waiver_menu}
      Waive the fare of vehicle 1? [y/n]
      Waived vehicle 1
      Vehicle 2: sensed TRUCK (Rigid truck), 2 axles, fare 9.00
      Class [TRUCK]:
      Charged 9.00: vehicle 2 as TRUCK
      Vehicle 3: sensed CAR (Car), 2 axles, fare 3.00
      Class [CAR]:
      Fixing vehicle 2: sensed TRUCK, 2 axles, paid 9.00 as TRUCK
      New class [Enter to leave it]:
      {waiver_menu}
      Waive the fare of vehicle 2? [y/n]
      Waived vehicle 2. Give back 9.00
      Vehicle 3: sensed CAR (Car), 2 axles, fare 3.00
      Class [CAR]:
      Charged 3.00: vehicle 3 as CAR
      Vehicle 4: sensed BUS (Bus or coach), 2 axles, fare 6.00
      Class [BUS]:
      Shift total: 3.00 from 1 vehicle, 2 waived

      """
    expect audited() == [
      "1,6,HEAVY,,no_vehicle,0.00", "2,2,TRUCK,TRUCK,,9.00", "2,2,TRUCK,,unpaid,-9.00",
      "3,2,CAR,CAR,,3.00",
    ]

    expect output_for("/fix 2\n/waive\n/fix 2\ncar\n5\ny\n/fix 1\ncar\nheavy\n") == """
      {help}
      Vehicle 1 was already waived
      Vehicle 2 was already waived
      Vehicle 3 was already charged 3.00 as CAR
      Vehicle 4: sensed BUS (Bus or coach), 2 axles, fare 6.00
      Class [BUS]:
      Fixing vehicle 2: sensed TRUCK, 2 axles, waived
      New class [Enter to leave it]:
      Vehicle 2 is unchanged.
      Vehicle 4: sensed BUS (Bus or coach), 2 axles, fare 6.00
      Class [BUS]:
      Fixing vehicle 2: sensed TRUCK, 2 axles, waived
      New class [Enter to leave it]:
      {lower_class_menu}
      Change vehicle 2 to 3.00 as CAR (Car)? [y/n]
      Changed vehicle 2 to 3.00 as CAR. Collect 3.00
      Vehicle 4: sensed BUS (Bus or coach), 2 axles, fare 6.00
      Class [BUS]:
      Fixing vehicle 1: sensed HEAVY, 6 axles, waived
      New class [Enter to leave it]:
      Refused: CAR allows at most 2 axles, and the sensors measured 6.
      New class [Enter to leave it]:
      Change vehicle 1 to 14.00 as HEAVY (Articulated truck)? [y/n]
      Shift total: 6.00 from 2 vehicles, 1 waived

      """
    expect audited()[4..] == ["2,2,TRUCK,CAR,supervisor,3.00"]
  })
}

test "a fix goes by today's table, and by what the vehicle really paid" with scenarios {
  with_feed("7 CAR 2\n", () => {
    write_file("classes.csv", "code,name,max_axles,fare\nCAR,Car,2,3.00\nVAN,Van,2,3.00\n")
    write_audit(["4,2,BUS,BUS,,6.00", "5,2,CAR,CAR,,3.00", "6,2,CAR,CAR,,2.50"])
    expect output_for("/fix 4\n/fix 5\nvan\ny\n/fix 6\nvan\ny\n/quit\n") == """
      {help}
      Vehicle 7: sensed CAR (Car), 2 axles, fare 3.00
      Class [CAR]:
      Can't fix vehicle 4: BUS isn't in the lane's table.
      Vehicle 7: sensed CAR (Car), 2 axles, fare 3.00
      Class [CAR]:
      Fixing vehicle 5: sensed CAR, 2 axles, paid 3.00 as CAR
      New class [Enter to leave it]:
      Change vehicle 5 to 3.00 as VAN (Van)? [y/n]
      Changed vehicle 5 to 3.00 as VAN
      Vehicle 7: sensed CAR (Car), 2 axles, fare 3.00
      Class [CAR]:
      Fixing vehicle 6: sensed CAR, 2 axles, paid 2.50 as CAR
      New class [Enter to leave it]:
      Change vehicle 6 to 3.00 as VAN (Van)? [y/n]
      Changed vehicle 6 to 3.00 as VAN. Collect 0.50
      Vehicle 7: sensed CAR (Car), 2 axles, fare 3.00
      Class [CAR]:
      Shift total: 12.00 from 3 vehicles

      """
    expect audited()[3..] == ["5,2,CAR,VAN,,0.00", "6,2,CAR,VAN,,0.50"]
  })
}

test "/fix can be shortened, and takes one id, in its own case" with scenarios {
  with_feed("9 CAR 2\n", () => {
    write_audit(["a1,1,Car,Car,,3.00"])
    fixing: Str = "Fixing vehicle a1: sensed Car, 1 axle, paid 3.00 as Car"
    (typed, reply) = each(
      (" /FI \t a1 ", fixing),
      ("/fix A1", "No such vehicle in this shift."),
      ("/fix a", "No such vehicle in this shift."),
      ("/fix a1 a1", help),
      ("/fixa1", help),
      ("/ a1", help),
    )
    expect output_for("{typed}\n").lines()[3] == reply
  })
}

test "the class that a vehicle has is recognized in either case" with scenarios {
  with_feed("9 CAR 2\n", () => {
    write_audit(["7,2,Car,Car,,3.00"])
    expect output_for("/fix\nCAR\n").contains("Vehicle 7 is unchanged.\n")
  })
}

test "the class that a vehicle has leaves it unchanged, even if its fare has changed"
    with scenarios {
  with_feed("2 CAR 2\n", () => {
    write_audit(["1,2,CAR,CAR,,2.50"])
    expect output_for("/fix 1\ncar\n\n") == """
      {help}
      Vehicle 2: sensed CAR (Car), 2 axles, fare 3.00
      Class [CAR]:
      Fixing vehicle 1: sensed CAR, 2 axles, paid 2.50 as CAR
      New class [Enter to leave it]:
      Vehicle 1 is unchanged.
      Vehicle 2: sensed CAR (Car), 2 axles, fare 3.00
      Class [CAR]:
      Charged 3.00: vehicle 2 as CAR
      Shift total: 5.50 from 2 vehicles

      """
    expect audited() == ["1,2,CAR,CAR,,2.50", "2,2,CAR,CAR,,3.00"]
  })
}

test "a vehicle can be fixed if only its charged class has left the table" with scenarios {
  with_feed("9 CAR 2\n", () => {
    write_audit(["7,2,CAR,VAN,,4.00"])
    expect output_for("/fix\ncar\ny\n").contains("to 3.00 as CAR. Give back 1.00\n")
  })
}

// Runs the scene with vehicle 7 charged as a truck, and vehicle 8 waiting.
fn with_truck_charged(scene: fn()) {
  with_feed("8 CAR 2\n", () => {
    write_audit(["7,2,TRUCK,TRUCK,,9.00"])
    scene()
  })
}

test "/quit or the end of the input, at any question of a fix, writes nothing" with scenarios {
  with_truck_charged(() => {
    answers = each("", "/quit\n", "car\n", "car\n1\n", "heavy\n", "/waive\n", "/waive\n1\n")
    expect output_for("/fix\n{answers}").ends_with("Shift total: 9.00 from 1 vehicle\n")
    expect audited().size == 1
  })
}

test "a fix of a vehicle that another console has changed says so, however it ends" with scenarios {
  with_truck_charged(() => {
    slow = console_after("/fix\n")
    expect output_for("/fix\n/waive\n2\ny\n").contains("Waived vehicle 7. Give back 9.00\n")
    slow.type_text(each("/waive\n2\ny\n", "car\n1\ny\n", "truck\n", "\n"))
    wait(1s)
    expect slow.stdout().contains("\nVehicle 7 was changed at another console.\nVehicle 8: ")
    expect audited()[1..] == ["7,2,TRUCK,,unpaid,-9.00"]
  })
}

test "two consoles that waive a vehicle at once give its fare back once" with scenarios {
  with_truck_charged(() => {
    outcomes =
      simulate(only: [], () => tasks.map_index(2, _ => output_for("/fix\n/waive\n2\ny\n/quit\n")))
    expect outcomes.sum(output => output.count("Give back 9.00")) == 1
    expect audited()[1..] == ["7,2,TRUCK,,unpaid,-9.00"]
  })
}

test "a waiting vehicle that another console charges during a fix comes back as a repeat"
    with scenarios {
  with_truck_charged(() => {
    slow = console_after("/fix\n")
    _ = output_for("\n")
    slow.type_text("\n")
    expect slow.wait_for_exit(1s) == 0
    expect slow.stdout()
      .contains("Vehicle 7 is unchanged.\nVehicle 8 was already charged 3.00 as CAR\n")
  })
}

test "losing a change's line stops the console" with scenarios {
  with_truck_charged(() => {
    console = console_after("/fix\ncar\n1\ny\n")
    write_audit(["7,2,TRUCK,TRUCK,,9.00"])
    console.type_text(each("/fix\n", "/total\n", "\n"))
    expect console.wait_for_exit(1s) == 3
    expect console.stderr()
      == "booth: can't use the audit file: it has lost vehicle 7's line. Put that back before you restart\n"
    expect audited().size == 1
  })
}

test "a full disk stops the console before a change is shown" with scenarios {
  with_truck_charged(() => {
    console = console_after(each("/fix\ncar\n1\n", "/fix\n/waive\n1\n"))
    set_disk_fault(:full)
    console.type_text("y\n")
    expect console.wait_for_exit(1s) == 3
    expect console.stdout().ends_with("[y/n]\n")
    set_disk_fault(:ok)
    expect audited().size == 1
  })
}

test "whatever fails, a change that was shown is kept, and trying again gives nothing back twice"
    with scenarios {
  with_feed("7 TRUCK 2\n8 CAR 2\n", () => {
    _ = output_for("\n")
    answers = "/fix 7\ncar\n4\ny\n/quit\n"
    outcome = simulate(() => run_command(arguments, input: answers))
    power_loss()
    if outcome.stdout.contains("Give back") {
      expect scenarios.holds(read_file("shift.csv"), ",7,2,TRUCK,CAR,permit,-6.00\n")
    }

    expect totals(run_command(arguments, input: answers)) == ["3.00 from 1 vehicle"]
    power_loss()
    expect audited() == ["7,2,TRUCK,TRUCK,,9.00", "7,2,TRUCK,CAR,permit,-6.00"]
  })
}
