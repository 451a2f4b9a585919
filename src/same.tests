// These tests of /same run the real main on a simulated machine.
import server/scenarios { start_command, wait, write_file }
import ./scenes {
  arguments, audited, console_after, help, lower_class_menu, output_for, waiver_menu, with_feed,
}

test "a correction is repeated past a plain confirmation, but not after a restart" with scenarios {
  with_feed("7 TRUCK 2\n8 TRUCK 2\n9 BUS 2\n10 TRUCK 2\n", () => {
    expect output_for("car\n1\ny\n/same\ny\n\n/S\ny\n") == """
      {help}
      Vehicle 7: sensed TRUCK (Rigid truck), 2 axles, fare 9.00
      Class [TRUCK]:
      {lower_class_menu}
      Charge 3.00 as CAR (Car) instead of 9.00 as TRUCK? [y/n]
      Charged 3.00: vehicle 7 as CAR, sensed TRUCK
      Vehicle 8: sensed TRUCK (Rigid truck), 2 axles, fare 9.00
      Class [TRUCK]:
      Same as vehicle 7: CAR, Height misread (roof load, aerial)
      Charge 3.00 as CAR (Car) instead of 9.00 as TRUCK? [y/n]
      Charged 3.00: vehicle 8 as CAR, sensed TRUCK
      Vehicle 9: sensed BUS (Bus or coach), 2 axles, fare 6.00
      Class [BUS]:
      Charged 6.00: vehicle 9 as BUS
      Vehicle 10: sensed TRUCK (Rigid truck), 2 axles, fare 9.00
      Class [TRUCK]:
      Same as vehicle 8: CAR, Height misread (roof load, aerial)
      Charge 3.00 as CAR (Car) instead of 9.00 as TRUCK? [y/n]
      Charged 3.00: vehicle 10 as CAR, sensed TRUCK
      Shift total: 15.00 from 4 vehicles

      """
    expect audited() == [
      "7,2,TRUCK,CAR,height_misread,3.00", "8,2,TRUCK,CAR,height_misread,3.00", "9,2,BUS,BUS,,6.00",
      "10,2,TRUCK,CAR,height_misread,3.00",
    ]

    write_file("feed", "10 TRUCK 2\n11 CAR 2\n12 CAR 2\n")
    expect output_for("/same\ncartr\ny\n/same\ny\n") == """
      {help}
      Vehicle 10 was already charged 3.00 as CAR, sensed TRUCK
      Vehicle 11: sensed CAR (Car), 2 axles, fare 3.00
      Class [CAR]:
      No correction to repeat.
      Class [CAR]:
      Charge 4.50 as CARTR (Car with trailer) instead of 3.00 as CAR? [y/n]
      Charged 4.50: vehicle 11 as CARTR, sensed CAR
      Vehicle 12: sensed CAR (Car), 2 axles, fare 3.00
      Class [CAR]:
      Same as vehicle 11: CARTR
      Charge 4.50 as CARTR (Car with trailer) instead of 3.00 as CAR? [y/n]
      Charged 4.50: vehicle 12 as CARTR, sensed CAR
      Shift total: 24.00 from 6 vehicles

      """
    expect audited()[4..] == ["11,2,CAR,CARTR,,4.50", "12,2,CAR,CARTR,,4.50"]
  })
}

test "a waiver or a dropped correction leaves the last correction as it was" with scenarios {
  with_feed("1 TRUCK 2\n2 CAR 2\n3 TRUCK 2\n", () => {
    expect output_for("bus\n4\ny\n/waive\n3\ny\ncar\n1\nn\n/same 1\n/same\nn\n/same\ny\n") == """
      {help}
      Vehicle 1: sensed TRUCK (Rigid truck), 2 axles, fare 9.00
      Class [TRUCK]:
      {lower_class_menu}
      Charge 6.00 as BUS (Bus or coach) instead of 9.00 as TRUCK? [y/n]
      Charged 6.00: vehicle 1 as BUS, sensed TRUCK
      Vehicle 2: sensed CAR (Car), 2 axles, fare 3.00
      Class [CAR]:
      {waiver_menu}
      Waive the fare of vehicle 2? [y/n]
      Waived vehicle 2
      Vehicle 3: sensed TRUCK (Rigid truck), 2 axles, fare 9.00
      Class [TRUCK]:
      {lower_class_menu}
      Charge 3.00 as CAR (Car) instead of 9.00 as TRUCK? [y/n]
      Correction dropped. Nothing has been charged.
      Class [TRUCK]:
      {help}
      Class [TRUCK]:
      Same as vehicle 1: BUS, Permit or exemption shown
      Charge 6.00 as BUS (Bus or coach) instead of 9.00 as TRUCK? [y/n]
      Correction dropped. Nothing has been charged.
      Class [TRUCK]:
      Same as vehicle 1: BUS, Permit or exemption shown
      Charge 6.00 as BUS (Bus or coach) instead of 9.00 as TRUCK? [y/n]
      Charged 6.00: vehicle 3 as BUS, sensed TRUCK
      Shift total: 12.00 from 2 vehicles, 1 waived

      """
    expect audited()
      == ["1,2,TRUCK,BUS,permit,6.00", "2,2,CAR,,emergency,0.00", "3,2,TRUCK,BUS,permit,6.00"]
  })
}

test "a fix can be repeated, and can repeat one" with scenarios {
  with_feed("1 TRUCK 2\n2 TRUCK 2\n3 TRUCK 2\n", () => {
    expect output_for("\n\n/fix 1\ncar\n1\ny\n/fix 2\n/same\ny\n/fix 1\n/same\n/same\ny\n") == """
      {help}
      Vehicle 1: sensed TRUCK (Rigid truck), 2 axles, fare 9.00
      Class [TRUCK]:
      Charged 9.00: vehicle 1 as TRUCK
      Vehicle 2: sensed TRUCK (Rigid truck), 2 axles, fare 9.00
      Class [TRUCK]:
      Charged 9.00: vehicle 2 as TRUCK
      Vehicle 3: sensed TRUCK (Rigid truck), 2 axles, fare 9.00
      Class [TRUCK]:
      Fixing vehicle 1: sensed TRUCK, 2 axles, paid 9.00 as TRUCK
      New class [Enter to leave it]:
      {lower_class_menu}
      Change vehicle 1 to 3.00 as CAR (Car)? [y/n]
      Changed vehicle 1 to 3.00 as CAR. Give back 6.00
      Vehicle 3: sensed TRUCK (Rigid truck), 2 axles, fare 9.00
      Class [TRUCK]:
      Fixing vehicle 2: sensed TRUCK, 2 axles, paid 9.00 as TRUCK
      New class [Enter to leave it]:
      Same as vehicle 1: CAR, Height misread (roof load, aerial)
      Change vehicle 2 to 3.00 as CAR (Car)? [y/n]
      Changed vehicle 2 to 3.00 as CAR. Give back 6.00
      Vehicle 3: sensed TRUCK (Rigid truck), 2 axles, fare 9.00
      Class [TRUCK]:
      Fixing vehicle 1: sensed TRUCK, 2 axles, paid 3.00 as CAR
      New class [Enter to leave it]:
      Same as vehicle 2: CAR, Height misread (roof load, aerial)
      Vehicle 1 is unchanged.
      Vehicle 3: sensed TRUCK (Rigid truck), 2 axles, fare 9.00
      Class [TRUCK]:
      Same as vehicle 2: CAR, Height misread (roof load, aerial)
      Charge 3.00 as CAR (Car) instead of 9.00 as TRUCK? [y/n]
      Charged 3.00: vehicle 3 as CAR, sensed TRUCK
      Shift total: 9.00 from 3 vehicles

      """
    expect audited() == [
      "1,2,TRUCK,TRUCK,,9.00", "2,2,TRUCK,TRUCK,,9.00", "1,2,TRUCK,CAR,height_misread,-6.00",
      "2,2,TRUCK,CAR,height_misread,-6.00", "3,2,TRUCK,CAR,height_misread,3.00",
    ]
  })
}

test "the sensed class is charged at once, and a higher one has no reason" with scenarios {
  with_feed("1 TRUCK 2\n2 BUS 2\n3 CAR 2\n", () => {
    expect output_for("bus\n4\ny\n/same\n/same\ny\n") == """
      {help}
      Vehicle 1: sensed TRUCK (Rigid truck), 2 axles, fare 9.00
      Class [TRUCK]:
      {lower_class_menu}
      Charge 6.00 as BUS (Bus or coach) instead of 9.00 as TRUCK? [y/n]
      Charged 6.00: vehicle 1 as BUS, sensed TRUCK
      Vehicle 2: sensed BUS (Bus or coach), 2 axles, fare 6.00
      Class [BUS]:
      Same as vehicle 1: BUS, Permit or exemption shown
      Charged 6.00: vehicle 2 as BUS
      Vehicle 3: sensed CAR (Car), 2 axles, fare 3.00
      Class [CAR]:
      Same as vehicle 1: BUS, Permit or exemption shown
      Charge 6.00 as BUS (Bus or coach) instead of 3.00 as CAR? [y/n]
      Charged 6.00: vehicle 3 as BUS, sensed CAR
      Shift total: 18.00 from 3 vehicles

      """
    expect audited() == ["1,2,TRUCK,BUS,permit,6.00", "2,2,BUS,BUS,,6.00", "3,2,CAR,BUS,,6.00"]
  })
}

test "a lower class is refused if this vehicle has too many axles for it" with scenarios {
  with_feed("1 TRUCK 3\n2 TRUCK 2\n3 TRUCK 3\n", () => {
    (before, question) =
      each(("", "Class [TRUCK]:"), ("/fix 1\n", "New class [Enter to leave it]:"))
    expect output_for("\ncar\n1\ny\n{before}/same\n").ends_with("""
      Same as vehicle 2: CAR, Height misread (roof load, aerial)
      Refused: CAR allows at most 2 axles, and the sensors measured 3.
      {question}
      Shift total: 12.00 from 2 vehicles

      """)
    expect audited().size == 2
  })
}

test "a lower class asks for a reason if the last correction had none" with scenarios {
  with_feed("1 TRUCK 2\n2 CAR 2\n3 TRUCK 2\n4 TRUCK 2\n", () => {
    expect output_for("bus\n4\ny\n/same\ny\n/same\n1\nn\n/same\n5\ny\n/same\ny\n").ends_with("""
      Same as vehicle 2: BUS
      {lower_class_menu}
      Charge 6.00 as BUS (Bus or coach) instead of 9.00 as TRUCK? [y/n]
      Correction dropped. Nothing has been charged.
      Class [TRUCK]:
      Same as vehicle 2: BUS
      {lower_class_menu}
      Charge 6.00 as BUS (Bus or coach) instead of 9.00 as TRUCK? [y/n]
      Charged 6.00: vehicle 3 as BUS, sensed TRUCK
      Vehicle 4: sensed TRUCK (Rigid truck), 2 axles, fare 9.00
      Class [TRUCK]:
      Same as vehicle 3: BUS, Supervisor's instruction
      Charge 6.00 as BUS (Bus or coach) instead of 9.00 as TRUCK? [y/n]
      Charged 6.00: vehicle 4 as BUS, sensed TRUCK
      Shift total: 24.00 from 4 vehicles

      """)
    expect audited()[2..] == ["3,2,TRUCK,BUS,supervisor,6.00", "4,2,TRUCK,BUS,supervisor,6.00"]
  })
}

test "a fix back to the sensed class is confirmed, has no reason and isn't a correction"
    with scenarios {
  with_feed("1 CAR 2\n2 BUS 2\n3 BUS 2\n", () => {
    output = output_for("bus\ny\ncar\n4\ny\n/fix 1\n/same\ny\n/same\n")
    expect output.contains("Change vehicle 1 to 3.00 as CAR (Car)? [y/n]\n")
    expect output.count("Same as vehicle 2: CAR, Permit or exemption shown\n") == 2
    expect audited()[2..] == ["1,2,CAR,CAR,,-3.00"]
  })
}

test "a correction that another console got in ahead of isn't repeated, and nor is that one's"
    with scenarios {
  with_feed("1 TRUCK 2\n2 TRUCK 2\n3 TRUCK 2\n", () => {
    _ = output_for("\n")
    start = each("", "/fix 1\n")
    slow = console_after("{start}car\n1\n")
    _ = output_for("{start}bus\n4\ny\n")
    slow.type_text("y\n/same\n")
    wait(1s)
    expect slow.stdout().ends_with("Class [TRUCK]:\nNo correction to repeat.\nClass [TRUCK]:\n")
    expect audited().size == 2
  })
}

test "consoles that share a file each repeat their own correction" with scenarios {
  with_feed("1 TRUCK 2\n2 TRUCK 2\n", () => {
    first = console_after("car\n1\ny\n")
    write_file("other", "5 HEAVY 2\n6 HEAVY 2\n")
    second = start_command(arguments.replace("feed", "other"))
    second.type_text("bus\n4\ny\n")
    wait(1s)
    first.type_text("/same\ny\n")
    second.type_text("/same\ny\n")
    wait(1s)
    expect audited()[2..].sorted()
      == ["2,2,TRUCK,CAR,height_misread,3.00", "6,2,HEAVY,BUS,permit,6.00"]
  })
}
