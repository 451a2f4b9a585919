// These tests are about how answers are read from a pipe, and where they end.
import server/scenarios { remove_file, run_command }
import ./scenes { arguments, audited, help, lower_class_menu, output_for, with_feed }

test "each question is asked again until its answer will do" with scenarios {
  with_feed("1 TRUCK 2\n", () => {
    again = "Reason [1-5, or Enter to go back]:"
    question = "Charge 4.50 as CARTR (Car with trailer) instead of 9.00 as TRUCK? [y/n]"
    expect output_for("van\nca\nCarT\n0\n6\npermit\n4\n\nok\nYES\n") == """
      {help}
      Vehicle 1: sensed TRUCK (Rigid truck), 2 axles, fare 9.00
      Class [TRUCK]:
      No such class. The classes are MOTO, CAR, CARTR, BUS, TRUCK, HEAVY.
      Class [TRUCK]:
      More than one class starts that way: CAR, CARTR.
      Class [TRUCK]:
      {lower_class_menu}
      {again}
      {again}
      {again}
      {question}
      {question}
      {question}
      Charged 4.50: vehicle 1 as CARTR, sensed TRUCK
      Shift total: 4.50 from 1 vehicle

      """
    expect audited() == ["1,2,TRUCK,CARTR,permit,4.50"]
  })
}

test "answers may end in CR LF" with scenarios {
  with_feed("\u{feff}1 CAR 2\r\n\r\n2 BUS 3", () => {
    expect output_for("\r\ntruck\r\ny\r\n") == """
      {help}
      Vehicle 1: sensed CAR (Car), 2 axles, fare 3.00
      Class [CAR]:
      Charged 3.00: vehicle 1 as CAR
      Vehicle 2: sensed BUS (Bus or coach), 3 axles, fare 6.00
      Class [BUS]:
      Charge 9.00 as TRUCK (Rigid truck) instead of 6.00 as BUS? [y/n]
      Charged 9.00: vehicle 2 as TRUCK, sensed BUS
      Shift total: 12.00 from 2 vehicles

      """
    expect audited() == ["1,2,CAR,CAR,,3.00", "2,3,BUS,TRUCK,,9.00"]
  })
}

test "the end of the input isn't an answer, and a restart picks up at that vehicle" with scenarios {
  with_feed("1 CAR 2\n2 BUS 2\n", () => {
    expect run_command(arguments, input: each("\n", "\ncar\n", "\ncar\n1\n")).exit_code == 0
    expect audited() == ["1,2,CAR,CAR,,3.00"]
    expect run_command(arguments, input: "\n").stdout
      .starts_with("{help}\nVehicle 1 was already charged 3.00 as CAR\nVehicle 2: ")
    expect audited() == ["1,2,CAR,CAR,,3.00", "2,2,BUS,BUS,,6.00"]
  })
}

test "blanks with no line break are just the end of the input, but a last y is a yes"
    with scenarios {
  with_feed("1 CAR 2\n2 TRUCK 3\n3 CAR 2\n", () => {
    second = "Vehicle 2: sensed TRUCK (Rigid truck), 3 axles, fare 9.00\nClass [TRUCK]:"
    repeat = "{help}\nVehicle 1 was already charged 3.00 as CAR"
    expect output_for("\n    ") == """
      {help}
      Vehicle 1: sensed CAR (Car), 2 axles, fare 3.00
      Class [CAR]:
      Charged 3.00: vehicle 1 as CAR
      {second}
      Shift total: 3.00 from 1 vehicle

      """
    expect output_for("\r") == "{repeat}\n{second}\nShift total: 3.00 from 1 vehicle\n"
    expect audited() == ["1,2,CAR,CAR,,3.00"]

    expect output_for("  \r\nbus\ny") == """
      {repeat}
      {second}
      Charged 9.00: vehicle 2 as TRUCK
      Vehicle 3: sensed CAR (Car), 2 axles, fare 3.00
      Class [CAR]:
      Charge 6.00 as BUS (Bus or coach) instead of 3.00 as CAR? [y/n]
      Charged 6.00: vehicle 3 as BUS, sensed CAR
      Shift total: 18.00 from 3 vehicles

      """
    expect audited() == ["1,2,CAR,CAR,,3.00", "2,3,TRUCK,TRUCK,,9.00", "3,2,CAR,BUS,,6.00"]
  })
}

test "blanks with no line break don't leave a fix, or go back from the menu" with scenarios {
  with_feed("1 TRUCK 2\n2 CAR 2\n", () => {
    expect output_for("car\n  ")
      .ends_with("{lower_class_menu}\nShift total: 0.00 from 0 vehicles\n")
    expect audited().is_empty()
    expect output_for("\n/fix\n\t")
      .ends_with("New class [Enter to leave it]:\nShift total: 9.00 from 1 vehicle\n")
    expect audited() == ["1,2,TRUCK,TRUCK,,9.00"]
  })
}

table Blank | text: Str {
  space     | " "
  tab       | "\t"
  cr        | "\r"
  vertical  | "\u{b}"
  no_break  | "\u{a0}"
  mark      | "\u{feff}"
}

test "at any question, ending the input in blanks changes nothing" (blanks: List<Blank>)
    with scenarios {
  with_feed("1 BUS 2\n2 BUS 2\n", () => {
    answers = each("", "\n", "car\n", "truck\n", "/waive\n", "\n/fix\n")
    plain = (output_for(answers), audited())
    remove_file("shift.csv")
    expect (output_for(answers + blanks.map(blank => copy blank.text).join("")), audited()) == plain
  })
}
