// These tests run the real main at a simulated terminal.
import server/scenarios
import ./fixtures
import ./scenes { at_terminal, audited, press, screen }

test "Tab completes a code, and the reason comes from a menu" with scenarios {
  at_terminal("1 TRUCK 3\n", "", console => {
    press(console, "b\t", "Class [TRUCK]: BUS")
    press(console, "\r", "Supervisor's instruction")
    press(
      console,
      "\u{1b}[B\r",
      "Charge 6.00 as BUS (Bus or coach) instead of 9.00 as TRUCK? [y/n]",
    )
    press(console, "\r", "[y/n]")
    expect audited().is_empty()
    press(console, "y\r", "Charged 6.00: vehicle 1 as BUS, sensed TRUCK")
    expect console.wait_for_exit(1s) == 0
    expect audited() == ["1,3,TRUCK,BUS,axles_misread,6.00"]
  })
}

test "Tab completes a command" with scenarios {
  at_terminal("1 CAR 2\n", "", console => {
    press(console, "/t\t", "Class [CAR]: /total")
    press(console, "\r", "Shift total: 0.00 from 0 vehicles")
  })
}

test "/waive completes, and has a menu of its own" with scenarios {
  at_terminal("1 HEAVY 6\n", "", console => {
    press(console, "/w\t", "Class [HEAVY]: /waive")
    press(console, "\r", "Emergency vehicle")
    expect not screen(console).contains("Axles miscounted")
    press(console, "\u{1b}[B\r", "Waive the fare of vehicle 1? [y/n]")
    press(console, "y\r", "Shift total: 0.00 from 0 vehicles, 1 waived")
    expect audited() == ["1,6,HEAVY,,unpaid,0.00"]
  })
}

test "/same completes, and skips the menu" with scenarios {
  at_terminal("1 TRUCK 2\n2 TRUCK 2\n", "", console => {
    press(console, "car\r", "Reason")
    press(console, "\u{1b}[B\r", "[y/n]")
    press(console, "y\r", "Vehicle 2")
    press(console, "/s\t", "Class [TRUCK]: /same")
    press(console, "\r", "Same as vehicle 1: CAR, Axles miscounted")
    expect audited().size == 1
    press(console, "y\r", "Charged 3.00: vehicle 2 as CAR, sensed TRUCK")
    expect audited()[1..] == ["2,2,TRUCK,CAR,axles_misread,3.00"]
  })
}

test "Tab offers every code that starts with what was typed" {
  expect completions(fixtures.lane(), "car").candidates == ["CAR", "CARTR"]
  expect completions(fixtures.lane(), "").candidates.size == 6
}

test "Esc at the menu, or no at the confirmation, goes back to the class" with scenarios {
  at_terminal("1 BUS 2\n", "", console => {
    press(console, "car\r", "Reason")
    if each(true, false) {
      press(console, "\u{1b}", "Correction dropped")
    } else {
      press(console, "\r", "[y/n]")
      press(console, "n\r", "Correction dropped")
    }

    press(console, "\r", "Charged 6.00: vehicle 1 as BUS")
    expect audited() == ["1,2,BUS,BUS,,6.00"]
  })
}

test "Ctrl-C or Ctrl-D at any question closes the console, and charges nothing" with scenarios {
  at_terminal("1 BUS 2\n", "", console => {
    (keys, question) = each(("", "Class"), ("car\r", "Reason"), ("heavy\r", "[y/n]"))
    press(console, keys, question)
    press(console, each("\u{3}", "\u{4}"), "Shift total: 0.00 from 0 vehicles")
    expect console.wait_for_exit(1s) == 0
  })
}

test "a dumb terminal gets the plain questions" with scenarios {
  at_terminal("1 BUS 2\n", "TERM=dumb", console => {
    press(console, "car\r", "Reason [1-5")
    press(console, "4\r", "[y/n]")
    press(console, "y\r", "Charged 3.00")
    expect audited() == ["1,2,BUS,CAR,permit,3.00"]
  })
}

test "a fix has the same completion, menu and question" with scenarios {
  at_terminal("7 TRUCK 2\n8 CAR 2\n", "", console => {
    press(console, "\r", "Class [CAR]")
    press(console, "/f\t", "Class [CAR]: /fix")
    press(console, " 7\r", "Fixing vehicle 7")
    press(console, "b\t", "New class [Enter to leave it]: BUS")
    press(console, "\r", "Supervisor's instruction")
    press(console, "\r", "Change vehicle 7 to 6.00 as BUS (Bus or coach)? [y/n]")
    press(console, "y\r", "Changed vehicle 7 to 6.00 as BUS. Give back 3.00")
    expect audited() == ["7,2,TRUCK,TRUCK,,9.00", "7,2,TRUCK,BUS,height_misread,-3.00"]
  })
}
