// These tests type ahead at a simulated terminal. keyboard.stet says which keys are kept.
import server/scenarios { HostProcess, wait }
import ./scenes { at_terminal, audited, help, press, screen }

test "an Enter that's pressed twice doesn't charge the next vehicle" with scenarios {
  at_terminal("1 CAR 2\n2 BUS 2\n", "", console => {
    press(console, "\r\r", "Class [BUS]")
    expect audited() == ["1,2,CAR,CAR,,3.00"]
  })
}

test "an answer that's typed again doesn't charge the next vehicle" with scenarios {
  at_terminal("1 CAR 2\n2 CAR 5\n", each("", "TERM=dumb"), console => {
    press(console, "\rcar\r", "Vehicle 2")
    expect audited() == ["1,2,CAR,CAR,,3.00"]
  })
}

test "a half-typed line that comes with an Enter is kept for the next vehicle" with scenarios {
  at_terminal("1 TRUCK 2\n2 TRUCK 2\n", "", console => {
    press(console, "car\r", "Reason")
    press(console, "\r", "[y/n]")
    press(console, "y\r/same", "Class [TRUCK]: /same")
    press(console, "\r", "Same as vehicle 1")
    press(console, "y\r", "Charged 3.00: vehicle 2")
    expect audited() == ["1,2,TRUCK,CAR,height_misread,3.00", "2,2,TRUCK,CAR,height_misread,3.00"]
  })
}

test "a class that's typed after an Enter too many is kept" with scenarios {
  at_terminal("1 TRUCK 2\n", "", console => {
    press(console, "/total\r\rbus", "Class [TRUCK]: bus")
    press(console, "\r", "Supervisor's instruction")
    press(console, "\r", "[y/n]")
    press(console, "y\r", "Charged 6.00")
    expect audited() == ["1,2,TRUCK,BUS,height_misread,6.00"]
  })
}

table EarlyKeys | typed: Str {
  enter         | "\r"
  space         | " "
  tab           | "\t"
  up            | "\u{1b}[A"
  backspace     | "\u{7f}"
  sensed_code   | "bus\r"
  higher_class  | "heavy\ry\r"
  lower_class   | "car\r1\ry\r"
  total         | "/total\r"
  waiver        | "/waive\r\u{1b}[B\ry\r"
}

type TypedAhead = List<EarlyKeys> where it.size <= 5

test "nothing that's typed before a vehicle is shown answers for it" (early: TypedAhead)
    with scenarios {
  at_terminal("1 CAR 2\n2 BUS 2\n", each("", "TERM=dumb"), console => {
    press(console, "\r{early.map(keys => copy keys.typed).join("")}\r", "Class [BUS]")
    expect audited() == ["1,2,CAR,CAR,,3.00"]

    press(console, "truck\ry\r", "Charged 9.00")
    expect audited() == ["1,2,CAR,CAR,,3.00", "2,2,BUS,TRUCK,,9.00"]
  })
}

// What's typed at a bus that isn't an Enter for the sensed class, and what its Enter should show.
table Line | typed: Str | shown: Str {
  lower    | "car"      | "Supervisor's instruction"
  higher   | "heavy"    | "Charge 14.00 as HEAVY"
  tabbed   | "h\t"      | "Charge 14.00 as HEAVY"
  edited   | "x\u{7f}h" | "Charge 14.00 as HEAVY"
  unknown  | "xmoto"    | "No such class"
  total    | "/total"   | "Shift total"
  waive    | "/waive"   | "Emergency vehicle"
  quit     | "/quit"    | "Shift total"
}

// Types `ahead` together with the start of the line, and the rest of the line a second later.
fn expect_whole_line(console: HostProcess, ahead: Str, line: Line, cut: u8) {
  at = Int(cut) % (line.typed.size + 1)
  press(console, "{ahead}{line.typed[..at]}", "Class [BUS]")
  before = audited()
  press(console, "{line.typed[at..]}\r", line.shown)
  expect audited() == before
}

// The ways for vehicle 2 to be shown: the answers that come first, and then the last one.
table Approach | first: Str | last: Str {
  charge       | ""         | "\r"
  correction   | "truck\r"  | "y\r"
  refused_fix  | "\r"       | "/fix 9\r"
}

test "however much of a line is typed before a vehicle is shown, its Enter acts on all of it" (
  approach: Approach,
  early: TypedAhead,
  line: Line,
  cut: u8,
) with scenarios {
  at_terminal("1 CAR 2\n2 BUS 2\n", "", console => {
    press(console, approach.first, "Vehicle 1")
    dropped = early.map(keys => "{keys.typed}\r").join("")
    expect_whole_line(console, "{approach.last}{dropped}", line, cut)
    expect audited().size == 1
  })
}

// The ways back to the same vehicle's class prompt.
table Detour | first: Str | last: Str {
  help       | ""         | "/\r"
  unknown    | ""         | "van\r"
  ambiguous  | ""         | "ca\r"
  no_repeat  | ""         | "/same\r"
  declined   | "truck\r"  | "n\r"
}

type ExtraEnters = Int where 0 <= it <= 3

test "however many Enters come before a line, they're ignored, and its own acts on all of it" (
  detour: Detour,
  extra: ExtraEnters,
  line: Line,
  cut: u8,
) with scenarios {
  at_terminal("1 BUS 2\n", "", console => {
    press(console, detour.first, "Vehicle 1")
    expect_whole_line(console, detour.last + each("\r", "\n").repeat(extra), line, cut)
    expect audited().is_empty()
  })
}

test "a whole line after an Enter too many is kept too" with scenarios {
  at_terminal("1 TRUCK 3\n", "", console => {
    press(console, "car\r\rheavy\r\ry\r", "Charged 14.00")
    expect audited() == ["1,3,TRUCK,HEAVY,,14.00"]
  })
}

test "after an early Enter, the menu keeps a half-typed line, and drops whole ones" with scenarios {
  at_terminal("1 BUS 2\n", "", console => {
    press(console, "/waive\r\r{each("", "y\r")}emer", "Emergency vehicle")
    expect not screen(console).contains("[y/n]")
    press(console, "\r", "[y/n]")
    press(console, "y\r", "Waived vehicle 1")
    expect audited() == ["1,2,BUS,,emergency,0.00"]
  })
}

test "an Enter that's held down answers no later question, and what follows it is kept"
    with scenarios {
  at_terminal("1 BUS 2\n", "", console => {
    (answer, next, shown) = each(("/total", "/waive", "Emergency"), ("car", "perm", "[y/n]"))
    console.type_text(answer)
    for _ in 0..20 {
      console.type_text("\r")
      wait(30ms)
    }

    press(console, next, next)
    expect not screen(console).contains(shown)
    press(console, "\r", shown)
    expect audited().is_empty()
  })
}

test "nothing that's typed ahead answers for a reopened vehicle, or for the one that's shown again" (
  early: TypedAhead,
) with scenarios {
  at_terminal("1 CAR 2\n2 BUS 2\n", each("", "TERM=dumb"), console => {
    ahead = "\r{early.map(keys => copy keys.typed).join("")}\r"
    press(console, "\r", "Class [BUS]")
    press(console, "/fix 9{ahead}", "No such vehicle")
    press(console, "/fix{ahead}", "New class")
    press(console, "truck\r", "[y/n]")
    press(console, "y{ahead}", "Collect 6.00")
    expect audited() == ["1,2,CAR,CAR,,3.00", "1,2,CAR,TRUCK,,6.00"]
  })
}
