// These tests have two consoles ask about one vehicle. Their fixes are tested in fix.tests.
import tasks
import server/scenarios { run_command, start_command, wait, write_file }
import ./scenes { arguments, audited, reused_id, totals, with_feed }

test "of two consoles that are asking about one vehicle, only the first to answer charges it"
    with scenarios {
  with_feed("1 CAR 2\n", () => {
    (slow, quick) = (start_command(arguments), start_command(arguments))
    wait(1s)
    quick.type_text("\n")
    expect quick.wait_for_exit(1s) == 0
    slow.type_text("bus\ny\n")
    expect slow.wait_for_exit(1s) == 0
    expect slow.stdout()
      .ends_with("Vehicle 1 was already charged 3.00 as CAR\nShift total: 3.00 from 1 vehicle\n")
  })
}

test "an id that another console charges during the question is reported if its reading differs"
    with scenarios {
  with_feed("7 HEAVY 6\n", () => {
    slow = start_command(arguments)
    wait(1s)
    write_file("other", "7 CAR 2\n")
    expect run_command(arguments.replace("feed", "other"), input: "\n").exit_code == 0
    slow.type_text("\n")
    expect slow.wait_for_exit(1s) == 1
    expect slow.stdout().ends_with(
      "Class [HEAVY]:\n{reused_id(1, "7", "CAR, 2 axles")}\nShift total: 3.00 from 1 vehicle\n"
    )
    expect audited() == ["7,2,CAR,CAR,,3.00"]
  })
}

test "of a waiver and a charge at two consoles, only the first to be answered counts"
    with scenarios {
  with_feed("1 CAR 2\n", () => {
    (waive, charge) = ("/waive\n3\ny\n", "\n")
    (first, second, line, verdict) = each(
      (waive, charge, "1,2,CAR,,emergency,0.00", "waived"),
      (charge, waive, "1,2,CAR,CAR,,3.00", "charged 3.00 as CAR"),
    )
    slow = start_command(arguments)
    wait(1s)
    expect run_command(arguments, input: first).exit_code == 0
    slow.type_text(second)
    expect slow.wait_for_exit(1s) == 0
    expect slow.stdout().contains("Vehicle 1 was already {verdict}\n")
    expect audited() == [line]
  })
}

test "two consoles at once charge each vehicle once" with scenarios {
  with_feed("1 CAR 2\n2 BUS 2\n", () => {
    outcomes =
      simulate(only: [], () => tasks.map_index(2, _ => run_command(arguments, input: "\n\n")))
    expect outcomes.sum(outcome => outcome.stdout.count("Charged")) == 2
    expect outcomes.all(outcome => totals(outcome) == ["9.00 from 2 vehicles"])
    expect audited() == ["1,2,CAR,CAR,,3.00", "2,2,BUS,BUS,,6.00"]
  })
}
