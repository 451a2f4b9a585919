#!/usr/bin/env python3
"""Hangs up on the built program's keyboard or sensors, after it has charged one vehicle."""
import os
import signal

from harness import audited, command, on_terminals, pseudo_terminal


def hang_up(device, term, next_reading, prompt, last_words, exit_code):
    # Each has a pseudo-terminal of its own, so that one can fail while the others work.
    with pseudo_terminal() as keyboard, pseudo_terminal() as screen, pseudo_terminal() as (sensors, lane):
        with on_terminals(command(os.ttyname(lane.fileno())), term, keyboard, screen, sensors) as console:
            console.sense(f"1 CAR 2\n{next_reading}", "Class [CAR]")
            console.press("\r", "Charged 3.00")
            console.expect(prompt)
            (console.keyboard if device == "keyboard" else console.sensors).close()
            console.expect(last_words)
            assert console.exit_code() == exit_code

    assert audited() == ["1,2,CAR,CAR,,3.00"]
    os.remove("shift.csv")


NO_ANSWER = "booth: can't read the attendant's answer: "
NO_SENSORS = "booth: can't read the sensors: "
hang_up("keyboard", "dumb", "2 BUS 2\n", "Class [BUS]", NO_ANSWER, 3)
hang_up("keyboard", "xterm", "", "Waiting for a vehicle.", NO_ANSWER, 3)
hang_up("keyboard", "xterm", "2 BUS 2\n", "Class [BUS]", "Shift total: 3.00", -signal.SIGHUP)
hang_up("sensors", "xterm", "2 BUS 1", "Waiting for a vehicle.", NO_SENSORS, 3)
hang_up("keyboard", "dumb", "2 BUS 2\n", "Class [BUS]", "LEFT WAITING: 2 BUS 2", 3)
