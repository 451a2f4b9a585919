#!/usr/bin/env python3
"""Runs the built program at a real terminal, with the sensors on a named pipe."""
import fcntl
import time

from harness import at_terminal, audited, command, named_pipe, through_pipes


def with_typed_answers():
    with at_terminal(audit="typed.csv") as console:
        # In an empty lane, commands work, and Enter isn't saved up for the next vehicle.
        console.expect("Waiting for a vehicle.")
        console.press("\r", "Waiting for a vehicle.")
        console.press("/waive\r", "Commands: ")

        # A reading may come in pieces, with a command between them.
        console.sensors.write(b"1 BU")
        console.press("/total\r", "Shift total: 0.00 from 0 vehicles")
        console.sense("S 2\n", "Class [BUS]")
        console.press("c\t\r", "Supervisor")
        console.press("\r", "[y/n]")
        console.press("y\r", "Charged 3.00: vehicle 1 as CAR, sensed BUS")
        assert audited("typed.csv") == ["1,2,BUS,CAR,height_misread,3.00"]

        # If a vehicle arrives in the middle of a command, that command's Enter doesn't charge it.
        console.expect("Waiting for a vehicle.")
        console.press("/total", "/total")
        console.sense("2 CAR 2\n", "Class [CAR]")
        console.press("\r", "Shift total: 3.00 from 1 vehicle")
        console.expect("Class [CAR]")
        console.press("\r", "Charged 3.00: vehicle 2 as CAR")

        # Answers that are typed while the audit file is busy aren't taken for the next vehicle's.
        console.sense("3 CAR 2\n4 BUS 2\n", "Class [CAR]")
        with open("typed.csv") as busy:
            fcntl.flock(busy, fcntl.LOCK_SH)
            console.type("\r \r")
            time.sleep(0.2)
            console.type("car\r\x1b[B\ry\r")
            time.sleep(0.2)
        console.expect("Class [BUS]")
        console.press("/total\r", "Shift total: 9.00 from 3 vehicles")
        console.expect("Class [BUS]")
        console.press("\r", "Charged 6.00: vehicle 4 as BUS")

        console.expect("Waiting for a vehicle.")
        console.press("/quit\r", "Shift total: 15.00 from 4 vehicles")
        assert console.exit_code() == 0


def with_piped_answers():
    with named_pipe() as sensors, through_pipes(command(audit="piped.csv"), sensors) as console:
        # These answers wait for their vehicle.
        console.type("bus\ny\n")
        console.keyboard.close()
        console.expect("Waiting for a vehicle.")
        console.sense("1 CAR 2\n", "Waiting for a vehicle.")

        sensors.close()
        console.expect("Shift total: 6.00 from 1 vehicle")
        assert console.exit_code() == 0
        assert audited("piped.csv") == ["1,2,CAR,BUS,,6.00"]


with_typed_answers()
with_piped_answers()
