#!/usr/bin/env python3
"""Fixes vehicles in the built program, at real terminals and with the sensors on named pipes."""
import contextlib
import time

from harness import at_terminal, audited


@contextlib.contextmanager
def empty_lane(sensors, audit, term):
    with at_terminal(term, sensors, audit) as console:
        console.expect("Waiting for a vehicle.")
        yield console
        console.press("/quit\r", "Shift total")
        assert console.exit_code() == 0


def charge_truck(console):
    console.sense("7 TRUCK 2\n", "Class [TRUCK]")
    console.press("\r", "Waiting for a vehicle.")


def vehicle_arrives_during_fix(term):
    audit = f"arrival-{term}.csv"
    with empty_lane("lane", audit, term) as console:
        console.press("/fix\r", "No such vehicle in this shift.")
        charge_truck(console)
        console.press("/fix\r", "New class [Enter to leave it]")
        console.sensors.write(b"8 CAR 2\n")
        time.sleep(0.3)
        shown = console.press("heavy\r", "[y/n]")

        # The Enter too many doesn't answer for vehicle 8.
        shown += console.press("y\r\r", "Changed vehicle 7 to 14.00 as HEAVY. Collect 5.00")
        assert "Vehicle 8" not in shown
        console.expect("Vehicle 8: sensed CAR")
        console.expect("Class [CAR]")
        console.press("/total\r", "Shift total: 14.00 from 1 vehicle")
        console.expect("Class [CAR]")
    assert audited(audit) == ["7,2,TRUCK,TRUCK,,9.00", "7,2,TRUCK,HEAVY,,5.00"]


def two_consoles_waive(term, second_reason):
    audit = f"shared-{term}.csv"
    with empty_lane("left", audit, term) as first, empty_lane("right", audit, term) as second:
        charge_truck(first)
        for console in [first, second]:
            console.press("/fix 7\r", "New class [Enter to leave it]")
            console.press("/waive\r", "Emergency vehicle")
            console.press(second_reason, "Waive the fare of vehicle 7? [y/n]")
        first.press("y\r", "Waived vehicle 7. Give back 9.00")
        second.press("y\r", "Vehicle 7 was changed at another console.")
        for console in [first, second]:
            console.expect("Waiting for a vehicle.")
    assert audited(audit) == ["7,2,TRUCK,TRUCK,,9.00", "7,2,TRUCK,,unpaid,-9.00"]


def fix_in_empty_lane_is_repeated(term):
    audit = f"same-{term}.csv"
    with empty_lane("lane", audit, term) as console:
        charge_truck(console)
        console.press("/fix\r", "New class [Enter to leave it]")
        console.press("heavy\r", "[y/n]")
        console.press("y\r", "Waiting for a vehicle.")

        # With no vehicle there, /same isn't saved up for the next one.
        console.press("/same\r", "Commands: /total, /fix, /waive, /same, /quit")
        assert "Same as" not in console.sense("8 TRUCK 2\n", "Class [TRUCK]")
        assert "Same as vehicle 7: HEAVY\r\n" in console.press("/same\r", "[y/n]")
        console.press("y\r", "Waiting for a vehicle.")
    assert audited(audit)[2:] == ["8,2,TRUCK,HEAVY,,14.00"]


for term, second_reason in [("xterm", "\x1b[B\r"), ("dumb", "2\r")]:
    vehicle_arrives_during_fix(term)
    two_consoles_waive(term, second_reason)
    fix_in_empty_lane_is_repeated(term)
