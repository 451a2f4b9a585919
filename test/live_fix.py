#!/usr/bin/env python3
"""Fixes vehicles in the built program, at real terminals and with the sensors on named pipes."""
import contextlib
import os
import pty
import select
import subprocess
import time

with open("classes.csv", "w") as table:
    table.write(
        "code,name,max_axles,fare\n"
        "CAR,Car,2,3.00\nTRUCK,Rigid truck,4,9.00\nHEAVY,Articulated truck,,14.00\n"
    )


class Console:
    def __init__(self, screen, sensors):
        self.screen, self.sensors = screen, sensors

    def expect(self, text):
        """Reads the screen until the text appears, and returns all that was read."""
        seen = b""
        deadline = time.monotonic() + 30
        while text.encode() not in seen:
            is_ready, _, _ = select.select([self.screen], [], [], max(deadline - time.monotonic(), 0))
            assert is_ready, f"expected {text!r}, but got {seen!r}"
            seen += os.read(self.screen, 1)
        return seen.decode()

    def press(self, keys, text):
        os.write(self.screen, keys.encode())
        return self.expect(text)

    def charge_truck(self):
        os.write(self.sensors, b"7 TRUCK 2\n")
        self.expect("Class [TRUCK]")
        self.press("\r", "Waiting for a vehicle.")


@contextlib.contextmanager
def empty_lane(pipe, audit, term):
    os.mkfifo(pipe)
    sensors = os.open(pipe, os.O_RDWR)
    screen, terminal = pty.openpty()
    process = subprocess.Popen(
        [os.environ["PROGRAM"], "--classes", "classes.csv", "--sensors", pipe, "--audit", audit],
        stdin=terminal,
        stdout=terminal,
        stderr=terminal,
        env={**os.environ, "TERM": term},
    )
    try:
        console = Console(screen, sensors)
        console.expect("Waiting for a vehicle.")
        yield console
        console.press("/quit\r", "Shift total")
        assert process.wait(30) == 0
    finally:
        process.kill()
        os.remove(pipe)


def audited(path):
    with open(path) as audit:
        return [line.split(",", 1)[1] for line in audit.read().splitlines()[1:]]


def vehicle_arrives_during_fix(term):
    audit = f"arrival-{term}.csv"
    with empty_lane("lane", audit, term) as console:
        console.press("/fix\r", "No such vehicle in this shift.")
        console.charge_truck()
        console.press("/fix\r", "New class [Enter to leave it]")
        os.write(console.sensors, b"8 CAR 2\n")
        time.sleep(0.3)
        shown = console.press("heavy\r", "[y/n]")

        # The Enter too many doesn't answer for vehicle 8.
        shown += console.press("y\r\r", "Changed vehicle 7 to 14.00 as HEAVY. Collect 5.00")
        assert "Vehicle 8" not in shown
        console.expect("Vehicle 8: sensed CAR")
        console.expect("Class [CAR]")
        console.press("/total\r", "Shift total: 14.00 from 1 vehicle")
        console.expect("Class [CAR]")
    assert audited(audit) == ["7,2,TRUCK,TRUCK,,9.00", "7,2,TRUCK,HEAVY,,5.00"]


def two_consoles_waive(term, second_reason):
    audit = f"shared-{term}.csv"
    with empty_lane("left", audit, term) as first, empty_lane("right", audit, term) as second:
        first.charge_truck()
        for console in [first, second]:
            console.press("/fix 7\r", "New class [Enter to leave it]")
            console.press("/waive\r", "Emergency vehicle")
            console.press(second_reason, "Waive the fare of vehicle 7? [y/n]")
        first.press("y\r", "Waived vehicle 7. Give back 9.00")
        second.press("y\r", "Vehicle 7 was changed at another console.")
        for console in [first, second]:
            console.expect("Waiting for a vehicle.")
    assert audited(audit) == ["7,2,TRUCK,TRUCK,,9.00", "7,2,TRUCK,,unpaid,-9.00"]


def fix_in_empty_lane_is_repeated(term):
    audit = f"same-{term}.csv"
    with empty_lane("lane", audit, term) as console:
        console.charge_truck()
        console.press("/fix\r", "New class [Enter to leave it]")
        console.press("heavy\r", "[y/n]")
        console.press("y\r", "Waiting for a vehicle.")

        # With no vehicle there, /same isn't saved up for the next one.
        console.press("/same\r", "Commands: /total, /fix, /waive, /same, /quit")
        os.write(console.sensors, b"8 TRUCK 2\n")
        assert "Same as" not in console.expect("Class [TRUCK]")
        assert "Same as vehicle 7: HEAVY\r\n" in console.press("/same\r", "[y/n]")
        console.press("y\r", "Waiting for a vehicle.")
    assert audited(audit)[2:] == ["8,2,TRUCK,HEAVY,,14.00"]


for term, second_reason in [("xterm", "\x1b[B\r"), ("dumb", "2\r")]:
    vehicle_arrives_during_fix(term)
    two_consoles_waive(term, second_reason)
    fix_in_empty_lane_is_repeated(term)
