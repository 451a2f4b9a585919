#!/usr/bin/env python3
"""Types at the built program through a real terminal, which holds and splits keys in its own way."""
import contextlib
import itertools
import os
import pty
import select
import subprocess
import time

with open("classes.csv", "w") as table:
    table.write("code,name,max_axles,fare\nCAR,Car,2,3.00\nBUS,Bus,3,6.00\nTRUCK,Rigid truck,4,9.00\n")


class Console:
    def __init__(self, process, screen, sensors):
        self.process, self.screen, self.sensors = process, screen, sensors

    def expect(self, text):
        """Reads the screen until the text appears."""
        seen = b""
        deadline = time.monotonic() + 30
        while text.encode() not in seen:
            is_ready, _, _ = select.select([self.screen], [], [], max(deadline - time.monotonic(), 0))
            assert is_ready, f"expected {text!r}, but got {seen!r}"
            seen += os.read(self.screen, 1)

    def press(self, keys, text):
        """The keys arrive together."""
        os.write(self.screen, keys.encode())
        self.expect(text)

    def sense(self, reading, text):
        os.write(self.sensors, f"{reading}\n".encode())
        self.expect(text)


@contextlib.contextmanager
def shift(readings, audited, term="xterm"):
    """Starts a console at its first question, and afterward checks the audit file."""
    os.mkfifo("lane")
    sensors = os.open("lane", os.O_RDWR)
    screen, terminal = pty.openpty()
    process = subprocess.Popen(
        [os.environ["PROGRAM"], "--classes", "classes.csv", "--sensors", "lane", "--audit", "shift.csv"],
        stdin=terminal,
        stdout=terminal,
        stderr=terminal,
        env={**os.environ, "TERM": term},
    )
    try:
        console = Console(process, screen, sensors)
        console.sense("\n".join(readings), "Class [")
        yield console
    finally:
        process.kill()
        process.wait()
        for descriptor in [sensors, screen, terminal]:
            os.close(descriptor)
        os.remove("lane")
    with open("shift.csv") as audit:
        assert [line.split(",", 1)[1] for line in audit.read().splitlines()[1:]] == audited
    os.remove("shift.csv")


# The first Ctrl-D hands over the space, and the second ends the input.
with shift(["1 CAR 2"], [], "dumb") as console:
    console.press(" \x04\x04", "Shift total: 0.00 from 0 vehicles")
    assert console.process.wait(30) == 0

# What comes with the Enter that charges a vehicle is kept for the next one.
LOWERED = ["1,2,TRUCK,CAR,height_misread,3.00", "2,2,TRUCK,CAR,height_misread,3.00"]
with shift(["1 TRUCK 2", "2 TRUCK 2"], LOWERED) as console:
    console.press("car\r", "Supervisor")
    console.press("\r", "[y/n]")
    console.press("y\r/same", "Class [TRUCK]")
    console.press("\r", "Same as vehicle 1")
    console.expect("Charge 3.00 as CAR")
    console.press("y\r", "Charged 3.00: vehicle 2")

# It's kept through an empty lane too, whether it's finished there or at the next vehicle.
for is_lane_empty in [False, True]:
    with shift(["1 CAR 2"], ["1,2,CAR,CAR,,3.00"]) as console:
        console.press("\r/tot", "Waiting for a vehicle.")
        if not is_lane_empty:
            console.sense("2 TRUCK 2", "Class [TRUCK]")
        console.press("al\r", "Shift total: 3.00 from 1 vehicle")
        console.expect("Waiting for a vehicle." if is_lane_empty else "Class [TRUCK]")

# Wherever the line is split, and whatever comes before or between its parts, it's the same line.
# Ctrl-D makes a terminal hand over half a line too.
for term, cut, before, between in itertools.product(
    ["xterm", "dumb"], [1, 6], ["", "\rbus\r"], [None, "2 VAN 2", "2 TRUCK 2"]
):
    with shift(["1 CAR 2"], ["1,2,CAR,CAR,,3.00"], term) as console:
        push = "\x04" if term == "dumb" else ""
        console.press(f"\r{before}{'/total'[:cut]}{push}", "Waiting for a vehicle.")
        time.sleep(0.1)
        if between:
            console.sense(between, "Class [TRUCK]" if "TRUCK" in between else "NOT CHARGED")
        console.press(f"{'/total'[cut:]}\r", "Shift total: 3.00 from 1 vehicle")

# In an empty lane, keys that were typed ahead mean what they would have if they'd come later.
for keys in ["/qx\x7fuit\r", "/qx\x08uit\r", "bus\x15/quit\r", "bus\r/quit\r", "bus\x03", "\x04"]:
    with shift(["1 CAR 2"], ["1,2,CAR,CAR,,3.00"]) as console:
        console.press(f"\r{keys}", "Shift total: 3.00 from 1 vehicle")
        assert console.process.wait(30) == 0

# An Enter too many is ignored, and what's typed after it is kept.
with shift(["1 TRUCK 2"], ["1,2,TRUCK,BUS,height_misread,6.00"]) as console:
    console.press("/total\r\rbus", "Shift total")
    console.expect("Class [TRUCK]")
    console.press("\r", "Supervisor")
    console.press("\r", "[y/n]")
    console.press("y\r", "Charged 6.00")
