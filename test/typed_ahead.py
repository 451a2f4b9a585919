#!/usr/bin/env python3
"""Types at the built program through a real terminal, which holds and splits keys in its own way."""
import contextlib
import itertools
import os
import time

from harness import at_terminal, audited


@contextlib.contextmanager
def shift(readings, lines, term="xterm"):
    """Starts a console at its first question, and afterward checks the audit file's lines."""
    with at_terminal(term) as console:
        console.sense("".join(f"{reading}\n" for reading in readings), "Class [")
        yield console
    assert audited() == lines
    os.remove("shift.csv")


# The first Ctrl-D hands over the space, and the second ends the input.
with shift(["1 CAR 2"], [], "dumb") as console:
    console.press(" \x04\x04", "Shift total: 0.00 from 0 vehicles")
    assert console.exit_code() == 0

# What comes with the Enter that charges a vehicle is kept for the next one.
LOWERED = ["1,2,TRUCK,CAR,height_misread,3.00", "2,2,TRUCK,CAR,height_misread,3.00"]
with shift(["1 TRUCK 2", "2 TRUCK 2"], LOWERED) as console:
    console.press("car\r", "Supervisor")
    console.press("\r", "[y/n]")
    console.press("y\r/same", "Class [TRUCK]")
    console.press("\r", "Same as vehicle 1")
    console.expect("Charge 3.00 as CAR")
    console.press("y\r", "Charged 3.00: vehicle 2")

# It's kept through an empty lane too, whether it's finished there or at the next vehicle.
for is_lane_empty in [False, True]:
    with shift(["1 CAR 2"], ["1,2,CAR,CAR,,3.00"]) as console:
        console.press("\r/tot", "Waiting for a vehicle.")
        if not is_lane_empty:
            console.sense("2 TRUCK 2\n", "Class [TRUCK]")
        console.press("al\r", "Shift total: 3.00 from 1 vehicle")
        console.expect("Waiting for a vehicle." if is_lane_empty else "Class [TRUCK]")

# Wherever the line is split, and whatever comes before or between its parts, it's the same line.
# Ctrl-D makes a terminal hand over half a line too.
for term, cut, before, between in itertools.product(
    ["xterm", "dumb"], [1, 6], ["", "\rbus\r"], [None, "2 VAN 2", "2 TRUCK 2"]
):
    with shift(["1 CAR 2"], ["1,2,CAR,CAR,,3.00"], term) as console:
        push = "\x04" if term == "dumb" else ""
        console.press(f"\r{before}{'/total'[:cut]}{push}", "Waiting for a vehicle.")
        time.sleep(0.1)
        if between:
            console.sense(f"{between}\n", "Class [TRUCK]" if "TRUCK" in between else "NOT CHARGED")
        console.press(f"{'/total'[cut:]}\r", "Shift total: 3.00 from 1 vehicle")

# In an empty lane, keys that were typed ahead mean what they would have if they'd come later.
for keys in ["/qx\x7fuit\r", "/qx\x08uit\r", "bus\x15/quit\r", "bus\r/quit\r", "bus\x03", "\x04"]:
    with shift(["1 CAR 2"], ["1,2,CAR,CAR,,3.00"]) as console:
        console.press(f"\r{keys}", "Shift total: 3.00 from 1 vehicle")
        assert console.exit_code() == 0

# An Enter too many is ignored, and what's typed after it is kept.
with shift(["1 TRUCK 2"], ["1,2,TRUCK,BUS,height_misread,6.00"]) as console:
    console.press("/total\r\rbus", "Shift total")
    console.expect("Class [TRUCK]")
    console.press("\r", "Supervisor")
    console.press("\r", "[y/n]")
    console.press("y\r", "Charged 6.00")
