#!/usr/bin/env python3
"""Hangs up on the built program's keyboard or sensors, after it has charged one vehicle."""
import os
import pty
import select
import signal
import subprocess
import time

COMMAND = [os.environ["PROGRAM"], "--classes", "classes.csv", "--audit", "shift.csv", "--sensors"]

with open("classes.csv", "w") as table:
    table.write("code,name,max_axles,fare\nCAR,Car,2,3.00\nBUS,Bus,3,6.00\n")


def expect(screen, text):
    """Reads from the descriptor until the text appears."""
    seen = b""
    deadline = time.monotonic() + 30
    while text.encode() not in seen:
        is_ready, _, _ = select.select([screen], [], [], max(deadline - time.monotonic(), 0))
        assert is_ready, f"expected {text!r}, but got {seen!r}"
        seen += os.read(screen, 1)


def hang_up(device, term, next_reading, prompt, last_words, exit_code):
    # Each has a pseudo-terminal of its own, so that one can fail while the others work.
    keyboard, keyboard_end = pty.openpty()
    sensors, sensors_end = pty.openpty()
    screen, screen_end = pty.openpty()
    console = subprocess.Popen(
        COMMAND + [os.ttyname(sensors_end)],
        stdin=keyboard_end,
        stdout=screen_end,
        stderr=screen_end,
        env={**os.environ, "TERM": term},
    )

    try:
        os.write(sensors, b"1 CAR 2\n" + next_reading)
        expect(screen, "Class [CAR]")
        os.write(keyboard, b"\r")
        expect(screen, "Charged 3.00")
        expect(screen, prompt)
        os.close(keyboard if device == "keyboard" else sensors)
        expect(screen, last_words)
        assert console.wait(30) == exit_code
    finally:
        console.kill()

    with open("shift.csv") as audit:
        assert [line.split(",", 1)[1] for line in audit][1:] == ["1,2,CAR,CAR,,3.00\n"]
    os.remove("shift.csv")


NO_ANSWER = "booth: can't read the attendant's answer: "
NO_SENSORS = "booth: can't read the sensors: "
hang_up("keyboard", "dumb", b"2 BUS 2\n", "Class [BUS]", NO_ANSWER, 3)
hang_up("keyboard", "xterm", b"", "Waiting for a vehicle.", NO_ANSWER, 3)
hang_up("keyboard", "xterm", b"2 BUS 2\n", "Class [BUS]", "Shift total: 3.00", -signal.SIGHUP)
hang_up("sensors", "xterm", b"2 BUS 1", "Waiting for a vehicle.", NO_SENSORS, 3)
hang_up("keyboard", "dumb", b"2 BUS 2\n", "Class [BUS]", "LEFT WAITING: 2 BUS 2", 3)
