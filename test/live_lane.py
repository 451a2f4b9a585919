#!/usr/bin/env python3
"""Runs the built program at a real terminal, with the sensors on a named pipe."""
import fcntl
import os
import pty
import select
import subprocess
import time

COMMAND = [os.environ["PROGRAM"], "--classes", "classes.csv", "--sensors", "lane", "--audit"]

with open("classes.csv", "w") as table:
    table.write("code,name,max_axles,fare\nCAR,Car,2,3.00\nBUS,Bus,3,6.00\n")
os.mkfifo("lane")


def audited(path):
    with open(path) as audit:
        return [line.split(",", 1)[1] for line in audit.read().splitlines()[1:]]


def expect(screen, text):
    """Reads from the descriptor until the text appears."""
    seen = b""
    deadline = time.monotonic() + 30
    while text.encode() not in seen:
        is_ready, _, _ = select.select([screen], [], [], max(deadline - time.monotonic(), 0))
        byte = os.read(screen, 1) if is_ready else b""
        assert byte, f"expected {text!r}, but got {seen!r}"
        seen += byte


def at_a_terminal(sensors):
    screen, terminal = pty.openpty()
    console = subprocess.Popen(
        COMMAND + ["typed.csv"],
        stdin=terminal,
        stdout=terminal,
        stderr=terminal,
        env={**os.environ, "TERM": "xterm"},
    )

    def press(keys, text):
        os.write(screen, keys.encode())
        expect(screen, text)

    try:
        # In an empty lane, commands work, and Enter isn't saved up for the next vehicle.
        expect(screen, "Waiting for a vehicle.")
        press("\r", "Waiting for a vehicle.")
        press("/waive\r", "Commands: ")

        # A reading may come in pieces, with a command between them.
        os.write(sensors, b"1 BU")
        press("/total\r", "Shift total: 0.00 from 0 vehicles")
        os.write(sensors, b"S 2\n")
        expect(screen, "Class [BUS]")
        press("c\t\r", "Supervisor")
        press("\r", "[y/n]")
        press("y\r", "Charged 3.00: vehicle 1 as CAR, sensed BUS")
        assert audited("typed.csv") == ["1,2,BUS,CAR,height_misread,3.00"]

        # If a vehicle arrives in the middle of a command, that command's Enter doesn't charge it.
        expect(screen, "Waiting for a vehicle.")
        press("/total", "/total")
        os.write(sensors, b"2 CAR 2\n")
        expect(screen, "Class [CAR]")
        press("\r", "Shift total: 3.00 from 1 vehicle")
        expect(screen, "Class [CAR]")
        press("\r", "Charged 3.00: vehicle 2 as CAR")

        # Answers that are typed while the audit file is busy aren't taken for the next vehicle's.
        os.write(sensors, b"3 CAR 2\n4 BUS 2\n")
        expect(screen, "Class [CAR]")
        with open("typed.csv") as busy:
            fcntl.flock(busy, fcntl.LOCK_SH)
            os.write(screen, b"\r \r")
            time.sleep(0.2)
            os.write(screen, b"car\r\x1b[B\ry\r")
            time.sleep(0.2)
        expect(screen, "Class [BUS]")
        press("/total\r", "Shift total: 9.00 from 3 vehicles")
        expect(screen, "Class [BUS]")
        press("\r", "Charged 6.00: vehicle 4 as BUS")

        expect(screen, "Waiting for a vehicle.")
        press("/quit\r", "Shift total: 15.00 from 4 vehicles")
        assert console.wait(30) == 0
    finally:
        console.kill()


def with_piped_answers(sensors):
    console = subprocess.Popen(COMMAND + ["piped.csv"], stdin=subprocess.PIPE, stdout=subprocess.PIPE)
    try:
        # These answers wait for their vehicle.
        console.stdin.write(b"bus\ny\n")
        console.stdin.close()
        expect(console.stdout.fileno(), "Waiting for a vehicle.")
        os.write(sensors, b"1 CAR 2\n")
        expect(console.stdout.fileno(), "Waiting for a vehicle.")

        os.close(sensors)
        expect(console.stdout.fileno(), "Shift total: 6.00 from 1 vehicle")
        assert console.wait(30) == 0
        assert audited("piped.csv") == ["1,2,CAR,BUS,,6.00"]
    finally:
        console.kill()


lane = os.open("lane", os.O_RDWR)
at_a_terminal(lane)
with_piped_answers(lane)
