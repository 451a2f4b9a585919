#!/usr/bin/env python3
"""Stops the built program while the sensors' named pipe has a queue, and sees where that went."""
import contextlib
import os
import select
import subprocess
import time

COMMAND = [os.environ["PROGRAM"], "--classes", "classes.csv", "--sensors", "lane", "--audit", "shift.csv"]

with open("classes.csv", "w") as table:
    table.write("code,name,max_axles,fare\nCAR,Car,2,3.00\nBUS,Bus,3,6.00\nHEAVY,Truck,,14.00\n")
os.mkfifo("lane")


@contextlib.contextmanager
def sensors(readings):
    """Starts a new shift, with these bytes in a pipe that stays open."""
    with contextlib.suppress(FileNotFoundError):
        os.remove("shift.csv")
    with open("lane", "r+b", buffering=0) as pipe:
        pipe.write(readings)
        yield pipe


@contextlib.contextmanager
def console_at(question, answers=b""):
    """Starts a console, and gives it answers until it asks the question."""
    console = subprocess.Popen(COMMAND, stdin=subprocess.PIPE, stdout=subprocess.PIPE, bufsize=0)
    try:
        console.stdin.write(answers)
        seen = b""
        deadline = time.monotonic() + 30
        while not seen.endswith(question):
            is_ready, _, _ = select.select([console.stdout], [], [], max(deadline - time.monotonic(), 0))
            byte = console.stdout.read(1) if is_ready else b""
            assert byte, f"expected {question!r}, but got {seen!r}"
            seen += byte
        yield console
    finally:
        console.kill()
        console.wait()


def finish(console, answers):
    output, _ = console.communicate(answers, timeout=30)
    return console.returncode, output.decode().splitlines()


def audited():
    with open("shift.csv") as audit:
        return [line.split(",")[1] for line in audit][1:]


QUEUE = b"1 CAR 2\n2 HEAVY 6\n3 BUS 2\n"
LISTED = ["LEFT WAITING: 2 HEAVY 6", "LEFT WAITING: 3 BUS 2"]

for last_answer in [b"/quit\n", b""]:
    with sensors(QUEUE), console_at(b"Class [HEAVY]:\n", b"\n") as console:
        assert finish(console, last_answer) == (0, LISTED + ["Shift total: 3.00 from 1 vehicle"])
        assert audited() == ["1"]

with sensors(QUEUE), console_at(b"Class [HEAVY]:\n", b"\n") as console:
    os.rename("shift.csv", "moved.csv")
    assert finish(console, b"\n") == (3, LISTED)

# Half a line is listed as that, unless the sensors have finished it since.
for rest, last_line in [(b"", "LEFT WAITING: 10 (cut short)"), (b"42 BUS 2\n", "LEFT WAITING: 1042 BUS 2")]:
    with sensors(b"1 CAR 2\n10") as pipe, console_at(b"Class [CAR]:\n") as console:
        pipe.write(rest)
        assert finish(console, b"/quit\n") == (
            0,
            ["LEFT WAITING: 1 CAR 2", last_line, "Shift total: 0.00 from 0 vehicles"],
        )


def charge_the_rest(pipe):
    pipe.write(b"last BUS 2\n")
    with console_at(b"Charged 6.00: vehicle last as BUS\n", b"\n" * 1000):
        return audited()[:-1]


# This queue is too long for one read. Any tail of one of its ids looks like another vehicle's.
IDS = [f"{number:020}" for number in range(1, 401)]
LONG_QUEUE = "".join(f"{id} CAR 2\n" for id in IDS).encode()

with sensors(LONG_QUEUE) as pipe:
    with console_at(b"Class [CAR]:\n") as console:
        _, lines = finish(console, b"/quit\n")
    taken = len(lines) - 1
    assert lines[:taken] == [f"LEFT WAITING: {id} CAR 2" for id in IDS[:taken]]
    assert charge_the_rest(pipe) == IDS[taken:]

# A console that's killed can't list what it took, but it leaves only whole lines for the next.
with sensors(LONG_QUEUE) as pipe:
    with console_at(b"Class [CAR]:\n") as console:
        console.kill()
    rest = charge_the_rest(pipe)
    assert rest and rest == IDS[-len(rest) :]
