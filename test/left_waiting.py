#!/usr/bin/env python3
"""Stops the built program while the sensors' named pipe has a queue, and sees where that went."""
import contextlib
import os

from harness import audited_ids, command, named_pipe, through_pipes


@contextlib.contextmanager
def sensors(readings):
    """Starts a new shift, with these bytes in a pipe that stays open."""
    with contextlib.suppress(FileNotFoundError):
        os.remove("shift.csv")
    with named_pipe() as pipe:
        pipe.write(readings)
        yield pipe


@contextlib.contextmanager
def console_at(question, answers=""):
    """Starts a console, and gives it answers until it asks the question."""
    with through_pipes(command()) as console:
        console.press(answers, question)
        yield console


QUEUE = b"1 CAR 2\n2 HEAVY 6\n3 BUS 2\n"
LISTED = ["LEFT WAITING: 2 HEAVY 6", "LEFT WAITING: 3 BUS 2"]

for last_answer in ["/quit\n", ""]:
    with sensors(QUEUE), console_at("Class [HEAVY]:\n", "\n") as console:
        assert console.finish(last_answer) == (0, LISTED + ["Shift total: 3.00 from 1 vehicle"])
        assert audited_ids() == ["1"]

with sensors(QUEUE), console_at("Class [HEAVY]:\n", "\n") as console:
    os.rename("shift.csv", "moved.csv")
    assert console.finish("\n") == (3, LISTED)

# Half a line is listed as that, unless the sensors have finished it since.
for rest, last_line in [(b"", "LEFT WAITING: 10 (cut short)"), (b"42 BUS 2\n", "LEFT WAITING: 1042 BUS 2")]:
    with sensors(b"1 CAR 2\n10") as pipe, console_at("Class [CAR]:\n") as console:
        pipe.write(rest)
        assert console.finish("/quit\n") == (
            0,
            ["LEFT WAITING: 1 CAR 2", last_line, "Shift total: 0.00 from 0 vehicles"],
        )


def charge_the_rest(pipe):
    pipe.write(b"last BUS 2\n")
    with console_at("Charged 6.00: vehicle last as BUS\n", "\n" * 1000):
        return audited_ids()[:-1]


# This queue is too long for one read. Any tail of one of its ids looks like another vehicle's.
IDS = [f"{number:020}" for number in range(1, 401)]
LONG_QUEUE = "".join(f"{id} CAR 2\n" for id in IDS).encode()

with sensors(LONG_QUEUE) as pipe:
    with console_at("Class [CAR]:\n") as console:
        _, lines = console.finish("/quit\n")
    taken = len(lines) - 1
    assert lines[:taken] == [f"LEFT WAITING: {id} CAR 2" for id in IDS[:taken]]
    assert charge_the_rest(pipe) == IDS[taken:]

# A console that's killed can't list what it took, but it leaves only whole lines for the next.
with sensors(LONG_QUEUE) as pipe:
    with console_at("Class [CAR]:\n") as console:
        console.process.kill()
    rest = charge_the_rest(pipe)
    assert rest and rest == IDS[-len(rest) :]
