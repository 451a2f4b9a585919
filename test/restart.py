#!/usr/bin/env python3
"""Restarts the built program in a live lane that's set up by README.md's own commands."""
import contextlib
import os
import random
import shlex
import signal
import subprocess
import tempfile

from harness import PATIENCE, audited_ids, lay_out_as_built, shown_in_readme, through_pipes

SCRATCH = os.getcwd()

SET_UP, [START] = shown_in_readme("A live lane")
AUDIT = "tmp/live.csv"


@contextlib.contextmanager
def new_lane():
    """Runs the set-up in a new folder, and afterward ends whatever that left running."""
    os.chdir(tempfile.mkdtemp(dir=SCRATCH))
    lay_out_as_built()
    shell = subprocess.Popen(["sh", "-ec", "\n".join(SET_UP)], start_new_session=True)
    try:
        assert shell.wait(PATIENCE) == 0
        yield
    finally:
        with contextlib.suppress(ProcessLookupError):
            os.killpg(shell.pid, signal.SIGKILL)


def new_console():
    return through_pipes(shlex.split(START))


def open_sensors():
    return open("tmp/lane", "wb", buffering=0)


def ids_left_waiting(console, last_answers):
    exit_code, lines = console.finish(last_answers)
    assert exit_code == 0
    return [line.split()[2] for line in lines if line.startswith("LEFT WAITING: ")]


def queue_survives_a_restart():
    with new_lane():
        with new_console() as console:
            sensors = open_sensors()
            sensors.write(b"1 CAR 2\n")
            console.expect("Class [CAR]:\n")
            sensors.write(b"2 CAR 2\n3 CAR 2\n")
            assert ids_left_waiting(console, "/quit\n") == ["1"]

        sensors.write(b"4 CAR 2\n")
        with new_console() as console:
            console.expect("Vehicle 2")
            sensors.close()
            assert ids_left_waiting(console, "\n\n\n") == []
        assert audited_ids(AUDIT) == ["2", "3", "4"]


def no_reading_is_lost(seed):
    """Readings come before, during and between consoles, whose sensors may be restarted too."""
    draw = random.Random(seed)
    written, listed = [], []

    def write(counts):
        ids = [str(len(written) + at) for at in range(draw.choice(counts))]
        sensors.write("".join(f"{id} CAR 2\n" for id in ids).encode())
        written.extend(ids)

    with new_lane():
        sensors = None
        for _ in range(4):
            with new_console() as console:
                sensors = sensors or open_sensors()
                write([1, 3, 500])  # The longest queue takes more than one read.
                console.expect("Class [CAR]:\n")
                write([0, 1, 3])
                unanswered = len(written) - len(audited_ids(AUDIT)) - len(listed)
                answers = draw.choices(["\n", "/waive\n1\ny\n"], k=draw.randrange(min(unanswered, 5)))
                listed += ids_left_waiting(console, "".join(answers) + draw.choice(["/quit\n", ""]))
            write([0, 1, 3])
            if draw.random() < 0.3:
                sensors.close()
                sensors = None

        with new_console() as console:
            sensors = sensors or open_sensors()
            write([1])
            console.expect("Class [CAR]:\n")
            sensors.close()
            listed += ids_left_waiting(console, "\n" * len(written))
        assert sorted(audited_ids(AUDIT) + listed, key=int) == written, seed
        assert audited_ids(AUDIT) == sorted(audited_ids(AUDIT), key=int), seed


queue_survives_a_restart()
for seed in range(12):
    no_reading_is_lost(seed)
