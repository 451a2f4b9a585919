#!/usr/bin/env python3
"""Restarts the built program in a live lane that's set up by README.md's own commands."""
import contextlib
import os
import pathlib
import random
import select
import shlex
import signal
import subprocess
import tempfile
import time

SCRATCH = os.getcwd()
PROGRAM = os.path.abspath(os.environ["PROGRAM"])
PROJECT = pathlib.Path(__file__).resolve().parent.parent

SECTION = (PROJECT / "README.md").read_text().split("## A live lane\n")[1].split("\n## ")[0]
*SET_UP, START = [line.strip() for line in SECTION.splitlines() if line.startswith("    ")]


@contextlib.contextmanager
def new_lane():
    """Runs the set-up in a new folder, and afterward ends whatever that left running."""
    os.chdir(tempfile.mkdtemp(dir=SCRATCH))
    os.mkdir("tmp")
    os.symlink(PROGRAM, "tmp/main")
    os.symlink(PROJECT / "sample", "sample")
    shell = subprocess.Popen(["sh", "-ec", "\n".join(SET_UP)], start_new_session=True)
    try:
        assert shell.wait(30) == 0
        yield
    finally:
        with contextlib.suppress(ProcessLookupError):
            os.killpg(shell.pid, signal.SIGKILL)


@contextlib.contextmanager
def new_console():
    console = subprocess.Popen(shlex.split(START), stdin=subprocess.PIPE, stdout=subprocess.PIPE, bufsize=0)
    try:
        yield console
    finally:
        console.kill()
        console.wait()


def open_sensors():
    return open("tmp/lane", "wb", buffering=0)


def expect(console, text):
    seen = b""
    deadline = time.monotonic() + 30
    while not seen.endswith(text.encode()):
        is_ready, _, _ = select.select([console.stdout], [], [], max(deadline - time.monotonic(), 0))
        byte = console.stdout.read(1) if is_ready else b""
        assert byte, f"expected {text!r}, but got {seen!r}"
        seen += byte


def finish(console, answers):
    """Returns the ids that the console lists as left waiting."""
    output, _ = console.communicate(answers, timeout=30)
    assert console.returncode == 0
    return [line.split()[2] for line in output.decode().splitlines() if line.startswith("LEFT WAITING: ")]


def audited():
    with open("tmp/live.csv") as audit:
        return [line.split(",")[1] for line in audit][1:]


def queue_survives_a_restart():
    with new_lane():
        with new_console() as console:
            sensors = open_sensors()
            sensors.write(b"1 CAR 2\n")
            expect(console, "Class [CAR]:\n")
            sensors.write(b"2 CAR 2\n3 CAR 2\n")
            assert finish(console, b"/quit\n") == ["1"]

        sensors.write(b"4 CAR 2\n")
        with new_console() as console:
            expect(console, "Vehicle 2")
            sensors.close()
            assert finish(console, b"\n\n\n") == []
        assert audited() == ["2", "3", "4"]


def no_reading_is_lost(seed):
    """Readings come before, during and between consoles, whose sensors may be restarted too."""
    draw = random.Random(seed)
    written, listed = [], []

    def write(counts):
        ids = [str(len(written) + at) for at in range(draw.choice(counts))]
        sensors.write("".join(f"{id} CAR 2\n" for id in ids).encode())
        written.extend(ids)

    with new_lane():
        sensors = None
        for _ in range(4):
            with new_console() as console:
                sensors = sensors or open_sensors()
                write([1, 3, 500])  # The longest queue takes more than one read.
                expect(console, "Class [CAR]:\n")
                write([0, 1, 3])
                unanswered = len(written) - len(audited()) - len(listed)
                answers = draw.choices([b"\n", b"/waive\n1\ny\n"], k=draw.randrange(min(unanswered, 5)))
                listed += finish(console, b"".join(answers) + draw.choice([b"/quit\n", b""]))
            write([0, 1, 3])
            if draw.random() < 0.3:
                sensors.close()
                sensors = None

        with new_console() as console:
            sensors = sensors or open_sensors()
            write([1])
            expect(console, "Class [CAR]:\n")
            sensors.close()
            listed += finish(console, b"\n" * len(written))
        assert sorted(audited() + listed, key=int) == written, seed
        assert audited() == sorted(audited(), key=int), seed


queue_survives_a_restart()
for seed in range(12):
    no_reading_is_lost(seed)
