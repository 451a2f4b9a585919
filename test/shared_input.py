#!/usr/bin/env python3
"""Gives the built program its sensors and its answers through one pipe, file or terminal."""
import fcntl
import os
import pty
import socket
import subprocess
import termios

from harness import PATIENCE, command

READINGS = b"1 CAR 2\n\n2 BUS 2\n"


def run(sensors, **options):
    return subprocess.run(command(sensors), capture_output=True, timeout=PATIENCE, **options)


def expect_refusal(sensors, **options):
    outcome = run(sensors, **options)
    assert (outcome.returncode, outcome.stdout) == (2, b""), outcome
    assert outcome.stderr == b"booth: the sensors can't be on standard input\n", outcome
    assert not os.path.exists("shift.csv")


def expect_total(sensors, total, **options):
    outcome = run(sensors, **options)
    assert outcome.returncode == 0 and outcome.stdout.decode().endswith(f"Shift total: {total}\n"), outcome
    os.remove("shift.csv")


def saved(path, contents):
    with open(path, "wb") as file:
        file.write(contents)
    return path


# Each of these returns a descriptor that has the bytes to read, and its own names.
def in_pipe(contents):
    reader, writer = os.pipe()
    os.write(writer, contents)
    return reader, []


def in_socket(contents):
    reader, writer = socket.socketpair()
    writer.send(contents)
    return reader.detach(), []


def with_links(path):
    os.link(path, f"{path}.hard")
    os.symlink(path, f"{path}.soft")
    return [path, os.path.abspath(path), f"{path}.hard", f"{path}.soft"]


def in_named_pipe(contents):
    path = f"lane{len(contents)}"
    os.mkfifo(path)
    pipe = os.open(path, os.O_RDWR)
    os.write(pipe, contents)
    return pipe, with_links(path)


def in_file(contents):
    path = saved(f"file{len(contents)}", contents)
    return os.open(path, os.O_RDONLY), with_links(path)


def in_removed_file(contents):
    file = os.open(saved("removed", contents), os.O_RDWR)
    os.remove("removed")
    return file, []


def at_terminal(contents):
    keyboard, terminal = pty.openpty()
    os.write(keyboard, contents)
    return terminal, [os.ttyname(terminal), "/dev/tty"]


def take_terminal():
    os.setsid()
    if os.isatty(0):
        fcntl.ioctl(0, termios.TIOCSCTTY, 0)


expect_refusal("/dev/stdin", input=READINGS)

for holding in [in_pipe, in_socket, in_named_pipe, in_file, in_removed_file, at_terminal]:
    source, names = holding(READINGS)
    options = {"stdin": source, "pass_fds": [source], "preexec_fn": take_terminal}
    for name in names + ["/dev/stdin", "/dev/fd/0", f"/dev/fd/{source}"]:
        expect_refusal(name, **options)
    expect_total("/dev/null", "0.00 from 0 vehicles", **options)
    assert os.read(source, 1) == READINGS[:1]  # Nothing has been taken.

    # Answers of any kind still work with sensors that are somewhere else.
    if holding is not at_terminal:
        expect_total(saved("feed", b"1 CAR 2\n"), "3.00 from 1 vehicle", stdin=holding(b"\n")[0])

expect_total("/dev/null", "0.00 from 0 vehicles", stdin=subprocess.DEVNULL)
expect_total("/dev/null", "0.00 from 0 vehicles", preexec_fn=lambda: os.close(0))
assert b"can't read the attendant's answer" in run("feed", preexec_fn=lambda: os.close(0)).stderr

with open("shift.csv", "w") as audit:
    audit.write("time,vehicle,axles,sensed,charged,reason,fare\n2027-01-07T10:08:45.701414Z,1,2,CAR,CAR,,3.00\n")
expect_total("/dev/null", "3.00 from 1 vehicle", input=b"")
