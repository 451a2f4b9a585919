#!/usr/bin/env python3
"""Gives the built program its sensors and its answers through one pipe, file or terminal."""
import os
import subprocess

READINGS = b"1 CAR 2\n\n2 BUS 2\n"

with open("classes.csv", "w") as table:
    table.write("code,name,max_axles,fare\nCAR,Car,2,3.00\nBUS,Bus,3,6.00\n")


def run(sensors, **options):
    command = [os.environ["PROGRAM"], "--classes", "classes.csv", "--audit", "shift.csv", "--sensors", sensors]
    return subprocess.run(command, capture_output=True, timeout=30, **options)


def expect_refusal(sensors, **options):
    outcome = run(sensors, **options)
    assert (outcome.returncode, outcome.stdout) == (2, b""), outcome
    assert outcome.stderr == b"booth: the sensors can't be on standard input\n", outcome
    assert not os.path.exists("shift.csv")


expect_refusal("/dev/stdin", input=READINGS)
