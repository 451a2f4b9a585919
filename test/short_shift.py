#!/usr/bin/env python3
"""Runs README.md's short shift, and compares the screen and the audit file with what it shows."""
import pathlib
import subprocess

from harness import PATIENCE, audited, lay_out_as_built, shown_in_readme

[build, *commands], screen, [header, *lines] = shown_in_readme("A short shift")
assert build == "stet build"
lay_out_as_built()

outcome = subprocess.run(["sh", "-ec", "\n".join(commands)], capture_output=True, text=True, timeout=PATIENCE)
assert (outcome.returncode, outcome.stdout.splitlines(), outcome.stderr) == (0, screen, ""), outcome
assert pathlib.Path("tmp/shift.csv").read_text().startswith(f"{header}\n")
assert audited("tmp/shift.csv") == [line.split(",", 1)[1] for line in lines]
