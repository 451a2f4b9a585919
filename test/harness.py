"""What the scripts share. Each starts in an empty folder, and uses the sample's class table."""
import contextlib
import os
import pathlib
import pty
import re
import select
import subprocess
import textwrap
import time

PROGRAM = os.path.abspath(os.environ["PROGRAM"])
PROJECT = pathlib.Path(__file__).resolve().parent.parent

# How many seconds the program gets to do anything.
PATIENCE = 30


def command(sensors="lane", audit="shift.csv"):
    return [PROGRAM, "--classes", PROJECT / "sample/classes.csv", "--sensors", sensors, "--audit", audit]


def audited(path="shift.csv"):
    """Returns the audit file's lines, without the header and the times."""
    contents = pathlib.Path(path).read_text()
    assert contents.endswith("\n"), contents
    return [line.split(",", 1)[1] for line in contents.splitlines()[1:]]


def audited_ids(path="shift.csv"):
    return [line.split(",")[0] for line in audited(path)]


def shown_in_readme(title):
    """Returns the lines of each indented block in that section of README.md."""
    section = (PROJECT / "README.md").read_text().split(f"\n## {title}\n")[1].split("\n## ")[0]
    return [textwrap.dedent(block).splitlines() for block in re.findall(r"(?m)(?:^    .*\n)+", section)]


def lay_out_as_built():
    """Makes the working folder look as the project does after `stet build`."""
    os.mkdir("tmp")
    os.symlink(PROGRAM, "tmp/main")
    os.symlink(PROJECT / "sample", "sample")


class Console:
    """A running program, with the files that it's typed at, seen on and given readings through."""

    def __init__(self, process, keyboard, screen, sensors):
        self.process, self.keyboard, self.screen, self.sensors = process, keyboard, screen, sensors

    def expect(self, text):
        """Reads the screen until the text appears, and returns all that was read."""
        seen = b""
        deadline = time.monotonic() + PATIENCE
        while not seen.endswith(text.encode()):
            is_ready, _, _ = select.select([self.screen], [], [], max(deadline - time.monotonic(), 0))
            byte = self.screen.read(1) if is_ready else b""
            assert byte, f"expected {text!r}, but got {seen!r}"
            seen += byte
        return seen.decode()

    def type(self, keys):
        """The keys arrive together."""
        self.keyboard.write(keys.encode())

    def press(self, keys, text):
        self.type(keys)
        return self.expect(text)

    def sense(self, readings, text):
        self.sensors.write(readings.encode())
        return self.expect(text)

    def exit_code(self):
        return self.process.wait(PATIENCE)

    def finish(self, answers):
        """Ends piped answers with these, and returns the exit code and the rest of the lines."""
        output, _ = self.process.communicate(answers.encode(), timeout=PATIENCE)
        return self.process.returncode, output.decode().splitlines()


@contextlib.contextmanager
def named_pipe(path="lane"):
    """Gives the sensors' end of a new pipe."""
    os.mkfifo(path)
    try:
        with open(path, "r+b", buffering=0) as pipe:
            yield pipe
    finally:
        os.remove(path)


@contextlib.contextmanager
def pseudo_terminal():
    """Gives a person's end of a terminal, and then the program's."""
    outer, inner = pty.openpty()
    with open(outer, "r+b", buffering=0) as person, open(inner, "r+b", buffering=0) as program:
        yield person, program


@contextlib.contextmanager
def running(arguments, **options):
    process = subprocess.Popen(arguments, **options)
    try:
        yield process
    finally:
        process.kill()
        process.wait()


@contextlib.contextmanager
def through_pipes(arguments, sensors=None):
    with running(arguments, stdin=subprocess.PIPE, stdout=subprocess.PIPE, bufsize=0) as process:
        yield Console(process, process.stdin, process.stdout, sensors)


@contextlib.contextmanager
def on_terminals(arguments, term, keyboard, screen, sensors):
    """`keyboard` and `screen` each come from `pseudo_terminal`, and may be the same."""
    environment = {**os.environ, "TERM": term}
    with running(arguments, stdin=keyboard[1], stdout=screen[1], stderr=screen[1], env=environment) as process:
        yield Console(process, keyboard[0], screen[0], sensors)


@contextlib.contextmanager
def at_terminal(term="xterm", sensors="lane", audit="shift.csv"):
    """Starts a console at a terminal, with its sensors on a new named pipe."""
    with named_pipe(sensors) as pipe, pseudo_terminal() as terminal:
        with on_terminals(command(sensors, audit), term, terminal, terminal, pipe) as console:
            yield console
