"""Runs the built program, $PROGRAM, as a command or on a pseudo-terminal."""
import fcntl
import os
import pty
import select
import struct
import subprocess
import tempfile
import termios
import time
from pathlib import Path

PROGRAM = os.environ["PROGRAM"]


def in_empty_folder(check, *arguments):
    """Calls the check in a folder of its own, so that it can't rely on another's files."""
    start = os.getcwd()
    with tempfile.TemporaryDirectory(dir=start) as folder:
        os.chdir(folder)
        try:
            check(*arguments)
        finally:
            os.chdir(start)


def write_pair(working, broken):
    Path("good").write_bytes(working.encode())
    Path("bad").write_bytes(broken.encode())


def command(*arguments):
    return subprocess.run([PROGRAM, *arguments], capture_output=True, text=True, timeout=60)


def report(arguments):
    done = command(*arguments, "--report")
    assert done.returncode == 0, done
    return done.stdout


class Run:
    """A run on a terminal of its own. It's killed at the end of its `with` block."""

    def __init__(self, arguments):
        self.keyboard, terminal = pty.openpty()
        fcntl.ioctl(terminal, termios.TIOCSWINSZ, struct.pack("4H", 24, 80, 0, 0))
        self.process = subprocess.Popen([PROGRAM, *arguments], stdin=terminal, stdout=terminal, stderr=terminal)
        os.close(terminal)

    def __enter__(self):
        return self

    def __exit__(self, *_):
        self.process.kill()
        self.process.wait()
        os.close(self.keyboard)

    def read(self):
        """Returns what the program prints next, or nothing once it has closed the terminal."""
        assert select.select([self.keyboard], [], [], 30)[0], "the program has printed nothing more"
        try:
            return os.read(self.keyboard, 65536)
        except OSError:  # On Linux, this is how a read says that the terminal is closed.
            return b""

    def wait_for(self, text):
        """Returns all that's printed until this text has been."""
        output = b""
        while text.encode() not in output:
            chunk = self.read()
            assert chunk, (text, output[-500:])
            output += chunk
        return output.decode(errors="replace")

    def first_screen(self):
        return self.wait_for("quit")

    def press(self, key, text):
        """Ctrl-L asks for a whole new frame after the key, since otherwise only changed cells are sent."""
        os.write(self.keyboard, key.encode() + b"\x0c")
        return self.wait_for(text)

    def answer(self, key, text):
        time.sleep(0.8)  # Any sooner after another key, and this one would be ignored.
        return self.press(key, text)

    def finish(self, exit_code):
        """Expects the program to exit with this code, and returns the rest of what it prints."""
        output = b"".join(iter(self.read, b"")).decode(errors="replace")
        assert self.process.wait(5) == exit_code, output[-500:]
        return output

    def quit(self):
        os.write(self.keyboard, b"q")
        return self.finish(0)


def play(arguments, answers, before_answers=lambda: None):
    """Gives a new hunt these answers and quits. Returns all that was printed."""
    with Run(arguments) as run:
        output = run.first_screen()
        before_answers()
        for number, key in enumerate(answers, 1):
            output += run.answer(key, f"Trial {number}: ")
        return output + run.quit()


def refusal(arguments):
    """Expects the hunt not to start, and returns what was said."""
    with Run(arguments) as run:
        return run.finish(1)
