"""Helpers that open a hunt in the built program, $PROGRAM, and return what it draws."""
import fcntl
import json
import os
import pty
import re
import select
import struct
import subprocess
import termios


def first_screen(arguments):
    keyboard, terminal = pty.openpty()
    fcntl.ioctl(terminal, termios.TIOCSWINSZ, struct.pack("4H", 24, 80, 0, 0))
    process = subprocess.Popen([os.environ["PROGRAM"], *arguments], stdin=terminal, stdout=terminal)
    os.close(terminal)
    try:
        output = b""
        while b"quit" not in output:
            assert select.select([keyboard], [], [], 30)[0], output
            output += os.read(keyboard, 65536)
        return output
    finally:
        process.kill()
        process.wait()
        os.close(keyboard)


def screen_of_trial(arguments, folder, hunt, chosen):
    """Puts up the trial of the chosen changes, as the hunt does for any set that it's asked to repeat."""
    with open(f"{folder}/hunt.json", "w") as file:
        json.dump({**hunt, "trials": [{"changes": chosen, "verdict": "unclear"}], "repeat": 0}, file)
    return first_screen(arguments)


def parts_of(arguments, hunt):
    """For each difference, returns its name, or the names that the report shows in it if it's a stretch."""
    report = subprocess.run([os.environ["PROGRAM"], *arguments, "--report"], capture_output=True, text=True, check=True)
    rows = report.stdout.split("Every difference:\n")[1].splitlines()
    return [
        sorted(set(re.findall(r"(?:^ +|; | → )‹?(.+?): ", row.split(name, 1)[1]))) if " to " in name else [name]
        for name, row in zip(hunt["differences"], rows, strict=True)
    ]
