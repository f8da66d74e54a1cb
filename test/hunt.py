#!/usr/bin/env python3
"""Plays a whole hunt through the built program, $PROGRAM, on a pseudo-terminal.

Python's own INI parser judges each trial file, and the program is killed partway through.
"""
import configparser
import fcntl
import json
import os
import pty
import select
import struct
import subprocess
import termios
import time

COMMAND = [os.environ["PROGRAM"], "good.ini", "bad.ini", "app.ini", "--together", "s1.k0,s6.k9"]


def write_config(path, value):
    with open(path, "w") as file:
        for section in range(8):
            file.write(f"[s{section}]\n" + "".join(f"k{key} = {value}\n" for key in range(10)))


def read_trial():
    parser = configparser.ConfigParser()
    parser.read("app.ini")
    return {f"{name}.{key}" for name in parser for key in parser[name] if parser[name][key] == "new"}


class Run:
    def __init__(self):
        self.keyboard, terminal = pty.openpty()
        fcntl.ioctl(terminal, termios.TIOCSWINSZ, struct.pack("4H", 24, 80, 0, 0))
        self.process = subprocess.Popen(COMMAND, stdin=terminal, stdout=terminal)
        os.close(terminal)
        self.wait_for(b"quit")

    def wait_for(self, text):
        output = b""
        while text not in output:
            assert select.select([self.keyboard], [], [], 30)[0], output
            output += os.read(self.keyboard, 65536)

    def press(self, key, text):
        """Asks for a whole new frame after the key, since otherwise only changed cells are sent."""
        os.write(self.keyboard, key + b"\x0c")
        self.wait_for(text)


def report():
    return subprocess.run(COMMAND + ["--report"], capture_output=True, text=True, check=True).stdout


write_config("good.ini", "old")
write_config("bad.ini", "new")
os.chmod("bad.ini", 0o600)
run = Run()
asked = []
while report().startswith("Unfinished"):
    changed = read_trial()
    assert changed not in asked, changed
    assert ("s1.k0" in changed) == ("s6.k9" in changed), changed
    asked.append(changed)
    if len(asked) == 6:
        run.process.kill()
        run.process.wait()
        run = Run()
        assert read_trial() == changed

    key, words = (b"f", "fails") if {"s3.k4", "s6.k9"} <= changed else (b"w", "works")
    time.sleep(0.8)  # Any sooner, and the key would be ignored.
    run.press(key, f"Trial {len(asked)}: {words}".encode())

run.press(b"q", b"Minimal")
assert run.process.wait(30) == 0
assert read_trial() == {"s1.k0", "s3.k4", "s6.k9"}
assert report().startswith("Minimal: it fails with 3 changes")
assert os.stat("app.ini").st_mode & 0o777 == 0o600
with open("hunt/hunt.json") as file:
    assert len(json.load(file)["trials"]) == len(asked) <= 34

fix = subprocess.run(COMMAND + ["--fix", "app.ini"], capture_output=True, text=True, check=True)
assert fix.stdout == "Wrote app.ini: the broken configuration without 3 changes.\nThat file hasn't been tested.\n"
assert read_trial() == asked[0] - {"s1.k0", "s3.k4", "s6.k9"} and os.listdir("hunt") == ["hunt.json"]
