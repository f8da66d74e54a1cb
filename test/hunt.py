#!/usr/bin/env python3
"""Plays a whole hunt through the built program, $PROGRAM, on a pseudo-terminal.

Python's own INI parser judges each trial file, and the program is killed partway through.
"""
import configparser
import json
import math
import os

from program import Run, command, report

ARGUMENTS = ["good.ini", "bad.ini", "app.ini", "--together", "s1.k0,s6.k9"]


def write_config(path, value):
    with open(path, "w") as file:
        for section in range(8):
            file.write(f"[s{section}]\n" + "".join(f"k{key} = {value}\n" for key in range(10)))


def read_trial():
    parser = configparser.ConfigParser()
    parser.read("app.ini")
    return {f"{name}.{key}" for name in parser for key in parser[name] if parser[name][key] == "new"}


def answer_trials(run, asked, until=math.inf):
    """Answers trials until the hunt ends or has that many answers, and adds their changes to `asked`."""
    while len(asked) < until and report(ARGUMENTS).startswith("Unfinished"):
        changed = read_trial()
        assert changed not in asked, changed
        assert ("s1.k0" in changed) == ("s6.k9" in changed), changed
        asked.append(changed)
        key, words = ("f", "fails") if {"s3.k4", "s6.k9"} <= changed else ("w", "works")
        run.answer(key, f"Trial {len(asked)}: {words}")


write_config("good.ini", "old")
write_config("bad.ini", "new")
os.chmod("bad.ini", 0o600)
asked = []
with Run(ARGUMENTS) as run:
    run.first_screen()
    answer_trials(run, asked, until=5)
    interrupted = read_trial()

with Run(ARGUMENTS) as run:
    run.first_screen()
    assert read_trial() == interrupted
    answer_trials(run, asked)
    assert "Minimal" in run.quit()

assert read_trial() == {"s1.k0", "s3.k4", "s6.k9"}
assert report(ARGUMENTS).startswith("Minimal: it fails with 3 changes")
assert os.stat("app.ini").st_mode & 0o777 == 0o600
with open("hunt/hunt.json") as file:
    assert len(json.load(file)["trials"]) == len(asked) <= 34

fix = command(*ARGUMENTS, "--fix", "app.ini")
assert fix.returncode == 0, fix
assert fix.stdout == "Wrote app.ini: the broken configuration without 3 changes.\nThat file hasn't been tested.\n"
assert read_trial() == asked[0] - {"s1.k0", "s3.k4", "s6.k9"} and os.listdir("hunt") == ["hunt.json"]
