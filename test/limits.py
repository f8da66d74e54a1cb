#!/usr/bin/env python3
"""Runs the built program, $PROGRAM, on large configurations, and on files that aren't ordinary."""
import fcntl
import json
import os
import pty
import select
import shutil
import struct
import subprocess
import termios
import time

PROGRAM = os.environ["PROGRAM"]


def play(arguments, keys, before_keys=lambda: None):
    """Types each key once the last answer is shown, and returns the exit code and all that was printed."""
    keyboard, terminal = pty.openpty()
    fcntl.ioctl(terminal, termios.TIOCSWINSZ, struct.pack("4H", 24, 80, 0, 0))
    process = subprocess.Popen([PROGRAM, *arguments], stdin=terminal, stdout=terminal, stderr=terminal)
    os.close(terminal)
    output, typed = b"", 0
    try:
        while select.select([keyboard], [], [], 30)[0] and (chunk := os.read(keyboard, 65536)):
            output += chunk
            signs = [b"Trial %d: " % typed, b"Can't go on"] if typed else [b"quit"]
            if typed < len(keys) and any(sign in output for sign in signs):
                if typed:
                    time.sleep(0.8)  # Any sooner, and an answer would be ignored.
                else:
                    before_keys()
                # Ctrl-L asks for a whole new frame.
                os.write(keyboard, bytes([keys[typed]]) + b"\x0c")
                typed += 1
    except OSError:
        pass  # On Linux, this is how a read says that the program has closed the terminal.

    try:
        return process.wait(5), output.decode()
    finally:
        process.kill()


def fix(arguments, file):
    return subprocess.run([PROGRAM, *arguments, "--fix", file], capture_output=True, text=True, timeout=60)


def check_large_fix(arguments, folder):
    """Saves answers that blame the first of 20,000 changes, and expects just that line to be taken back."""
    with open(f"{folder}/hunt.json") as file:
        hunt = json.load(file)
    hunt["trials"].append({"changes": [0], "verdict": "failed"})
    with open(f"{folder}/hunt.json", "w") as file:
        json.dump(hunt, file)

    done = fix(arguments, "fixed")
    assert done.returncode == 0 and "without 1 change." in done.stdout and not done.stderr, done
    with open("good") as good, open("bad") as bad, open("fixed") as fixed:
        working, wanted = list(good), list(bad)
        first = next(at for at, line in enumerate(working) if line != wanted[at])
        wanted[first] = working[first]
        assert list(fixed) == wanted


def configuration(kind, changed):
    """Returns 100,000 settings, of which every fifth has the value `changed`."""
    tree = {f"s{s}": {f"k{k}": 0 if k % 5 else changed for k in range(100)} for s in range(1000)}
    if kind == "json":
        return json.dumps(tree, indent=2)

    header, line = {
        "yaml": ("{s}:\n", "  {k}: {v}\n"),
        "ini": ("[{s}]\n", "{k} = {v}\n"),
        "lines": ("", "set {s} {k} {v}\n"),
    }[kind]
    return "".join(
        header.format(s=s) + "".join(line.format(s=s, k=k, v=v) for k, v in settings.items())
        for s, settings in tree.items()
    )


for kind in ["json", "yaml", "ini", "lines"]:
    for name, changed in [("good", 0), ("bad", 1)]:
        with open(name, "w") as file:
            file.write(configuration(kind, changed))

    arguments = ["good", "bad", f"trial.{kind}", "--hunt", kind]
    code, output = play(arguments, b"fwfq")
    assert code == 0 and "10,000 of 20,000 changes" in output, output[-500:]
    with open(f"trial.{kind}") as trial, open("good") as good:
        assert sum(ours != theirs for ours, theirs in zip(trial, good, strict=True)) == 5000

    report = subprocess.run([PROGRAM, *arguments, "--report"], capture_output=True, check=True)
    assert report.stdout.count("0 → ".encode()) == 20000
    check_large_fix(arguments, kind)


def lists(changed):
    """Yields files of 100,000 items or settings in items, of which 20,000 have the value `changed`."""
    values = [0 if n % 5 else changed for n in range(100000)]
    yield json.dumps(values, indent=2)
    yield "env:\n" + "".join(f"- K{n}={value}\n" for n, value in enumerate(values))
    yield "".join(f"- a: {n}\n  b: 0\n  c: 0\n  d: 0\n  e: {changed}\n" for n in range(20000))
    yield "".join(f"---\nkind: K\nmetadata:\n  name: n{n}\na: 0\nb: 0\nc: {changed}\n" for n in range(20000))


for number, texts in enumerate(zip(lists(0), lists(1))):
    for name, text in zip(["good", "bad"], texts):
        with open(name, "w") as file:
            file.write(text)

    arguments = ["good", "bad", f"trial.{number}", "--hunt", f"lists{number}"]
    code, output = play(arguments, b"fwfq")
    assert code == 0 and "10,000 of 20,000 changes" in output and "together" not in output, output[-500:]
    with open(f"trial.{number}") as trial, open("good") as good:
        assert sum(ours != theirs for ours, theirs in zip(trial, good, strict=True)) == 5000

    check_large_fix(arguments, f"lists{number}")

# Each of 10,000 anchors is tied to its own alias.
for name, pair in [("good", "a{n}: &v{n} 1\nu{n}: *v{n}\n"), ("bad", "a{n}: 1\nu{n}: 1\n")]:
    with open(name, "w") as file:
        file.writelines(pair.format(n=n) for n in range(10000))

code, output = play(["good", "bad", "trial.anchors", "--hunt", "anchors"], b"fwfq")
assert code == 0 and "10,000 of 20,000 changes" in output and "no anchor" not in output, output[-500:]
with open("anchors/hunt.json") as file:
    assert json.load(file)["leaders"] == [at - at % 2 for at in range(20000)]


def typos():
    """Yields files of 100,000 lines, without and with typos, and how many stretches those make."""
    for lines, count in [
        ("a{n}=0\nb{n}=0\nc{n}=0\nd{n}=0\n@e{n}=0\n", 20000),
        ("- id: a{n}\n- id: b{n}\n  c: 0\n  d: 0\n@- id: e{n}\n", 1),
    ]:
        text = "".join(lines.format(n=n) for n in range(20000))
        yield text.replace("@", ""), text.replace("@", " "), count
    text = 'first = "a@\n' + configuration("ini", 0) + 'last = "z"\n'
    yield text.replace("@", '"'), text.replace("@", ""), 1


for number, (working, broken, count) in enumerate(typos()):
    for name, text, ending in [("good", working, "\n"), ("bad", broken, "\r\n")]:
        with open(name, "w", newline=ending) as file:
            file.write(text)

    code, output = play(["good", "bad", "trial.typos", "--hunt", f"typos{number}"], b"fwq")
    assert code == 0 and f"of {count + 1:,} changes" in output and "together" not in output, output[-500:]
    with open("trial.typos", newline="") as trial:
        assert [line.strip(' "\n') for line in trial] == [line.strip('" ') for line in working.splitlines()]

os.mkfifo("pipe")
code, output = play(["good", "bad", "pipe"], b"")
assert code == 1 and "ordinary file" in output, output

os.symlink("good", "link")
code, output = play(["good", "bad", "link"], b"")
assert code == 1 and "TRIAL is overwritten" in output, output

os.link("bad", "hard-link")
code, output = play(["good", "bad", "hard-link"], b"")
assert code == 1 and "TRIAL is overwritten" in output, output

for name, mode in [("secret", 0o600), ("open", 0o644)]:
    with open(name, "w") as file:
        file.write(f"key={name}\n")
    os.chmod(name, mode)

code, output = play(["secret", "open", "private"], b"q")
assert code == 0 and os.stat("private").st_mode & 0o777 == 0o600, output


def replace_folder(clear):
    clear()
    os.mkdir("lost")
    with open("newer", "w") as file:
        file.write("newer")


# A real disk may give a new folder the number of one that was removed.
for clear in [lambda: shutil.rmtree("lost"), lambda: os.rename("lost", "moved")]:
    code, output = play(["secret", "open", "newer", "--hunt", "lost"], b"tq", lambda: replace_folder(clear))
    assert code == 0 and "removed, moved or replaced" in output and not os.listdir("lost"), output[-500:]
    with open("newer") as file:
        assert file.read() == "newer"

# An open hunt goes on after a configuration's folder has gone, and keeps the last copy of it.
os.mkdir("gone")
shutil.copy("secret", "gone/secret")
code, output = play(["gone/secret", "open", "last", "--hunt", "on"], b"fwq", lambda: shutil.rmtree("gone"))
assert code == 0 and "Minimal" in output, output[-500:]
[kept] = set(os.listdir("on")) - {"hunt.json"}
with open(f"on/{kept}") as file:
    assert file.read() == "key=secret\n"

# That hunt's fix is private, and can't reach a configuration by a link, or wait for a pipe.
finished = ["secret", "open", "last", "--hunt", "on"]
assert fix(finished, "private-fix").returncode == 0 and os.stat("private-fix").st_mode & 0o777 == 0o600
os.symlink("open", "link-to-open")
os.link("open", "hard-link-to-open")
for name in ["link-to-open", "hard-link-to-open", "on/hunt.json", f"on/{kept}"]:
    done = fix(finished, name)
    assert done.returncode == 1 and "FILE is overwritten" in done.stderr, done

assert fix(finished, "pipe").returncode == 1

os.remove("last")
os.symlink(f"on/{kept}", "last")
code, output = play(finished, b"")
assert code == 1 and "a copy that the hunt has kept" in output, output
