#!/usr/bin/env python3
"""Runs the built program, $PROGRAM, on the largest configurations that README.md says were tried."""
import json
from pathlib import Path

from program import command, in_empty_folder, play, report, write_pair

ARGUMENTS = ["good", "bad", "trial"]
SAVED = Path("hunt/hunt.json")


def configuration(kind, changed):
    """Returns 100,000 settings, of which every fifth has the value `changed`."""
    tree = {f"s{s}": {f"k{k}": 0 if k % 5 else changed for k in range(100)} for s in range(1000)}
    if kind == "json":
        return json.dumps(tree, indent=2)

    header, line = {
        "yaml": ("{s}:\n", "  {k}: {v}\n"),
        "ini": ("[{s}]\n", "{k} = {v}\n"),
        "lines": ("", "set {s} {k} {v}\n"),
    }[kind]
    return "".join(
        header.format(s=s) + "".join(line.format(s=s, k=k, v=v) for k, v in settings.items())
        for s, settings in tree.items()
    )


def lists(changed):
    """Yields files of 100,000 items or settings in items, of which 20,000 have the value `changed`."""
    values = [0 if n % 5 else changed for n in range(100000)]
    yield json.dumps(values, indent=2)
    yield "env:\n" + "".join(f"- K{n}={value}\n" for n, value in enumerate(values))
    yield "".join(f"- a: {n}\n  b: 0\n  c: 0\n  d: 0\n  e: {changed}\n" for n in range(20000))
    yield "".join(f"---\nkind: K\nmetadata:\n  name: n{n}\na: 0\nb: 0\nc: {changed}\n" for n in range(20000))


def typos():
    """Yields files of 100,000 lines, without and with typos, and how many stretches those make."""
    for lines, count in [
        ("a{n}=0\nb{n}=0\nc{n}=0\nd{n}=0\n@e{n}=0\n", 20000),
        ("- id: a{n}\n- id: b{n}\n  c: 0\n  d: 0\n@- id: e{n}\n", 1),
    ]:
        text = "".join(lines.format(n=n) for n in range(20000))
        yield text.replace("@", ""), text.replace("@", " "), count
    text = 'first = "a@\n' + configuration("ini", 0) + 'last = "z"\n'
    yield text.replace("@", '"'), text.replace("@", ""), 1


def lines_of(name):
    return Path(name).read_text().splitlines(keepends=True)


def check_first_trials(working, broken):
    """Expects three answers to leave half of 20,000 changes under suspicion, and a quarter in the trial."""
    write_pair(working, broken)
    output = play(ARGUMENTS, "fwf")
    assert "10,000 of 20,000 changes" in output and "together" not in output, output[-500:]
    assert sum(ours != theirs for ours, theirs in zip(lines_of("trial"), lines_of("good"), strict=True)) == 5000


def check_fix_of_first_change():
    """Saves an answer that blames the first change, and expects just that line to be taken back."""
    hunt = json.loads(SAVED.read_text())
    hunt["trials"].append({"changes": [0], "verdict": "failed"})
    SAVED.write_text(json.dumps(hunt))

    done = command(*ARGUMENTS, "--fix", "fixed")
    assert done.returncode == 0 and "without 1 change." in done.stdout and not done.stderr, done
    working, wanted = lines_of("good"), lines_of("bad")
    first = next(at for at, line in enumerate(working) if line != wanted[at])
    wanted[first] = working[first]
    assert lines_of("fixed") == wanted


def check_settings(kind):
    check_first_trials(configuration(kind, 0), configuration(kind, 1))
    assert report(ARGUMENTS).count("0 → ") == 20000
    check_fix_of_first_change()


def check_items(working, broken):
    check_first_trials(working, broken)
    check_fix_of_first_change()


def check_each_anchor_is_tied_to_its_alias():
    write_pair(
        "".join(f"a{n}: &v{n} 1\nu{n}: *v{n}\n" for n in range(10000)),
        "".join(f"a{n}: 1\nu{n}: 1\n" for n in range(10000)),
    )
    output = play(ARGUMENTS, "fwf")
    assert "10,000 of 20,000 changes" in output and "no anchor" not in output, output[-500:]
    assert json.loads(SAVED.read_text())["leaders"] == [at - at % 2 for at in range(20000)]


def check_stretches(working, broken, count):
    """The broken file has other line endings too, which are one more difference."""
    write_pair(working, broken.replace("\n", "\r\n"))
    output = play(ARGUMENTS, "fw")
    assert f"of {count + 1:,} changes" in output and "together" not in output, output[-500:]
    with open("trial", newline="") as trial:
        assert [line.strip(' "\n') for line in trial] == [line.strip('" ') for line in working.splitlines()]


for kind in ["json", "yaml", "ini", "lines"]:
    in_empty_folder(check_settings, kind)
for pair in zip(lists(0), lists(1)):
    in_empty_folder(check_items, *pair)
in_empty_folder(check_each_anchor_is_tied_to_its_alias)
for case in typos():
    in_empty_folder(check_stretches, *case)
