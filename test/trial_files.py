#!/usr/bin/env python3
"""Has other people's parsers read the trials that the built program, $PROGRAM, writes.

Each pair of configurations is made from two random trees, in two random styles. A trial has to parse
as the working tree with just the chosen changes, or else have a warning on the screen.
"""
import configparser
import json
import os
import random
import sys

from model import mixtures
from pairs import Hunt

try:
    import tomllib
    import yaml
except ImportError as missing:
    with open(os.environ["SKIP_FILE"], "w") as file:
        file.write(f"needs Python 3.11 and PyYAML: {missing}")
    sys.exit(0)

PAIRS, TRIALS = int(os.environ.get("PAIRS", 40)), 5
rng = random.Random(int(os.environ.get("SEED", 1)))

# How each format's values may be written. A margin goes after each line break.
VALUES = {
    "json": ["1", "2", "null", '"a, }"', '[1,\n{"k": 2}]'],
    "yaml": ["1", "2 # c", "", "'a: b'", "\n- 1\n- k: 2", "|\n  a: 1\n  # b", ">-\n  a", "|+\n  a\n"],
    "ini": ["1", "2", "", "a: b", "x\n  y", "\n  x\n  y = 1", "\n  x\n\n  y = 1", "x\n  y\n# c\n  [z]"],
    "toml": ["1", "2 # c", '"[a]"', "[\n1,\n2]"],
}

# Half of the YAML values are less usual: each kind of scalar, in each place that it may begin.
SCALARS = ["a # b: c", "'a' # b: c", "'a\nb: c'", "{a: 1}", "|\na", "|-\na", "|+\na\n", "!!str >+\na\n"]
PLACES = [("", 2), ("\n  ", 2), ("\n- ", 2), ("\n- - ", 4), ("\n- k: ", 4), ("\n- j: |-\n    a\n  k: ", 4)]
ODD_YAML = [start + scalar.replace("\n", "\n" + " " * indent) for scalar in SCALARS for start, indent in PLACES]
VALUES["yaml"] = VALUES["yaml"] * len(PLACES) + [value.rstrip(" ") for value in ODD_YAML]

# The items of a TOML list of tables, as the program names them. Each has tables of its own.
ITEMS = ["list", "list#2"]


def random_tree(kind, depth=0):
    """Returns a dict whose leaves are the texts of values."""
    has_sections = depth < (2 if kind in ("json", "yaml") else 1)
    tree = {}
    for name in rng.sample("abc", rng.randint(1, 3)):
        if has_sections and ((kind, depth) == ("ini", 0) or rng.random() < 0.6):
            tree[name] = random_tree(kind, depth + 1)
        else:
            tree[name + "_" * (kind == "toml")] = rng.choice(VALUES[kind])
    return tree


def header_of(name, parent):
    return "[[list]]" if name in ITEMS else f"[list.{name}]" if parent in ITEMS else f"[{name}]"


def lines_of(kind, tree, margin, step, parent=None):
    # In TOML, a setting that came after a section would be in it.
    for name in sorted(tree, key=lambda name: kind == "toml" and isinstance(tree[name], dict)):
        yield from rng.choice([[], [], [], [""], [f"{margin}# about {name}"]])
        if isinstance(tree[name], dict):
            yield f"{margin}{name}:" if kind == "yaml" else header_of(name, parent)
            yield from lines_of(kind, tree[name], margin + step, step, name)
        else:
            setting = f"{name}{':' if kind == 'yaml' else ' ='} {tree[name]}"
            yield from (line and margin + line for line in setting.split("\n"))


def json_of(tree, space):
    members = (
        f'{space}"{name}":{space}{json_of(value, space) if isinstance(value, dict) else value}'
        for name, value in tree.items()
    )
    return "{" + ",".join(members) + space + "}"


def random_file(kind):
    tree = random_tree(kind)
    if kind == "toml":
        for name in ITEMS[: rng.randint(1, 2)]:
            tree[name] = {"item": f'"{name}"', **random_tree(kind)}
    if kind == "json":
        text = json_of(tree, rng.choice(["", " ", "\n"]))
    elif kind == "yaml":
        margin, step = rng.choice([""] * 9 + [" "]), rng.choice(["  "] * 5 + ["    "])
        text = rng.choice(["", "---\n"]) + "\n".join(lines_of(kind, tree, margin, step))
    else:
        text = "\n".join(lines_of(kind, tree, "", rng.choice(["", "  ", "\t"])))
    ending = rng.choice(["\n", "", "\n\n" if kind == "json" else "\n# end\n"])
    return (text + ending).replace("\n", rng.choice(["\n", "\r\n"]))


def parse(kind, path):
    with open(path) as file:
        text = file.read()
    if kind == "toml":
        tree = tomllib.loads(text)
        items = tree.pop("list")
        return {**tree, **dict(zip(ITEMS, items))}
    if kind != "ini":
        return {"json": json.loads, "yaml": yaml.safe_load}[kind](text)
    parser = configparser.ConfigParser()
    parser.read_string(text)
    return {name: dict(parser[name]) for name in parser.sections()}


def check_pair(kind, folder):
    """Returns how many of its trials had a warning, and whether it had a stretch."""
    texts = [random_file(kind), random_file(kind)]
    if texts[0] == texts[1]:
        return 0, False

    hunt = Hunt(texts, folder, ["--format", kind.replace("toml", "ini")])
    parts = hunt.parts()
    differences = set().union(*parts) - {"(layout)"}
    warnings = 0
    for _ in range(TRIALS):
        chosen, screen = hunt.put_up_random_trial(rng)
        has_warning = "together" in screen
        names = [name for at in chosen for name in parts[at]]
        allowed = mixtures(parse(kind, "good"), parse(kind, "bad"), names, whole=differences)
        wanted, found = [value for named, value in allowed if named == differences], parse(kind, "trial")
        assert wanted, (kind, texts, differences)
        assert has_warning == (found not in wanted), (kind, texts, names, wanted, found)
        warnings += has_warning
    return warnings, any(len(names) > 1 for names in parts)


for kind in VALUES:
    warnings, stretched = map(sum, zip(*(check_pair(kind, f"{kind}{number}") for number in range(PAIRS))))
    # Only a block of YAML text, which can gain a line break, has reason to run together here.
    assert warnings <= (PAIRS * TRIALS // 10 if kind == "yaml" else 0), (kind, warnings)
    # With so few names, some YAML does look as if it had a stray indent.
    assert stretched <= (PAIRS // 3 if kind == "yaml" else 0), (kind, stretched)
