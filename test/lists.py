#!/usr/bin/env python3
"""Compares what the built program, $PROGRAM, makes of random lists and documents with model.py.

The broken file is an edit of the working one, in a layout of its own. The hunt has to have just the
model's differences, and each trial has to load as the model's value or else have a warning.
"""
import json
import os
import random
import sys

from model import Documents, key_of, mixtures
from pairs import Hunt

try:
    import yaml
except ImportError as missing:
    with open(os.environ["SKIP_FILE"], "w") as file:
        file.write(f"needs PyYAML: {missing}")
    sys.exit(0)

PAIRS, TRIALS = int(os.environ.get("PAIRS", 80)), 5
rng = random.Random(int(os.environ.get("SEED", 1)))

# Each value has one spelling in YAML. A margin goes after each line break.
SPELLINGS = [
    "1", "2", "x", "y", "", "A=1", "A=2", '"B=a: b"', "C= # c", "'-'", "'a]'", r'"{\"a\": 1}"',
    "a\n  - b", "'c\n- d'", "|\n  - a\n  # b", ">-\n  k: a", "|+\n  e\n", "|\n  f\n     ",
]
SCALARS = {yaml.safe_load(f"- {text}\n")[0]: text for text in SPELLINGS}


def random_value(depth):
    shape = rng.random() if depth < 4 else 1
    if shape < 0.2:
        return random_list(depth)
    return random_mapping(depth) if shape < 0.5 else rng.choice(list(SCALARS))


def random_list(depth):
    return with_distinct_keys([random_value(depth + 1) for _ in range(rng.randint(1, 4))])


def random_mapping(depth):
    return {
        name: rng.choice(["x", "y", 1, None]) if name in ("name", "id") else random_value(depth + 1)
        for name in rng.sample(["name", "id", "a", "b"], rng.randint(1, 3))
    }


def random_document():
    if rng.random() < 0.2:
        return random_list(2)
    head = {"kind": rng.choice("xy"), "metadata": {"name": rng.choice(["x", 1, None])}}
    return random_mapping(2) | (head if rng.random() < 0.6 else {})


def with_distinct_keys(items):
    keys = [key_of(item, isinstance(items, Documents)) for item in items]
    return type(items)(item for at, item in enumerate(items) if not keys[at] or keys[at] not in keys[:at])


def edited(value, depth=0):
    """Never returns an empty list or mapping, which YAML would have to write in brackets."""
    if isinstance(value, list):
        items = [edited(item, depth + 1) if rng.random() < 0.5 else item for item in value if rng.random() < 0.8]
        while not items or (rng.random() < 0.35 and len(items) < 5):
            new = random_document() if isinstance(value, Documents) else random_value(depth + 1)
            items.insert(rng.randint(0, len(items)), rng.choice([new, rng.choice(value)]))
        if rng.random() < 0.3:
            rng.shuffle(items)
        return with_distinct_keys(type(value)(items))
    if isinstance(value, dict):
        kept = [(name, edited(inner, depth + 1)) for name, inner in value.items() if rng.random() < 0.8]
        if rng.random() < 0.3:
            rng.shuffle(kept)
        return (random_mapping(depth + 1) if not kept or rng.random() < 0.3 else {}) | dict(kept)
    return rng.choice([1, 2, "x", "y", ["x"]]) if rng.random() < 0.4 else value


def yaml_lines(value, margin, step):
    """`step` is how much further in than its key a list is."""
    lines = []
    for name, inner in value.items() if isinstance(value, dict) else ((None, item) for item in value):
        if lines[-1:] != [""]:
            lines += rng.choice([[]] * 6 + [[""], ["# c: d"], [f"{margin}# - c"]])
        start = f"{margin}{name}:" if name else f"{margin}-"
        if not isinstance(inner, (dict, list)):
            first, *rest = SCALARS[inner].split("\n")
            lines += [f"{start} {first}", *(line and margin + line for line in rest)]
            continue
        below = yaml_lines(inner, margin + (step if name and isinstance(inner, list) else "  "), step)
        if not name and below[0].startswith(margin + "  ") and rng.random() < 0.8:
            lines += [start + below[0][len(start):], *below[1:]]
        else:
            lines += [start + rng.choice(["", " # c"]), *below]
    return lines


def text_of(kind, value, step):
    if kind == "json":
        text = json.dumps(value, indent=rng.choice([None, 1]), separators=rng.choice([(",", ":"), (" , ", ": ")]))
    else:
        text = rng.choice(["", "", "---\n", "    # top\n---\n", "---\n---\n"])
        for at, document in enumerate(value if kind == "documents" else [value]):
            if at:
                text += rng.choice(["---\n"] * 3 + ["--- # c\n", "...\n---\n", "---\n# c\n---\n"])
            text += "".join(line + "\n" for line in yaml_lines(document, "", step))
        text += rng.choice(["", "", "", "---\n", "...\n", "# end\n"])
    if rng.random() < 0.2:
        text = text.removesuffix("\n")
    return text.replace("\n", rng.choice(["\n", "\n", "\r\n"]))


def load(kind, path):
    with open(path) as file:
        if kind == "json":
            return [json.load(file)]
        return Documents(document for document in yaml.safe_load_all(file) if document is not None)


def check_pair(kind, folder):
    """Returns how many of its trials had a warning, and whether it had a stretch."""
    if kind == "documents":
        tree = with_distinct_keys(Documents(random_document() for _ in range(rng.randint(1, 4))))
    else:
        tree = rng.choice([random_list(0), {"a": random_list(1), "b": random_value(1)}])
    step = rng.choice(["", "  "])
    texts = [text_of(kind, tree, step), text_of(kind, edited(tree), step)]
    if texts[0] == texts[1]:
        return 0, False

    hunt = Hunt(texts, folder)
    is_single = len(load(kind, "good")) == len(load(kind, "bad")) == 1
    working, broken = (load(kind, path)[0] if is_single else load(kind, path) for path in ["good", "bad"])
    parts = hunt.parts()
    differences = sorted(name for names in parts for name in names if name != "(layout)")
    stretched = [name for names in parts if len(names) > 1 for name in names]
    warnings = 0
    for _ in range(TRIALS):
        chosen, screen = hunt.put_up_random_trial(rng)
        has_warning = "together" in screen
        names = [name for at in chosen for name in parts[at]]
        allowed = mixtures(working, broken, names, stretched=stretched)
        wanted = [[value] if is_single else value for found, value in allowed if sorted(found) == differences]
        assert wanted, (texts, differences, [sorted(found) for found, _ in allowed])
        assert has_warning == (load(kind, "trial") not in wanted), (texts, names, wanted, load(kind, "trial"))
        warnings += has_warning
    return warnings, bool(stretched)


for kind in ["json", "yaml", "documents"]:
    warnings, stretched = map(sum, zip(*(check_pair(kind, f"{kind}{number}") for number in range(PAIRS))))
    # Only a block of YAML text, which can gain a line break, has reason to run together here.
    assert warnings <= (0 if kind == "json" else PAIRS * TRIALS // 20), (kind, warnings)
    # With so few names, some YAML does look as if it had a stray indent.
    assert stretched <= (0 if kind == "json" else PAIRS // 5), (kind, stretched)
