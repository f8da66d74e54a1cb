#!/usr/bin/env python3
"""Has Python's YAML scanner find the anchors and aliases in random configurations and their trials.

The built program, $PROGRAM, has to tie just the differences that those call for, and to warn of just
the aliases that have no anchor above them.
"""
import json
import os
import random
import re
import sys

from screens import first_screen, screen_of_trial

try:
    import yaml
except ImportError as missing:
    with open(os.environ["SKIP_FILE"], "w") as file:
        file.write(f"needs PyYAML: {missing}")
    sys.exit(0)

PAIRS, TRIALS = int(os.environ.get("PAIRS", 150)), 3
rng = random.Random(int(os.environ.get("SEED", 1)))

# Each @ becomes a name. Any of these may go in any of the places below.
REAL = [
    "1", "&@ 1", "&@ 2", "*@", "*@ # *@", "!!str &@ a", "&@ !!str a", "&@", "&@\n- 1", "&@ |\n*@",
    "[*@, *@]", "[a,&@ b]", "[a, # *@\n*@]", "{k: *@, &@ j: 1}", '{"k":*@}', "{*@ : 1}", "[[a], 'b', *@]",
]
TEXT = [
    "a*@", "a &@ *@", "a, *@", "a [*@]", "a:*@", "a - *@", "-*@", "it's", "a # &@ *@", "a#b\n*@", "a\n- *@",
    "'*@'", "'a'' *@'", "'a\\'", "'a\n*@ b: &@'", '"a\\" *@"', "[a *@, b\n&@]", "['a, *@']", "[a:*@]",
    "|\n*@\nk: &@", ">- # *@\n'\n\n*@", "|\n# a\n  - *@",
]
PLACES = [("", 2)] * 4 + [
    ("\n  ", 2), ("# *@\n  ", 2), ("\n- ", 2), ("\n  - a\n  - - ", 6), ("\n- j: a\n  k: ", 4),
    ("\n- &@ j: |\n    *@\n  k: ", 4), ("\n- ? a\n  : ", 4), ("\n- 'j': a\n  k:\n    ", 4),
]


def with_names(text):
    return re.sub("@", lambda _: rng.choice(["v", "w", "v-2"]), text)


def random_tree(depth=0):
    """Returns a dict of values' texts, and of mappings as (anchor, tree)."""
    tree = {}
    for name in rng.sample("abcd", rng.randint(2, 4 - depth)):
        if depth < 2 and rng.random() < 0.25:
            tree[name] = (with_names(rng.choice(["", " &@"])), random_tree(depth + 1))
        else:
            start, indent = rng.choice(PLACES)
            value = rng.choice(rng.choice([REAL, TEXT]))
            tree[name] = with_names(start + value.replace("\n", "\n" + " " * indent))
    return tree


def text_of(tree, margin=""):
    text = ""
    for name, value in tree.items():
        if isinstance(value, tuple):
            text += f"{margin}{name}:{value[0]}\n" + text_of(value[1], margin + "  ")
        else:
            text += "".join(f"{margin}{line}\n" for line in f"{name}: {value}".split("\n"))
    return text


def names_in(text, kind):
    return [token.value for token in yaml.scan(text) if isinstance(token, kind)]


def text_at(tree, other, path):
    """Returns a setting's text, after the first line of each mapping around it that `other` lacks."""
    name, *rest = path
    if name not in tree:
        return ""
    if not rest:
        return text_of({name: tree[name]})
    anchor, inner = tree[name]
    if name in other:
        return text_at(inner, other[name][1], rest)
    return f"{name}:{anchor}\n" + text_at(inner, {}, rest)


def expected_leaders(working, broken, differences):
    paths = [name.split(".") for name in differences]
    texts = [(text_at(working, broken, path), text_at(broken, working, path)) for path in paths]
    leaders = list(range(len(differences)))

    def changing(measure):
        return [at for at, (ours, theirs) in enumerate(texts) if measure(ours) != measure(theirs)]

    for name in ["v", "w", "v-2"]:
        if members := changing(lambda text: name in names_in(text, yaml.AnchorToken)):
            members += changing(lambda text: names_in(text, yaml.AliasToken).count(name))
            joined = {leaders[at] for at in members}
            leaders = [min(joined) if leader in joined else leader for leader in leaders]
    return leaders


def lost_aliases(text):
    anchors, lost = set(), set()
    for token in yaml.scan(text):
        if isinstance(token, yaml.DocumentStartToken):
            anchors.clear()
        elif isinstance(token, yaml.AnchorToken):
            anchors.add(token.value)
        elif isinstance(token, yaml.AliasToken) and token.value not in anchors:
            lost.add(token.value)
    return lost


def check_pair(folder):
    working, broken = random_tree(), random_tree()
    broken.update({name: value for name, value in working.items() if rng.random() < 0.3})

    # With a document before it, a file is compared by lines.
    start = rng.choice(["", "", "---\n", "a: &v 1\nb: *v\n---\n"])
    texts = [start + text_of(tree) for tree in (working, broken)]
    if texts[0] == texts[1]:
        return
    for path, text in zip(["good", "bad"], texts):
        with open(path, "w", newline=rng.choice(["\n", "\r\n"])) as file:
            file.write(text)

    arguments = ["good", "bad", "trial", "--hunt", folder]
    first_screen(arguments)
    with open(f"{folder}/hunt.json") as file:
        hunt = json.load(file)
    assert hunt["format"] == ("lines" if "&" in start else "yaml"), texts
    if hunt["format"] == "yaml":
        assert hunt["leaders"] == expected_leaders(working, broken, hunt["differences"]), (texts, hunt)

    # With the groups separated, any set of changes can come up.
    hunt["leaders"] = list(range(len(hunt["differences"])))
    for _ in range(TRIALS):
        chosen = [at for at in range(len(hunt["differences"])) if rng.random() < 0.5]
        warning = re.search("no anchor[^\x1b]*", screen_of_trial(arguments, folder, hunt, chosen).decode())
        with open("trial") as file:
            trial = file.read()
        try:
            list(yaml.parse(trial))
        except yaml.YAMLError:
            assert hunt["format"] == "lines", (texts, trial)  # Only a mixture of lines may not be YAML.
            continue
        lost = lost_aliases(trial)
        assert set(re.findall(r"\*([\w-]+)", warning[0]) if warning else []) == lost, (trial, warning, lost)


for number in range(PAIRS):
    check_pair(f"hunt{number}")
