#!/usr/bin/env python3
"""Has Python's YAML scanner find the anchors and aliases in random configurations and their trials.

The built program, $PROGRAM, has to tie just the differences that those call for, and to warn of just
the aliases that have no anchor above them.
"""
import itertools
import os
import random
import re
import sys

from pairs import Hunt

try:
    import yaml
except ImportError as missing:
    with open(os.environ["SKIP_FILE"], "w") as file:
        file.write(f"needs PyYAML: {missing}")
    sys.exit(0)

PAIRS, TRIALS = int(os.environ.get("PAIRS", 150)), 3
rng = random.Random(int(os.environ.get("SEED", 1)))

# Each @ becomes a name. Any of these may go in any of the places below.
REAL = [
    "1", "&@ 1", "&@ 2", "*@", "*@ # *@", "!!str &@ a", "&@ !!str a", "&@", "&@\n- 1", "&@ |\n*@",
    "[*@, *@]", "[a,&@ b]", "[a, # *@\n*@]", "{k: *@, &@ j: 1}", '{"k":*@}', "{*@ : 1}", "[[a], 'b', *@]",
]
TEXT = [
    "a*@", "a &@ *@", "a, *@", "a [*@]", "a:*@", "a - *@", "-*@", "it's", "a # &@ *@", "a#b\n*@", "a\n- *@",
    "'*@'", "'a'' *@'", "'a\\'", "'a\n*@ b: &@'", '"a\\" *@"', "[a *@, b\n&@]", "['a, *@']", "[a:*@]",
    "|\n*@\nk: &@", ">- # *@\n'\n\n*@", "|\n# a\n  - *@",
]
PLACES = [("", 2)] * 4 + [
    ("\n  ", 2), ("# *@\n  ", 2), ("\n- ", 2), ("\n  - a\n  - - ", 6), ("\n- j: a\n  k: ", 4),
    ("\n- &@ j: |\n    *@\n  k: ", 4), ("\n- ? a\n  : ", 4), ("\n- 'j': a\n  k:\n    ", 4),
]


def with_names(text):
    return re.sub("@", lambda _: rng.choice(["v", "w", "v-2"]), text)


def random_tree(depth=0):
    """Returns a dict of values' texts, and of mappings as (anchor, tree)."""
    tree = {}
    for name in rng.sample("abcd", rng.randint(2, 4 - depth)):
        if depth < 2 and rng.random() < 0.25:
            tree[name] = (with_names(rng.choice(["", " &@"])), random_tree(depth + 1))
        else:
            start, indent = rng.choice(PLACES)
            value = rng.choice(rng.choice([REAL, TEXT]))
            tree[name] = with_names(start + value.replace("\n", "\n" + " " * indent))
    return tree


def text_of(tree, margin=""):
    text = ""
    for name, value in tree.items():
        if isinstance(value, tuple):
            text += f"{margin}{name}:{value[0]}\n" + text_of(value[1], margin + "  ")
        else:
            text += "".join(f"{margin}{line}\n" for line in f"{name}: {value}".split("\n"))
    return text


def own_marks(event):
    if not event.anchor:
        return []
    return [("*" if isinstance(event, yaml.AliasEvent) else "&") + event.anchor]


def read_node(first, events, path, key_marks, nodes):
    """Notes the marks on a node's first line, and all the marks in it, and returns those."""
    own = key_marks + own_marks(first)
    marks, count = list(own), 0
    while isinstance(first, yaml.CollectionStartEvent) and not isinstance(event := next(events), yaml.CollectionEndEvent):
        if isinstance(first, yaml.SequenceStartEvent):
            count += 1
            marks += read_node(event, events, (*path, f"item {count}"), [], nodes)
        else:
            name = " ".join([*own_marks(event), getattr(event, "value", "")])
            on_key = read_node(event, events, (), [], {})
            marks += read_node(next(events), events, (*path, name), on_key, nodes)
    nodes[path] = own, marks
    return marks


def nodes_of(text):
    """The items and documents here have no keys and never move, so they're named by their places."""
    count = sum(isinstance(event, yaml.DocumentStartEvent) for event in yaml.parse(text))
    events, nodes = yaml.parse(text), {}
    starts = (event for event in events if isinstance(event, yaml.DocumentStartEvent))
    for at, _ in enumerate(starts):
        read_node(next(events), events, (f"document {at + 1}",) if count > 1 else (), [], nodes)
    return nodes


def marks_at(nodes, other, path):
    """Returns a setting's marks, and those on the first line of each mapping around it that `other` lacks."""
    if path not in nodes:
        return []
    around = [path[:size] for size in range(1, len(path)) if path[:size] not in other]
    return [mark for outer in around for mark in nodes[outer][0]] + nodes[path][1]


def expected_leaders(texts, parts):
    working, broken = map(nodes_of, texts)
    owners = [at for at, names in enumerate(parts) for _ in names]
    paths = [tuple(name.split(".")) for names in parts for name in names]
    marks = [(marks_at(working, broken, path), marks_at(broken, working, path)) for path in paths]
    documents = [path[0] if path[0].startswith("document") else None for path in paths]
    leaders = list(range(len(parts)))

    def changing(document, measure):
        return [
            owners[at]
            for at, (ours, theirs) in enumerate(marks)
            if documents[at] == document and measure(ours) != measure(theirs)
        ]

    for document, name in itertools.product(set(documents), ["v", "w", "v-2"]):
        if members := changing(document, lambda found: f"&{name}" in found):
            members += changing(document, lambda found: found.count(f"*{name}"))
            joined = {leaders[at] for at in members}
            leaders = [min(joined) if leader in joined else leader for leader in leaders]
    return leaders


def lost_aliases(text):
    anchors, lost = set(), set()
    for token in yaml.scan(text):
        if isinstance(token, yaml.DocumentStartToken):
            anchors.clear()
        elif isinstance(token, yaml.AnchorToken):
            anchors.add(token.value)
        elif isinstance(token, yaml.AliasToken) and token.value not in anchors:
            lost.add(token.value)
    return lost


def random_texts():
    working, broken = random_tree(), random_tree()
    broken.update({name: value for name, value in working.items() if rng.random() < 0.3})
    return [text_of(working), text_of(broken)]


def check_pair(folder):
    starts = rng.choice([["", ""], ["", ""], ["---\n"] * 2, [text + "---\n" for text in random_texts()]])
    by_lines = rng.random() < 0.25
    if by_lines:
        starts = ["a: &v 1\nb: *v\n---\n"] * 2
    texts = [start + text for start, text in zip(starts, random_texts())]
    if texts[0] == texts[1]:
        return

    ended = [text.replace("\n", rng.choice(["\n", "\r\n"])) for text in texts]
    hunt = Hunt(ended, folder, ["--format", "lines"] * by_lines)
    assert hunt.saved["format"] == ("lines" if by_lines else "yaml"), texts
    if not by_lines:
        assert hunt.saved["leaders"] == expected_leaders(texts, hunt.parts()), (texts, hunt.saved)

    # With the groups separated, any set of changes can come up.
    hunt.saved["leaders"] = list(range(len(hunt.saved["differences"])))
    for _ in range(TRIALS):
        _, screen = hunt.put_up_random_trial(rng)
        warning = re.search("no anchor[^\x1b]*", screen)
        with open("trial") as file:
            trial = file.read()
        try:
            list(yaml.parse(trial))
        except yaml.YAMLError:
            assert by_lines, (texts, trial)  # Only a mixture of lines may not be YAML.
            continue
        lost = lost_aliases(trial)
        assert set(re.findall(r"\*([\w-]+)", warning[0]) if warning else []) == lost, (trial, warning, lost)


for number in range(PAIRS):
    check_pair(f"hunt{number}")
