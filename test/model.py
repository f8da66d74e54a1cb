"""A slow, plain model of the rules for lists and documents in README.md and NOTES.md, on values that Python has loaded."""
import itertools
import re

ABSENT = object()


class Documents(list):
    """The documents of a file, where they're a level of their own."""


def word(value, *path):
    for name in path:
        value = value.get(name) if isinstance(value, dict) else None
    return str(value) if type(value) in (str, int, float) else None


def key_of(item, is_document):
    if is_document:
        parts = word(item, "kind"), word(item, "metadata", "name")
        return None if None in parts else "/".join(parts)
    if isinstance(item, str):
        return found[1] if (found := re.match(r"([\w.-]+)=", item)) else None
    return word(item, "name") or word(item, "id")


def kept_in_order(pairs):
    runs = []
    for _, partner in sorted(pairs.items()):
        runs.append((partner, 1 + max((run for last, run in runs if last < partner), default=0)))
    return max((run for _, run in runs), default=0)


def equal_pairings(working, broken, ours, theirs):
    """Yields every way to pair as many as possible of these positions whose items are equal."""
    if not ours:
        yield {}
        return
    left = [at for at in ours if working[at] == working[ours[0]]]
    right = [at for at in theirs if broken[at] == working[ours[0]]]
    count = min(len(left), len(right))
    for rest in equal_pairings(working, broken, [at for at in ours if at not in left], theirs):
        for some in itertools.combinations(left, count):
            for partners in itertools.permutations(right, count):
                yield rest | dict(zip(some, partners))


def above(at, paired):
    """Returns the working position of the nearest paired item above, or None."""
    return next((paired[before] for before in reversed(range(at)) if before in paired), None)


def pairings(working, broken):
    """Yields each allowed list of (name, working position, broken position). No key may be repeated."""
    is_document = isinstance(working, Documents)
    keys = [[key_of(item, is_document) for item in items] for items in (working, broken)]
    keyed = {at: keys[1].index(key) for at, key in enumerate(keys[0]) if key and key in keys[1]}
    ours, theirs = ([at for at, key in enumerate(side) if key is None] for side in keys)
    choices = [keyed | equal for equal in equal_pairings(working, broken, ours, theirs)]
    best = max(map(kept_in_order, choices))
    noun = "document" if is_document else "item"
    for pairs in (pairs for pairs in choices if kept_in_order(pairs) == best):
        in_working, in_broken = {at: at for at in pairs}, {partner: at for at, partner in pairs.items()}
        for at, partner in itertools.product(ours, theirs):
            are_free = at not in pairs and partner not in pairs.values()
            if are_free and above(at, in_working) == above(partner, in_broken):
                pairs[at] = partner
        yield [(key or f"{noun} {at + 1}", at, pairs.get(at)) for at, key in enumerate(keys[0])] + [
            (key or f"new {noun} {at + 1}", None, at) for at, key in enumerate(keys[1]) if at not in pairs.values()
        ]


def arranged(rows, has_broken_order, is_stretched=lambda name: False):
    paired = sorted((row for row in rows if None not in row), key=lambda row: row[2 if has_broken_order else 1])
    in_working, in_broken = {at: at for _, at, _ in paired}, {partner: at for _, at, partner in paired}

    def followers(item):
        added = [row for row in rows if row[1] is None and above(row[2], in_broken) == item]
        removed = [row for row in rows if row[2] is None and above(row[1], in_working) == item]
        # Those that follow a stretch in their own file come after all of it.
        last = [
            row for own in (added, removed) for row in itertools.takewhile(lambda row: not is_stretched(row[0]), own[::-1])
        ]
        return sorted(added + removed, key=lambda row: row in last)

    return followers(None) + [each for row in paired for each in [row, *followers(row[1])]]


def inside(path, name):
    return f"{path}.{name}" if path else name


def item_at(items, at):
    return ABSENT if at is None else items[at]


def mixtures(working, broken, chosen, whole=(), stretched=(), path=""):
    """Returns each allowed (names of the differences, value with the chosen ones).

    The settings named in `whole` aren't looked into, and those in `stretched` are parts of stretches.
    """
    name = path or "(whole file)"
    if name in whole:
        return [({name}, broken if name in chosen else working)]
    if isinstance(working, list) and isinstance(broken, list):
        return list(list_mixtures(working, broken, chosen, whole, stretched, path))

    # A mapping that only one file has comes and goes with its settings.
    ours, theirs = ({} if value is ABSENT else value for value in (working, broken))
    if isinstance(ours, dict) and isinstance(theirs, dict) and (keys := list(ours | theirs)):
        parts = [
            mixtures(ours.get(key, ABSENT), theirs.get(key, ABSENT), chosen, whole, stretched, inside(path, key))
            for key in keys
        ]
        empty = ABSENT if ABSENT in (working, broken) else {}
        return [
            (names, {key: value for key, value in zip(keys, values) if value is not ABSENT} or empty)
            for names, values in combined(parts)
        ]
    return [(set() if working == broken else {name}, broken if name in chosen else working)]


def list_mixtures(working, broken, chosen, whole, stretched, path):
    order = inside(path, "(order)")
    for rows in pairings(working, broken):
        moved = {order} if arranged(rows, True) != arranged(rows, False) else set()
        unpaired = [inside(path, row[0]) for row in rows if None in row]
        parts = [
            mixtures(
                item_at(working, at), item_at(broken, partner), chosen, [*whole, *unpaired], stretched, inside(path, key)
            )
            for key, at, partner in arranged(rows, order in chosen, lambda name: inside(path, name) in stretched)
        ]
        for names, values in combined(parts):
            yield names | moved, [value for value in values if value is not ABSENT]


def combined(parts):
    for choice in itertools.product(*parts):
        yield set().union(*(names for names, _ in choice)), [value for _, value in choice]
