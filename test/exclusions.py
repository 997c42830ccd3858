#!/usr/bin/env python3
"""Checks that the built program, $PROGRAM, is quick however its exclusions are written.

Usage: exclusions.py [FAULTS]
"""
import itertools
import json
import os
import random
import subprocess
import sys
import time

EXAMPLE = os.path.join(os.path.dirname(__file__), "..", "examples", "battery.json")


def report(faults, exclusive, options, limit_s=None):
    with open(EXAMPLE) as file:
        model = dict(json.load(file), faults=faults, exclusive=exclusive)
    source = json.dumps(model).encode()
    start = time.monotonic()
    output = subprocess.check_output([os.environ["PROGRAM"], "-", *options], input=source,
                                     timeout=limit_s)
    return output, time.monotonic() - start


def check(faults, lists, rewritten, *options):
    expected, seconds = report(faults, lists, options)

    # The limit follows the time for the lists, so that it suits a slow or busy machine too.
    found, _ = report(faults, rewritten, options, limit_s=3 + 4 * seconds)
    assert found == expected, options


def as_pairs(lists):
    return [pair for names in lists for pair in itertools.combinations(names, 2)]


def in_pieces(rng, names, size):
    """Lists that exclude just what `names` does. They overlap, repeat pairs and are in no order."""
    names = rng.sample(names, len(names))
    blocks = [names[at:at + size] for at in range(0, len(names), size)]
    pieces = [rng.sample(a + b, len(a + b)) for a, b in itertools.combinations(blocks, 2)]
    return rng.sample(pieces, len(pieces))


def main():
    count = int(sys.argv[1]) if sys.argv[1:] else 600
    names = ["f%d" % i for i in range(count)]
    faults = [{"name": name, "add": {"battery.power_w": i / 10}} for i, name in enumerate(names)]
    thirds = [names[start::3] for start in range(3)]
    for options in [[], ["--json"], ["--given", "f1"]]:
        check(faults, thirds, as_pairs(thirds), *options)

    # These all disagree, and scale a field that's left out, so checking the model asks about each
    # pair too. Few cases are left to solve, so nearly all of the time goes to the exclusions.
    faults = [{"name": name, "set": {"deck.power_w": 1 + i / 10}, "scale": {"deck.power_w": 2}}
              for i, name in enumerate(names)]
    rng = random.Random(1)
    for size, options in [(1, ["--show", "f2"]), (2, ["--json"]), (5, ["--given", "f1"]), (30, [])]:
        check(faults, [names], in_pieces(rng, names, size), *options)


if __name__ == "__main__":
    main()
