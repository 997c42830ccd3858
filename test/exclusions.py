#!/usr/bin/env python3
"""Checks that the built program, $PROGRAM, is as quick with many small exclusions as with a few lists.

Usage: exclusions.py [FAULTS]
"""
import itertools
import json
import os
import subprocess
import sys
import time

EXAMPLE = os.path.join(os.path.dirname(__file__), "..", "examples", "battery.json")


def report(faults, exclusive, options, limit_s=None):
    with open(EXAMPLE) as file:
        model = dict(json.load(file), faults=faults, exclusive=exclusive)
    source = json.dumps(model).encode()
    start = time.monotonic()
    output = subprocess.check_output([os.environ["PROGRAM"], "-", *options], input=source,
                                     timeout=limit_s)
    return output, time.monotonic() - start


def check(faults, lists, rewritten, *options):
    expected, seconds = report(faults, lists, options)

    # The limit follows the time for the lists, so that it suits a slow or busy machine too.
    found, _ = report(faults, rewritten, options, limit_s=3 + 4 * seconds)
    assert found == expected, options


def as_pairs(lists):
    return [pair for names in lists for pair in itertools.combinations(names, 2)]


def main():
    count = int(sys.argv[1]) if sys.argv[1:] else 600
    names = ["f%d" % i for i in range(count)]
    faults = [{"name": name, "add": {"battery.power_w": i / 10}} for i, name in enumerate(names)]
    thirds = [names[start::3] for start in range(3)]
    for options in [[], ["--json"], ["--given", "f1"]]:
        check(faults, thirds, as_pairs(thirds), *options)


if __name__ == "__main__":
    main()
