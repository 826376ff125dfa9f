#!/usr/bin/env python3
"""Checks that no command is slower than building the database, if its accounts share a lot."""
import random
import resource

from helpers import tell

rng = random.Random(1)

# Each has a threshold and its links. Stored counts are kept another way past 2,048 heavy accounts.
SHAPES = {
    "group": (1000, [(a, b) for a in range(1200) for b in range(a)]),
    "fans": (1000, [(a, 10_000 + b) for a in range(900) for b in range(1100)]),
    "many": (200, [(a, 10_000 + b) for b in range(300) for a in rng.sample(range(2400), 2000)]),
}


def seconds(folder, *arguments, lines=()):
    """Returns a command's processor time, which other work on the machine changes little."""
    before = resource.getrusage(resource.RUSAGE_CHILDREN).ru_utime
    tell(*arguments, lines=lines, folder=folder)
    return resource.getrusage(resource.RUSAGE_CHILDREN).ru_utime - before


slow = []
for shape, (threshold, links) in SHAPES.items():
    seconds(shape, "init", "--threshold", str(threshold))
    building = seconds(shape, "run", lines=[f"add {a} {b}\n" for a, b in links])
    building += seconds(shape, "settle")
    for command in ["stats", "compact", "export", "verify"]:
        spent = seconds(shape, command)
        print(f"{shape}: {command} took {spent:.2f} s, and building {building:.2f} s")
        if spent > building:
            slow.append(f"{shape}: {command}")

assert not slow, slow
