#!/usr/bin/env python3
"""Runs test/idle.py's check at large sizes, for each kind of work that opening has to replay.

    PROGRAM=/path/to/mutuals slow/idle_large.py [CASE...]

It takes some minutes and about 8 GB. Run it after an edit to the engine's speed.
"""
import os
import random
import sys
import tempfile

sys.dont_write_bytecode = True
sys.path.insert(0, os.path.join(os.path.dirname(os.path.abspath(__file__)), "..", "test"))
from helpers import MILLION
from idle_helpers import chain, check, checks, flips, start_with, stored_counts

rng = random.Random(1)


def random_links(count, accounts):
    return [(a, (a + rng.randrange(1, accounts)) % accounts)
            for a in rng.choices(range(accounts), k=count)]


def in_stages(name, lines, stages=8):
    """The journal is at its slowest just before a snapshot, so this looks at several points."""
    size = len(lines) // stages
    for stage in range(stages):
        check(name, lines[stage * size:][:size])


def many_links():
    checks(others=40 * MILLION, lines=400)


def many_heavy():
    stored_counts(heavy=7000, lines=10_000)


def plain_churn():
    links = random_links(30 * MILLION, 70_000)
    start_with(f"add {a} {b}\n" for a, b in links)
    in_stages("churn", [f"{verb} {a} {b}\n" for verb in ["remove", "add"]
                        for a, b in links[:4 * MILLION]])


def moves():
    links = random_links(2 * MILLION, 500_000)
    start_with((f"add {a} {b}\n" for a, b in links), "--threshold", "8")
    in_stages("moves", [f"{verb} {a} {b}\n" for verb in ["remove", "add"]
                        for a, b in links[:MILLION // 2]])


def walks():
    """Each update walks a heavy account's contacts, and all the bookkeeping that it has put off."""
    partners = rng.sample(range(10, 10 + MILLION), MILLION)
    start_with([*(f"add 2 {n}\n" for n in partners[2:]), *flips((2, n) for n in partners[2:]),
                *(f"watch 1 {n} 5\n" for n in sorted(partners)), *chain(4 * MILLION)])
    in_stages("walks", ["add 1 2\n", "remove 1 2\n"] * 8)


def watch_churn():
    start_with(chain(20 * MILLION))
    pairs = random_links(3 * MILLION, 50 * MILLION)
    in_stages("watches", [f"watch {a} {b} 3\n" for a, b in pairs]
              + [f"unwatch {a} {b}\n" for a, b in pairs])


def acks():
    """One short record drops most of the snapshot."""
    start_with([*(f"add 2 {n}\nwatch 1 {n} 1\n" for n in range(10, 100_010)),
                "add 1 2\nremove 1 2\n" * 900])
    check("one ack", [f"ack {2**63 - 1}\n"])


cases = [many_links, many_heavy, plain_churn, moves, walks, watch_churn, acks]
with tempfile.TemporaryDirectory() as folder:
    os.chdir(folder)
    for case in cases:
        if case.__name__ in sys.argv[1:] or len(sys.argv) == 1:
            case()
