#!/usr/bin/env python3
"""Kills the built program while it moves accounts between classes, and checks what it kept."""
import collections
import itertools
import random
import time

from helpers import ask, start_session, stats
from kill_helpers import kill_in_bulk, swings

HUBS = range(6)
rng = random.Random(1)


def kill_between_batches(lines):
    """Waits for the replies to one batch, and kills it somewhere in the next."""
    session = start_session(bufsize=0)
    reported = rng.randrange(1, 1000)
    session.stdin.write("".join(lines[:reported]).encode())
    for _ in range(reported):
        assert session.stdout.readline().startswith((b"added", b"removed"))
    session.stdin.write("".join(lines[reported:]).encode())
    time.sleep(rng.random() * 0.002)
    session.kill()
    return reported + session.communicate()[0].count(b"\n")


def kill_partway(lines):
    return kill_in_bulk(lines, rng.randrange(200_000, 800_000))


ask("init", "--threshold", "200", "--step", "1")
contacts = collections.defaultdict(set)
saved = kills_during_moves = 0

# The hubs swing across both lines together, so that moves always queue up.
source, waiting = swings(rng, HUBS, range(10, 400), 210), []
for kill, size in [(kill_between_batches, 1500)] * 60 + [(kill_partway, 200_000)] * 12:
    waiting += itertools.islice(source, size - len(waiting))
    reported = kill([f"{verb} {a} {b}\n" for verb, a, b in waiting])
    found = stats()
    kept = found["updates"] - saved
    assert reported <= kept <= len(waiting), (reported, kept)
    for verb, a, b in waiting[:kept]:
        for one, other in [(a, b), (b, a)]:
            (contacts[one].add if verb == "add" else contacts[one].remove)(other)
    saved, waiting = saved + kept, waiting[kept:]
    kills_during_moves += found["moving"] > 0

    pairs = list(itertools.combinations([*HUBS, *range(10, 20)], 2))
    replies = ask("run", lines=[f"count {a} {b}\n" for a, b in pairs])
    assert [int(r.split()[0]) for r in replies] == [len(contacts[a] & contacts[b]) for a, b in pairs]
    assert ask("verify") == ["ok"]

assert kills_during_moves >= 5, kills_during_moves
ask("settle")
assert stats()["moving"] == 0 and ask("verify") == ["ok"]
print(f"{kills_during_moves} of 72 kills came during a move")
