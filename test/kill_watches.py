#!/usr/bin/env python3
"""Kills the built program while it makes notices, and checks what it kept."""
import collections
import itertools
import random

from helpers import ask, stats
from kill_helpers import kill_in_bulk, swings

HUBS, GOAL, LINES = range(6), 40, 100_000
PAIRS = list(itertools.combinations(HUBS, 2))
rng = random.Random(1)

ask("init", "--threshold", "60", "--step", "1")
ask("run", lines=[f"watch {a} {b} {GOAL}\n" for a, b in PAIRS])
contacts, disarmed, notices = collections.defaultdict(set), set(), []

# The hubs swing across both lines, and each pair of them past its goal and back to 0.
source, waiting, saved, acked = swings(rng, HUBS, range(10, 110), 80), [], 0, 0
for _ in range(12):
    waiting += itertools.islice(source, LINES - len(waiting))
    reported = kill_in_bulk([f"{verb} {a} {b}\n" for verb, a, b in waiting],
                            rng.randrange(1, 2_000_000))
    kept = stats()["updates"] - saved
    assert reported <= kept <= len(waiting), (reported, kept)
    for verb, hub, other in waiting[:kept]:
        (contacts[hub].add if verb == "add" else contacts[hub].remove)(other)
        for a, b in (pair for pair in PAIRS if hub in pair):
            count = len(contacts[a] & contacts[b])
            if count < GOAL / 2:
                disarmed.discard((a, b))
            elif count >= GOAL and (a, b) not in disarmed:
                disarmed.add((a, b))
                notices.append(f"notice={len(notices) + 1} a={a} b={b} count={count}")
    saved, waiting = saved + kept, waiting[kept:]

    lines = [f"notice {k}\n" for k in [0, *range(acked + 2, len(notices) + 2)]]
    assert ask("run", lines=lines) == [*notices[acked:], "none"]
    assert ask("verify") == ["ok"]
    acked = rng.randint(acked, len(notices))
    ask("ack", str(acked))

assert len(notices) > 1000
print(f"{len(notices)} notices came through 12 kills")
