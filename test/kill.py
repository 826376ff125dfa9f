#!/usr/bin/env python3
"""Kills the built program while it moves accounts between classes, and checks what it kept."""
import collections
import itertools
import os
import random
import subprocess
import time

PROGRAM = os.environ["PROGRAM"]
HUBS = range(6)
rng = random.Random(1)


def ask(*arguments, lines=()):
    done = subprocess.run([PROGRAM, "db", *arguments], input="".join(lines), text=True,
                          stdout=subprocess.PIPE, check=True)
    return done.stdout.splitlines()


def stats():
    return {name: int(value) for name, value in (f.split("=") for f in ask("stats")[0].split())}


def updates():
    """Swings the hubs across both lines together, so that moves always queue up."""
    while True:
        links = [(hub, other) for hub in HUBS for other in rng.sample(range(10, 400), 210)]
        for verb in ["add", "remove"]:
            rng.shuffle(links)
            for hub, other in links:
                yield verb, hub, other


ask("init", "--threshold", "200", "--step", "1")
contacts = collections.defaultdict(set)
source, waiting = updates(), []
saved = kills_during_moves = 0


def kill_between_batches(lines):
    """Waits for the replies to one batch, and kills it somewhere in the next."""
    session = subprocess.Popen([PROGRAM, "db", "run"], stdin=subprocess.PIPE,
                               stdout=subprocess.PIPE, bufsize=0)
    reported = rng.randrange(1, 1000)
    session.stdin.write(b"".join(lines[:reported]))
    for _ in range(reported):
        assert session.stdout.readline().startswith((b"added", b"removed"))
    session.stdin.write(b"".join(lines[reported:]))
    time.sleep(rng.random() * 0.002)
    session.kill()
    return reported + session.communicate()[0].count(b"\n")


def kill_in_bulk(lines):
    """Kills it while its threads have many batches under way."""
    with open("input", "wb") as file:
        file.writelines(lines)
    with open("input") as file:
        session = subprocess.Popen([PROGRAM, "db", "run"], stdin=file, stdout=subprocess.PIPE)
    printed = session.stdout.read(rng.randrange(200_000, 800_000))
    session.kill()
    printed += session.stdout.read()
    session.wait()
    return printed.count(b"\n")


for kill, size in [(kill_between_batches, 1500)] * 60 + [(kill_in_bulk, 200_000)] * 12:
    waiting += itertools.islice(source, size - len(waiting))
    reported = kill([f"{verb} {a} {b}\n".encode() for verb, a, b in waiting])
    found = stats()
    kept = found["updates"] - saved
    assert reported <= kept <= len(waiting), (reported, kept)
    for verb, a, b in waiting[:kept]:
        for one, other in [(a, b), (b, a)]:
            (contacts[one].add if verb == "add" else contacts[one].remove)(other)
    saved, waiting = saved + kept, waiting[kept:]
    kills_during_moves += found["moving"] > 0

    pairs = list(itertools.combinations([*HUBS, *range(10, 20)], 2))
    replies = ask("run", lines=[f"count {a} {b}\n" for a, b in pairs])
    assert [int(r.split()[0]) for r in replies] == [len(contacts[a] & contacts[b]) for a, b in pairs]
    assert ask("verify") == ["ok"]

assert kills_during_moves >= 5, kills_during_moves
ask("settle")
assert stats()["moving"] == 0 and ask("verify") == ["ok"]
print(f"{kills_during_moves} of 72 kills came during a move")
