#!/usr/bin/env python3
"""Times builds of the program on a large load, and checks that they all print the same.

    slow/load.py FOLDER PROGRAM...

One `run` adds 5 million links among a million accounts, another answers 5 million mixed lines, and
then a `count` times opening the file. The two inputs are written to FOLDER the first time, and take
450 MB.
"""
import hashlib
import itertools
import os
import random
import shutil
import subprocess
import sys
import time

ACCOUNTS, LINES, SWINGERS = 1_000_000, 5_000_000, 36


class Graph:
    """Draws requests, and knows which links there are."""

    def __init__(self):
        self.rng = random.Random(1)
        self.ids = self.rng.sample(range(10**17, 10**18), ACCOUNTS)
        self.weights = list(itertools.accumulate(1 / k for k in range(1, ACCOUNTS + 1)))
        self.links, self.linked = [], set()

    def anyone(self):
        return self.rng.choice(self.ids)

    def popular(self):
        return self.rng.choices(self.ids, cum_weights=self.weights)[0]

    def add(self):
        while (a := self.anyone()) == (b := self.popular()):
            pass
        if (link := (min(a, b), max(a, b))) not in self.linked:
            self.linked.add(link)
            self.links.append(link)
        return "add %d %d\n" % ((a, b) if self.rng.random() < 0.5 else (b, a))

    def remove(self):
        at = self.rng.randrange(len(self.links))
        self.links[at], self.links[-1] = self.links[-1], self.links[at]
        self.linked.remove(self.links[-1])
        return "remove %d %d\n" % self.links.pop()

    def count(self):
        while True:
            a, b = (self.popular() if self.rng.random() < 0.6 else self.anyone() for _ in "ab")
            if a != b:
                return f"count {a} {b}\n"

    def swings(self):
        """Takes a few dozen accounts over the threshold and back under half of it, for ever."""
        swingers = self.ids[-SWINGERS:]
        while True:
            links = [(a, b) for a in swingers for b in self.rng.sample(self.ids[:-SWINGERS], 1100)]
            for verb in ["add", "remove"]:
                self.rng.shuffle(links)
                yield from (f"{verb} {a} {b}\n" for a, b in links)

    def mixed(self):
        swings = self.swings()
        for _ in range(LINES):
            draw = self.rng.random()
            if draw < 0.04:
                yield next(swings)
            else:
                yield self.add() if draw < 0.27 else self.remove() if draw < 0.5 else self.count()


def write_inputs():
    graph = Graph()
    with open("first.txt", "w") as file:
        file.writelines(graph.add() for _ in range(LINES))
    with open("second.txt", "w") as file:
        file.writelines(graph.mixed())
    with open("last.txt", "w") as file:
        file.write(f"count {graph.ids[0]} {graph.ids[1]}")


def run(program, arguments, source):
    """Returns the seconds and megabytes that a command took, and a hash of what it printed."""
    with open(source) as given, open("replies.txt", "w+b") as replies:
        start = time.monotonic()
        child = subprocess.Popen([program, "db", *arguments], stdin=given, stdout=replies)
        _, status, usage = os.wait4(child.pid, 0)
        seconds = time.monotonic() - start
        assert status == 0, status
        replies.seek(0)
        return seconds, usage.ru_maxrss / 1024, hashlib.file_digest(replies, "sha256").digest()


programs = [os.path.abspath(program) for program in sys.argv[2:]]
os.makedirs(sys.argv[1], exist_ok=True)
os.chdir(sys.argv[1])
if not os.path.exists("last.txt"):
    if os.fork() == 0:  # A child's peak memory starts from ours, so keep ours small.
        write_inputs()
        os._exit(0)
    os.wait()

with open("last.txt") as file:
    stages = [(["run"], "first.txt"), (["run"], "second.txt"), (file.read().split(), os.devnull)]

printed = set()
for program in programs:
    shutil.rmtree("db", ignore_errors=True)
    run(program, ["init"], os.devnull)
    results = [run(program, arguments, source) for arguments, source in stages]
    printed.add(tuple(digest for _, _, digest in results))
    print(f"{os.path.basename(program)}:", *(f"{s:.3f} s {mb:.0f} MB," for s, mb, _ in results),
          f"in all {sum(s for s, _, _ in results):.3f} s,",
          f"file {os.path.getsize('db/journal') / 2**20:.0f} MB")

assert len(printed) == 1, "the programs printed different replies"
