#!/usr/bin/env python3
"""Stops the built program in bulk input, by a kill or by failing its output, and sends again."""
import random
import shutil
import subprocess

from helpers import PROGRAM, ask

PAIRS = 60_000
rng = random.Random(1)

# No two lines name the same link or watch. Each pair makes one notice, at its third line.
LINES = [line for n in range(0, 3 * PAIRS, 3)
         for line in [f"watch {n} {n + 1} 1\n", f"add {n} {n + 2}\n", f"add {n + 1} {n + 2}\n"]]
EXPORTED = [line.rstrip() for line in LINES]
NOTICES = [f"notice={k + 1} a={3 * k} b={3 * k + 1} count=1" for k in range(PAIRS)]


def run_until(failure):
    """Returns how many lines were answered."""
    with open("input") as lines, open("/dev/full", "w") as full:
        session = subprocess.Popen([PROGRAM, "db", "run"], stdin=lines, stderr=subprocess.DEVNULL,
                                   stdout=full if failure == "full" else subprocess.PIPE)
    printed = b"" if failure == "full" else session.stdout.read(rng.randrange(1, 4_000_000))
    if failure == "kill":
        session.kill()
        printed += session.stdout.read()
    elif failure == "closed":
        session.stdout.close()
    assert session.wait() == (-9 if failure == "kill" else 1)
    return printed.count(b"\n")


with open("input", "w") as file:
    file.writelines(LINES)

for failure in ["full"] + ["kill", "closed"] * 6:
    ask("init")
    answered = run_until(failure)
    saved = ask("export")
    assert len(saved) >= answered and set(saved) == set(EXPORTED[:len(saved)]), failure

    ask("run", lines=LINES[answered:])
    assert sorted(ask("export")) == sorted(EXPORTED)
    assert ask("run", lines=[f"notice {k + 1}\n" for k in range(PAIRS + 1)]) == [*NOTICES, "none"]
    shutil.rmtree("db")
