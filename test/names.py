#!/usr/bin/env python3
"""Has the built program name the contacts of accounts that have a million links each."""
import os
import random
import subprocess
import time

PROGRAM = os.environ["PROGRAM"]
MILLION, THRESHOLD, STRETCH = 1_000_000, 1000, 2000

# A count that walked a million contacts would take over 1,000 times as long as a plain one.
MAX_RATIO = 100

# Accounts 1 and 2 are linked to all of these, and 3 to as many as leave it light.
rng = random.Random(1)
contacts = rng.sample(range(10, 2**63 - 1), MILLION)
few = contacts[-(THRESHOLD - 1):]


def ask(*arguments, lines=()):
    start = time.monotonic()
    done = subprocess.run([PROGRAM, "db", *arguments], input="".join(lines), text=True,
                          stdout=subprocess.PIPE, check=True)
    print(f"{arguments[0]}: {time.monotonic() - start:.2f} s")
    return done.stdout.splitlines()


def time_to_answer(session, line, expected):
    """Returns the best of a few stretches, in seconds."""
    times = []
    for _ in range(10):
        start = time.monotonic()
        session.stdin.write(line * STRETCH)
        session.stdin.flush()
        replies = {session.stdout.readline() for _ in range(STRETCH)}
        times.append(time.monotonic() - start)
        assert replies == {expected}, replies
    return min(times)


def names_of(accounts):
    return " names=" + ",".join(map(str, sorted(accounts)[:10])) if accounts else ""


ask("init")
ask("run", lines=[f"add {account} {contact}\n" for account in [1, 2] for contact in contacts])

# In bulk, each reply names contacts that the lines just before it linked.
lines, expected = [], []
for turn in range(20):
    for size, contact in enumerate(few, 1):
        lines += [f"add 3 {contact}\n", "count 3 1 10\n"]
        expected.append(f"{size} plan=probe work={size}{names_of(few[:size])}")
    if turn < 19:
        lines += [f"remove 3 {contact}\n" for contact in few]
assert [reply for reply in ask("run", lines=lines) if "plan=" in reply] == expected
assert ask("count", "2", "3", "10") == expected[-1:]

with subprocess.Popen([PROGRAM, "db", "run"], stdin=subprocess.PIPE, stdout=subprocess.PIPE,
                      text=True) as session:
    for pair, reply, names in [("1 2", f"{MILLION} plan=lookup work=1", ""),
                               ("1 3", f"{len(few)} plan=probe work={len(few)}", names_of(few))]:
        plain = time_to_answer(session, f"count {pair}\n", f"{reply}\n")
        ratio = time_to_answer(session, f"count {pair} 10\n", f"{reply}{names}\n") / plain
        print(f"count {pair} takes {plain / STRETCH * 1e6:.1f} us, and {ratio:.1f} times that with N")
        assert ratio <= MAX_RATIO
