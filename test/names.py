#!/usr/bin/env python3
"""Has the built program name the contacts of accounts that have a million links each."""
import random

from helpers import MILLION, ask, start_session, time_to_answer

THRESHOLD, STRETCH = 1000, 2000

# A count that walked a million contacts would take over 1,000 times as long as a plain one.
MAX_RATIO = 100

# Accounts 1 and 2 are linked to all of these, and 3 to as many as leave it light.
rng = random.Random(1)
contacts = rng.sample(range(10, 2**63 - 1), MILLION)
few = contacts[-(THRESHOLD - 1):]


def time_to_count(session, line, expected):
    return time_to_answer(session, [line] * STRETCH, lambda reply: reply == expected)


def names_of(accounts):
    return " names=" + ",".join(map(str, sorted(accounts)[:10])) if accounts else ""


ask("init")
ask("run", lines=[f"add {account} {contact}\n" for account in [1, 2] for contact in contacts])

# In bulk, each reply names contacts that the lines just before it linked.
lines, expected = [], []
for turn in range(20):
    for size, contact in enumerate(few, 1):
        lines += [f"add 3 {contact}\n", "count 3 1 10\n"]
        expected.append(f"{size} plan=probe work={size}{names_of(few[:size])}")
    if turn < 19:
        lines += [f"remove 3 {contact}\n" for contact in few]
assert [reply for reply in ask("run", lines=lines) if "plan=" in reply] == expected
assert ask("count", "2", "3", "10") == expected[-1:]

with start_session() as session:
    for pair, reply, names in [("1 2", f"{MILLION} plan=lookup work=1", ""),
                               ("1 3", f"{len(few)} plan=probe work={len(few)}", names_of(few))]:
        plain = time_to_count(session, f"count {pair}\n", f"{reply}\n")
        ratio = time_to_count(session, f"count {pair} 10\n", f"{reply}{names}\n") / plain
        print(f"count {pair} takes {plain / STRETCH * 1e6:.1f} us, and {ratio:.1f} times that with N")
        assert ratio <= MAX_RATIO
