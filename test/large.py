#!/usr/bin/env python3
"""Runs the built program on a skewed graph under churn, and compares its counts with sets."""
import collections
import random

from helpers import ask, fields, stats

ACCOUNTS, UPDATES, THRESHOLD, STEP = 200_000, 1_000_000, 1000, 8  # The last two are the defaults.
rng = random.Random(1)


def skewed():
    return int(ACCOUNTS ** rng.random())


contacts = collections.defaultdict(set)
links, lines, expected = [], [], []
for turn in range(UPDATES):
    # The graph grows, and then loses most of its links, so that accounts move both ways.
    if links and rng.random() < (0.1 if turn < 0.6 * UPDATES else 0.85):
        at = rng.randrange(len(links))
        links[at], links[-1] = links[-1], links[at]
        a, b = links.pop()
        contacts[a].remove(b)
        contacts[b].remove(a)
        lines.append(f"remove {a} {b}\n")
        expected.append("removed")
    elif (a := skewed()) != (b := rng.randrange(ACCOUNTS)):
        lines.append(f"add {a} {b}\n")
        expected.append("unchanged" if b in contacts[a] else "added")
        if b not in contacts[a]:
            links.append((a, b))
        contacts[a].add(b)
        contacts[b].add(a)

    if turn % 50 == 0 and (a := skewed()) != (b := skewed()):
        lines.append(f"count {a} {b}\n")
        expected.append(str(len(contacts[a] & contacts[b])))

ask("init")
replies = ask("run", lines=lines)
assert [reply.split()[0] for reply in replies] == expected

counts = [fields(reply) for reply in replies if "plan=" in reply]
assert {"lookup", "probe", "intersect"} <= {count["plan"] for count in counts}
assert max(int(count["work"]) for count in counts) <= 3 * THRESHOLD + 1
updates = [fields(reply) for reply in replies if "moved=" in reply]
assert max(int(update["moved"]) for update in updates) == STEP

totals = stats()
print(totals)
assert totals["links"] == len(links) and totals["demotions"] > 0
assert totals["accounts"] == sum(1 for known in contacts.values() if known)
assert totals["work"] == sum(int(update["work"]) for update in updates)
assert totals["stored_counts"] <= (totals["heavy"] + totals["moving"]) ** 2 // 2

ask("settle")
ask("compact")
assert ask("verify") == ["ok"]
assert ask("export") == [f"add {a} {b}" for a, b in sorted(tuple(sorted(link)) for link in links)]
