#!/usr/bin/env python3
"""Runs the built program with a million watches on one account, and as many waiting notices."""
from helpers import MILLION, ask, start_session, time_to_answer

STRETCH = 2000

# Account 0 is watched with each of PARTNERS, and STAR is linked to each.
STAR, PARTNERS, STRANGERS = 1, range(10, 10 + MILLION), range(2 * MILLION, 3 * MILLION)

# An update that walked a million of anything would take over 1,000 times as long as a plain one.
MAX_RATIO = 30


def time_to_flip(session, a, b, checks):
    """Adds and removes a link again and again."""
    ending = f" checks={checks}\n" if checks else " counts=0\n"
    return time_to_answer(session, [f"add {a} {b}\n", f"remove {a} {b}\n"] * (STRETCH // 2),
                          lambda reply: reply.endswith(ending))


def check_times(flips):
    with start_session() as session:
        plain = time_to_flip(session, STRANGERS[0], STRANGERS[1], 0)
        for a, b, checks in flips:
            ratio = time_to_flip(session, a, b, checks) / plain
            print(f"an update of {a} and {b} takes {ratio:.1f} times as long as a plain one")
            assert ratio <= MAX_RATIO


ask("init")
links = [f"add {STAR} {partner}\n" for partner in reversed(PARTNERS)]
watches = [f"watch 0 {partner} 1\n" for partner in PARTNERS]
ask("run", lines=links)
assert set(ask("run", lines=reversed(watches))) == {"watching count=0"}

# A million watches meet one link, and then one watch meets a million links.
ask("run", lines=["add 2 10\n", "watch 3 11 2\n", "watch 0 10 2\n"])
check_times([(0, 2, 1), (3, STAR, 1)])
ask("run", lines=["remove 2 10\n", "unwatch 3 11\n", "watch 0 10 1\n"])

assert ask("add", "0", str(STAR)) == [
    f"added work={MILLION + 1} moved=0 counts=0 checks={MILLION} notices=1..{MILLION}"]
for tidy in ["verify", "compact"]:
    ask(tidy)
    assert ask("run", lines=[f"notice {k}\n" for k in range(1, MILLION + 2)]) == [
        *(f"notice={k} a=0 b={partner} count=1" for k, partner in enumerate(PARTNERS, 1)), "none"]

assert ask("stats")[0].endswith(f" watches={MILLION} waiting={MILLION}")
assert ask("export") == [line.strip() for line in [f"add 0 {STAR}", *reversed(links), *watches]]
assert ask("run", lines=[f"ack {k}\n" for k in range(1, MILLION + 1)]) == [
    f"acked waiting={left}" for left in reversed(range(MILLION))]
assert set(ask("run", lines=[f"unwatch {partner} 0\n" for partner in PARTNERS])) == {"unwatched"}
ask("compact")
assert ask("watch", "0", "10", "1") == [f"watching count=1 notices={MILLION + 1}..{MILLION + 1}"]
assert ask("verify") == ["ok"]
