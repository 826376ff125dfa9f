#!/usr/bin/env python3
"""Checks that no update pays for a whole move, by the clock and not by the work that it reports.

An account with a million links loses most of them and is demoted. Each stretch of requests reports
about the same work as the others, so none may take much longer than they do.
"""
import os
import shutil
import statistics

from helpers import start_session, tell

LINKS, THRESHOLD, STRETCH = 1_000_000, 600_000, 2000

# Regrowing a hash table takes up to 10 times a usual stretch, and replaying every contact 100.
MAX_RATIO = 30


def processor_time(pid):
    """In nanoseconds. Waiting for the disk or for a core isn't counted."""
    with open(f"/proc/{pid}/schedstat") as file:
        return int(file.read().split()[0])


def time_stretches():
    shutil.copytree("full", "db", dirs_exist_ok=True)
    session = start_session()

    def answer(lines):
        session.stdin.write("".join(lines).encode())
        session.stdin.flush()
        return b"".join(session.stdout.readline() for _ in lines)

    assert answer(["show 0\n"]).startswith(b"heavy")
    times, size = [], os.path.getsize("db/journal")
    for first in range(1, LINKS - THRESHOLD // 2 + 25 * STRETCH, STRETCH):
        before = processor_time(session.pid)
        answer([f"remove 0 {contact}\n" for contact in range(first, first + STRETCH)])
        spent = processor_time(session.pid) - before

        # The file shrinks if a snapshot was taken, which no update's work includes.
        size, size_before = os.path.getsize("db/journal"), size
        times.append(spent if size > size_before else None)

    assert answer(["show 0\n"]).startswith(b"light")
    session.kill()
    session.wait()
    return times


if not os.path.exists("/proc/self/schedstat"):
    with open(os.environ["SKIP_FILE"], "w") as reason:
        reason.write("this system doesn't report a program's processor time in /proc")
    raise SystemExit

tell("init", "--threshold", str(THRESHOLD), folder="full")
tell("run", lines=[f"add 0 {contact}\n" for contact in range(1, LINKS + 1)], folder="full")
tell("compact", folder="full")

# A pause of the program's own comes at the same place in every run, and the machine's don't.
runs = [time_stretches() for _ in range(3)]
times = [min(spent) for spent in zip(*runs) if None not in spent]
usual, longest = statistics.median(times), max(times)
print(f"{len(times)} stretches: {usual / 1e6:.2f} ms usually, and {longest / 1e6:.2f} ms at most")
assert len(times) >= len(runs[0]) - 4 and longest <= MAX_RATIO * usual
