#!/usr/bin/env python3
"""Checks that a command gets its turn while a `run` is kept busy with costly lines in bulk."""
import statistics
import subprocess
import threading
import time

from helpers import PROGRAM, start_session, tell

CONTACTS = 5000

# A command may wait for this long, and then for this many lines that were under way.
SECONDS, LINES_UNDER_WAY = 1, 30_000


def keep_busy():
    try:
        while True:
            session.stdin.write(b"count 1 2\n" * 10_000)
    except BrokenPipeError:
        pass


def count_replies():
    global answered
    while replies := session.stdout.read1(1 << 20):
        answered += replies.count(b"\n")


def lines_past_the_limit():
    """Counts what the session answers while a command waits, from SECONDS on."""
    command = subprocess.Popen([PROGRAM, "db", "show", "1"], stdout=subprocess.DEVNULL)
    try:
        assert command.wait(SECONDS) == 0
        return 0
    except subprocess.TimeoutExpired:
        before = answered

    while command.poll() is None and answered - before <= LINES_UNDER_WAY:
        assert session.poll() is None
        time.sleep(0.01)
    assert command.returncode in (None, 0)
    command.kill()
    command.wait()
    return answered - before


# Both accounts stay light, so each count compares their lists.
tell("init", "--threshold", str(2 * CONTACTS), timeout=60)
tell("run", lines=[f"add {a} {10 + n}\n" for a in [1, 2] for n in range(CONTACTS)], timeout=60)

answered = 0
session = start_session()
try:
    for job in [keep_busy, count_replies]:
        threading.Thread(target=job).start()
    while answered < LINES_UNDER_WAY:
        assert session.poll() is None
        time.sleep(0.01)
    late = [lines_past_the_limit() for _ in range(7)]
finally:
    session.kill()

# On a loaded machine, a command may not be given a core during a pause.
print(f"lines answered after {SECONDS} s of each wait: {late}")
assert statistics.median(late) <= LINES_UNDER_WAY
