#!/usr/bin/env python3
"""Times a count beside an idle `run`, and after one, against the same count after `compact`."""
from helpers import MILLION
from idle_helpers import chain, check, checks, start_with, stored_counts


def new_watches(others=2 * MILLION, lines=135):
    """Each of these counts two long lists, and reports no work."""
    start_with([*(f"add {a} {10 + n * step % MILLION}\n" for a, step in [(1, 7919), (2, 104_729)]
                  for n in range(MILLION)), *chain(others)], "--threshold", str(2 * MILLION))
    check("new watches", [f"watch 1 2 {2 * MILLION + n}\n" for n in range(lines)])


checks()
stored_counts()
new_watches()
