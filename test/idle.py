#!/usr/bin/env python3
"""Times a count beside an idle `run`, and after one, against the same count after `compact`."""
import os
import shutil
import subprocess
import threading
import time

PROGRAM = os.environ["PROGRAM"]
MILLION = 1_000_000


def ask(folder, *arguments, lines=()):
    start = time.monotonic()
    subprocess.run([PROGRAM, folder, *arguments], input="".join(lines), text=True,
                   stdout=subprocess.DEVNULL, check=True)
    return time.monotonic() - start


def check_count(when):
    """Other tests share the machine, so the two counts are timed together, up to three times."""
    shutil.copytree("db", "compacted")
    ask("compacted", "compact")
    for _ in range(3):
        seconds, best = ask("db", "count", "3", "4"), ask("compacted", "count", "3", "4")
        print(f"{when}: {seconds:.2f} s, and {best:.2f} s after compact")
        if seconds <= 3 * best + 2:
            return shutil.rmtree("compacted")
    raise AssertionError(f"a count is slow {when}")


def check(name, lines):
    def send():
        session.stdin.writelines(lines)
        session.stdin.flush()

    with subprocess.Popen([PROGRAM, "db", "run"], stdin=subprocess.PIPE, stdout=subprocess.PIPE,
                          text=True) as session:
        threading.Thread(target=send).start()
        for _ in lines:
            assert session.stdout.readline()
        check_count(f"beside a run of {name}")
    assert session.returncode == 0
    check_count(f"after a run of {name}")


def start_with(lines, *options):
    shutil.rmtree("db", ignore_errors=True)
    ask("db", "init", *options)
    ask("db", "run", lines=lines)
    ask("db", "compact")


start_with([*(f"add 2 {n}\nwatch 1 {n} 5\n" for n in range(10, 10 + MILLION)),
            *(f"add {n} {n + 1}\n" for n in range(2 * MILLION, 6 * MILLION))])
check("checks", ["add 1 2\n", "remove 1 2\n"] * 120)
