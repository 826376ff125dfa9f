#!/usr/bin/env python3
"""Times a count beside an idle `run`, and after one, against the same count after `compact`."""
import os
import shutil
import subprocess
import threading
import time

PROGRAM = os.environ["PROGRAM"]
MILLION = 1_000_000


def ask(folder, *arguments, lines=()):
    start = time.monotonic()
    subprocess.run([PROGRAM, folder, *arguments], input="".join(lines), text=True,
                   stdout=subprocess.DEVNULL, check=True)
    return time.monotonic() - start


def check_count(when):
    """Other tests share the machine, so the two counts are timed together, up to three times."""
    shutil.copytree("db", "compacted")
    ask("compacted", "compact")
    for _ in range(3):
        seconds, best = ask("db", "count", "3", "4"), ask("compacted", "count", "3", "4")
        print(f"{when}: {seconds:.2f} s, and {best:.2f} s after compact")
        if seconds <= 3 * best + 2:
            return shutil.rmtree("compacted")
    raise AssertionError(f"a count is slow {when}")


def check(name, lines):
    def send():
        session.stdin.writelines(lines)
        session.stdin.flush()

    with subprocess.Popen([PROGRAM, "db", "run"], stdin=subprocess.PIPE, stdout=subprocess.PIPE,
                          text=True) as session:
        threading.Thread(target=send).start()
        for _ in lines:
            assert session.stdout.readline()
        check_count(f"beside a run of {name}")
    assert session.returncode == 0
    check_count(f"after a run of {name}")


def start_with(lines, *options):
    shutil.rmtree("db", ignore_errors=True)
    ask("db", "init", *options)
    ask("db", "run", lines=lines)
    ask("db", "compact")


def chain(links):
    """These make a snapshot costly, so that none is taken just for the file's size."""
    return [f"add {n} {n + 1}\n" for n in range(2 * MILLION, 2 * MILLION + links)]


def flips(links):
    return [f"{verb} {a} {b}\n" for a, b in links for verb in ["remove", "add"]]


def checks(others=4 * MILLION, lines=240):
    start_with([*(f"add 2 {n}\nwatch 1 {n} 5\n" for n in range(10, 10 + MILLION)), *chain(others)])
    check("checks", ["add 1 2\n", "remove 1 2\n"] * (lines // 2))


def stored_counts(heavy=3500, lines=20_000):
    """Many heavy accounts share one contact. The input is long enough for the pipeline."""
    start_with([f"add {a} {b}\n" for a in range(10, 10 + heavy)
                for b in [1, *range(MILLION + 3 * a, MILLION + 3 * a + 3)]], "--threshold", "4")
    check("changes to stored counts", flips((10 + 7 * n % heavy, 1) for n in range(lines // 2)))


def new_watches(others=2 * MILLION, lines=135):
    """Each of these counts two long lists, and reports no work."""
    start_with([*(f"add {a} {10 + n * step % MILLION}\n" for a, step in [(1, 7919), (2, 104_729)]
                  for n in range(MILLION)), *chain(others)], "--threshold", str(2 * MILLION))
    check("new watches", [f"watch 1 2 {2 * MILLION + n}\n" for n in range(lines)])


if __name__ == "__main__":
    checks()
    stored_counts()
    new_watches()
