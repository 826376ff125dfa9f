"""What idle.py shares with slow/idle_large.py: the check, and the cases that both run."""
import shutil
import threading
import time

from helpers import MILLION, start_session, tell


def time_count(folder):
    start = time.monotonic()
    tell("count", "3", "4", folder=folder)
    return time.monotonic() - start


def check_count(when):
    """Other tests share the machine, so the two counts are timed together, up to three times."""
    shutil.copytree("db", "compacted")
    tell("compact", folder="compacted")
    for _ in range(3):
        seconds, best = time_count("db"), time_count("compacted")
        print(f"{when}: {seconds:.2f} s, and {best:.2f} s after compact")
        if seconds <= 3 * best + 2:
            return shutil.rmtree("compacted")
    raise AssertionError(f"a count is slow {when}")


def check(name, lines):
    def send():
        session.stdin.writelines(lines)
        session.stdin.flush()

    with start_session(text=True) as session:
        threading.Thread(target=send).start()
        for _ in lines:
            assert session.stdout.readline()
        check_count(f"beside a run of {name}")
    assert session.returncode == 0
    check_count(f"after a run of {name}")


def start_with(lines, *options):
    shutil.rmtree("db", ignore_errors=True)
    tell("init", *options)
    tell("run", lines=lines)
    tell("compact")


def chain(links):
    """These make a snapshot costly, so that none is taken just for the file's size."""
    return [f"add {n} {n + 1}\n" for n in range(2 * MILLION, 2 * MILLION + links)]


def flips(links):
    return [f"{verb} {a} {b}\n" for a, b in links for verb in ["remove", "add"]]


def checks(others=4 * MILLION, lines=240):
    start_with([*(f"add 2 {n}\nwatch 1 {n} 5\n" for n in range(10, 10 + MILLION)), *chain(others)])
    check("checks", ["add 1 2\n", "remove 1 2\n"] * (lines // 2))


def stored_counts(heavy=3500, lines=20_000):
    """Many heavy accounts share one contact. The input is long enough for the pipeline."""
    start_with([f"add {a} {b}\n" for a in range(10, 10 + heavy)
                for b in [1, *range(MILLION + 3 * a, MILLION + 3 * a + 3)]], "--threshold", "4")
    check("changes to stored counts", flips((10 + 7 * n % heavy, 1) for n in range(lines // 2)))
