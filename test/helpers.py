"""How the scripts run the built program. This has no #! line, so it isn't run as a test."""
import os
import subprocess
import time

PROGRAM = os.environ["PROGRAM"]
MILLION = 1_000_000


def _run(arguments, lines, folder, stdout, timeout=None):
    return subprocess.run([PROGRAM, folder, *arguments], input="".join(lines), text=True,
                          stdout=stdout, check=True, timeout=timeout).stdout


def ask(*arguments, lines=(), folder="db"):
    """Runs a command that has to succeed, with `lines` as its input. Returns the lines printed."""
    *replies, unfinished = _run(arguments, lines, folder, subprocess.PIPE).split("\n")
    assert not unfinished, unfinished
    return replies


def tell(*arguments, lines=(), folder="db", timeout=None):
    """Like `ask`, but throws the replies away, which for a large input saves time and memory."""
    _run(arguments, lines, folder, subprocess.DEVNULL, timeout)


def fields(reply):
    return dict(field.split("=") for field in reply.split() if "=" in field)


def stats():
    return {name: int(value) for name, value in fields(ask("stats")[0]).items()}


def start_session(**options):
    """Starts a `run` on db, with a pipe at each end."""
    return subprocess.Popen([PROGRAM, "db", "run"], stdin=subprocess.PIPE, stdout=subprocess.PIPE,
                            **options)


def time_to_answer(session, lines, is_right):
    """Sends the lines to a session a few times, and checks each reply. Returns the best seconds."""
    requests, times = "".join(lines).encode(), []
    for _ in range(10):
        start = time.monotonic()
        session.stdin.write(requests)
        session.stdin.flush()
        replies = [session.stdout.readline() for _ in lines]
        times.append(time.monotonic() - start)
        wrong = [reply for reply in replies if not is_right(reply.decode())]
        assert not wrong, wrong[:2]
    return min(times)
