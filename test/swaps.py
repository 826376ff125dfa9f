#!/usr/bin/env python3
"""Swaps a database in while the built program compacts the old one, or is busy with it."""
import contextlib
import fcntl
import os
import shutil
import subprocess
import threading
import time

from helpers import PROGRAM, ask

CHURN = "".join(f"{verb} 1 {n}\n" for verb in ["add", "remove"] for n in range(10, 20_010)).encode()


def move_folder():
    os.rename("try/db", "try/old")
    os.rename("try/new", "try/db")


def repoint_link():
    os.symlink("new", "try/link")
    os.rename("try/link", "try/db")


def move_file_under_lock():
    folder = os.open("try/db", os.O_RDONLY)
    fcntl.flock(folder, fcntl.LOCK_EX)
    os.rename("try/new/journal", "try/db/journal")
    os.close(folder)


def keep_busy(writer, stop):
    """The pipe has to be buffered, or else a write may stop partway through a line."""
    with contextlib.suppress(BrokenPipeError), writer.stdin:
        while not stop.is_set():
            writer.stdin.write(CHURN)


def try_swap(command, original, swap, delay):
    shutil.copytree(original, "try/old" if swap is repoint_link else "try/db")
    if swap is repoint_link:
        os.symlink("old", "try/db")
    ask("init", "--threshold", "4", folder="try/new")
    ask("add", "7", "8", folder="try/new")

    writer = subprocess.Popen([PROGRAM, "try/db", command], stdin=subprocess.PIPE,
                              stdout=subprocess.DEVNULL, stderr=subprocess.PIPE)
    stop = threading.Event()
    feeder = threading.Thread(target=keep_busy, args=(writer, stop))
    feeder.start()
    try:
        time.sleep(delay)
        swap()
        assert ask("add", "9000001", "9000002", folder="try/db")[0].startswith("added ")
    finally:
        stop.set()
        feeder.join()
    message = writer.stderr.read()
    assert writer.wait() == 0 or (writer.returncode == 1 and message), message

    # A `run` may have gone on with the new database, and been stopped partway through its churn.
    links = [line for line in ask("export", folder="try/db") if not line.startswith("add 1 ")]
    assert links == ["add 7 8", "add 9000001 9000002"], (command, swap.__name__, links[:3])
    assert " threshold=4 " in ask("stats", folder="try/db")[0]
    assert ask("verify", folder="try/db") == ["ok"]
    shutil.rmtree("try")


ask("init", folder="small")
ask("init", folder="large")
ask("run", lines=[f"add 0 {n}\n" for n in range(1, 2_000_001)], folder="large")
for swap in [move_folder, repoint_link, move_file_under_lock]:
    for delay in [0.005, 0.01, 0.02, 0.04, 0.08]:
        try_swap("compact", "large", swap, delay)
        try_swap("run", "small", swap, delay)
