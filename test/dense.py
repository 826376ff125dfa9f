#!/usr/bin/env python3
"""Checks that `verify` is no slower than building the database, if its accounts share a lot."""
import os
import resource
import subprocess

PROGRAM = os.environ["PROGRAM"]


def seconds(folder, *arguments, lines=()):
    """Returns a command's processor time, which other work on the machine changes little."""
    before = resource.getrusage(resource.RUSAGE_CHILDREN).ru_utime
    subprocess.run([PROGRAM, folder, *arguments], input="".join(lines), text=True,
                   stdout=subprocess.DEVNULL, check=True)
    return resource.getrusage(resource.RUSAGE_CHILDREN).ru_utime - before


seconds("group", "init")
building = seconds("group", "run", lines=[f"add {a} {b}\n" for a in range(1200) for b in range(a)])
verifying = seconds("group", "verify")
print(f"run {building:.2f} s, verify {verifying:.2f} s")
assert verifying <= building
