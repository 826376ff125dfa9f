#!/usr/bin/env python3
"""Checks that `run` ends if its replies are added to the file that it's reading."""
import subprocess

from helpers import PROGRAM, tell

# Enough lines to be bulk input, too.
for size in [1, 50_000]:
    requests = "".join(f"add 0 {contact}\n" for contact in range(1, size + 1))
    with open("lines", "w") as file:
        file.write(requests)

    folder = f"db{size}"
    tell("init", "--threshold", "100000", folder=folder)
    with open("lines") as source, open("lines", "a") as replies:
        subprocess.run([PROGRAM, folder, "run"], stdin=source, stdout=replies, check=True,
                       timeout=10)
    with open("lines") as file:
        assert file.read() == requests + "added work=1 moved=0 counts=0\n" * size
