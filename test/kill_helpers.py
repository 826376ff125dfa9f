"""What kill.py and kill_watches.py share."""
import subprocess

from helpers import PROGRAM


def swings(rng, hubs, others, size):
    """Links each hub to `size` of the others, and then unlinks them all, for ever."""
    while True:
        links = [(hub, other) for hub in hubs for other in rng.sample(others, size)]
        for verb in ["add", "remove"]:
            rng.shuffle(links)
            yield from ((verb, hub, other) for hub, other in links)


def kill_in_bulk(lines, after_bytes):
    """Kills a `run` once it has printed that much, while its threads have many batches under way.

    Returns how many of the lines were answered.
    """
    with open("input", "w") as file:
        file.writelines(lines)
    with open("input") as file:
        session = subprocess.Popen([PROGRAM, "db", "run"], stdin=file, stdout=subprocess.PIPE)
    printed = session.stdout.read(after_bytes)
    session.kill()
    printed += session.stdout.read()
    session.wait()
    return printed.count(b"\n")
