#!/usr/bin/env python3
"""The built relay serves a very busy run's timelines within the memory limits that should be enough."""
import sys
from concurrent.futures import ThreadPoolExecutor

sys.dont_write_bytecode = True
from relay import FULL, play_currents, read_timeline, serving

# The first fiber holds each sample until the last 4 ms, when the second one's delay keeps changing.
ring = "duration 1s\ninterval 4us\nthreshold 300\nmain a 1us x 1us y 1us b\nbackup a 1us b\n"
for first, second in ("a x", "x y"), ("b y", "y x"):
    ring += "".join(f"at {4 * k}ms delay main {first} {996 - 4 * k}ms\n" for k in range(1, 249))
    ring += "".join(f"at {996_000 + 4 * k}us delay main {second} {2 + k % 2}us\n" for k in range(1000))


def replies(breakers, memory):
    """Plays the run with breakers that repeat that pattern, and asks for both timelines."""
    with serving(ring, STET_MEMORY=memory), ThreadPoolExecutor(2) as pool:
        list(pool.map(lambda end: play_currents(end, lambda *_: 0, lambda n: breakers[n % len(breakers)]), "ab"))
        return [read_timeline(request) for request in ("timeline\n", "timeline brief\n")]


def check(breakers, sizes, unexplained, enough, too_little):
    total = f"total justified=0 link=0 missed=0 unexplained={unexplained} undecided=0"
    whole = [(size, total) for size in sizes]
    found = replies(breakers, enough)
    assert found == whole, found
    for memory in too_little:
        for reply, expected in zip(replies(breakers, memory), whole):
            assert reply in (expected, FULL), (memory, reply)


check(["closed", "open"], (1_242_006, 250_006), 250_000, enough="320M", too_little=["256M", "220M"])
check(["closed"], (992_006, 6), 0, enough="256M", too_little=["220M"])
