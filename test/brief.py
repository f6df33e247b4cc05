#!/usr/bin/env python3
"""Reads the brief timelines of the longest runs from the built relay, under a memory limit."""
import sys
import time
from collections import Counter
from concurrent.futures import ThreadPoolExecutor

sys.dont_write_bytecode = True
from relay import SAMPLES, amps, breaker, exchange, play_currents, serving


def is_joinable(line):
    return line[14:].startswith(("route ", "imbalance "))


def joined_lines_after(events):
    """Plays the longest run with an event in every step, and returns its brief route and imbalance lines."""
    ring = "frequency 1000\ninterval 2ms\nduration 500s\nthreshold 300\nmain a 5us b\nbackup a 7us b\n"
    with serving(ring + "".join(events), STET_MEMORY="256M"), ThreadPoolExecutor(2) as pool:
        list(pool.map(lambda end: play_currents(end, amps, breaker), "ab"))
        plain = exchange("timeline\n")
        started = time.monotonic()
        brief = exchange("timeline brief\n")
        seconds = time.monotonic() - started
    print(f"{len(brief)} brief lines for {len(plain)} took {seconds:.1f} s")
    assert seconds < 20
    assert brief[-1] == f"total justified={SAMPLES} link=0 missed=0 unexplained=0 undecided=0", brief[-1]
    assert [line for line in brief if not is_joinable(line)] == [line for line in plain if not is_joinable(line)]
    return [line.strip() for line in brief if is_joinable(line)]


# The delay changes 32,000 times, which nearly fills a script, and every change joins the first.
joined = joined_lines_after(f"at {14 * n}ms delay main b a {4 + 2 * (n % 2)}us\n" for n in range(32_000))
assert joined == [
    "0.000ms  route        a to b: 250,000 samples by main, delay 0.005ms",
    "0.000ms  route        b to a: 250,000 samples by main, delay 0.004ms to 0.006ms",
    "2.000ms  imbalance    at a: 0.004ms to 0.006ms in, 0.005ms out, until 499996.000ms; false difference 0 A",
    "2.000ms  imbalance    at b: 0.005ms in, 0.004ms to 0.006ms out, until 499998.000ms; false difference 0 A",
], joined

# It's rerouted 36,000 times, and none of those lines joins another.
joined = joined_lines_after(f"at {12 * n}ms reroute b {'backup' if n % 2 else 'main'}\n" for n in range(36_000))
assert Counter(line.split()[1] for line in joined) == {"route": 1 + 36_000, "imbalance": 2 * 18_000}
