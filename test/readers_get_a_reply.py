#!/usr/bin/env python3
"""A reader that keeps reading gets the whole timeline or is told why not, whatever the built relay runs out of."""
import random
import sys
import time
from concurrent.futures import ThreadPoolExecutor

sys.dont_write_bytecode = True
from relay import FULL, play_currents, read_timeline, serving

SAMPLES = 41_000
REQUESTS = ("timeline\n", "timeline brief\n")


def busiest_ring(samples):
    """Nearly every sample has a route line and an imbalance of its own, in both directions."""
    sites = ["a", *(f"s{n}" for n in range(40)), "b"]
    ring = f"frequency 1000\ninterval 2ms\ndeadline 2ms\nduration {2 * samples}ms\nthreshold 300\n"
    ring += f"main {' 1s '.join(sites)}\nbackup a 1ms b\n"
    # Every 41 s, all that's on the ring rushes to the last fiber, whose delay keeps changing.
    for route in sites, sites[::-1]:
        *holding, last = (f"delay main {near} {far}" for near, far in zip(route, route[1:]))
        for second in range(40, samples // 500, 41):
            ring += "".join(f"at {second}s {fiber} 0s\nat {second + 1}s {fiber} 1s\n" for fiber in holding)
            ring += "".join(f"at {1000 * second + 2 * n}ms {last} {2 + n % 2}us\n" for n in range(500))
    return ring


def play(samples):
    """Every third sample is a fault, which both devices miss, and then disconnect for."""
    def play_end(end):
        play_currents(end, lambda _, n: 150 * (n % 3 == 0), lambda n: "open" if n % 3 == 2 else "closed", samples)

    with ThreadPoolExecutor(2) as pool:
        list(pool.map(play_end, "ab"))


def read_after(delay, request, pause):
    time.sleep(delay)
    return read_timeline(request, lambda _: time.sleep(pause))


ring = busiest_ring(SAMPLES)
with serving(ring):
    play(SAMPLES)
    whole = {request: read_timeline(request) for request in REQUESTS}
    assert all(last.startswith("total ") for _, last in whole.values()), whole

# Memory runs out at each stage in turn, while other readers are waiting, building or being sent to.
draw = random.Random(1)
for megabytes in range(48, 136, 8):
    with serving(ring, STET_MEMORY=f"{megabytes}M"), ThreadPoolExecutor(6) as pool:
        play(SAMPLES)
        readers = [(draw.random() / 4, draw.choice(REQUESTS), draw.choice((0, 0.002))) for _ in range(12)]
        for (_, request, _), reply in zip(readers, pool.map(lambda reader: read_after(*reader), readers)):
            assert reply in (whole[request], FULL), (megabytes, reply)

# NOTES.md gives what the longest such run needs.
with serving(busiest_ring(250_000), STET_MEMORY="340M"):
    play(250_000)
    sizes = [read_timeline(request)[0] for request in REQUESTS]
    assert sizes == [1_360_670, 416_674], sizes

# Time runs out: a shutdown begins with the first bytes, and the rest would take over 10 s to read.
for request in REQUESTS:
    with serving(ring) as relay:
        play(SAMPLES)
        signals = [relay.terminate]

        def dawdle(_):
            if signals:
                signals.pop()()
            time.sleep(0.1)

        _, last = read_timeline(request, dawdle)
        assert last == "error the relay is shutting down", last
        relay.wait()
