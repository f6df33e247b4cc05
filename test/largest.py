#!/usr/bin/env python3
"""Plays the largest runs through the built relay: the largest ring, searches and timeline."""
import socket
import sys
import time
from collections import Counter
from concurrent.futures import ThreadPoolExecutor

sys.dont_write_bytecode = True
from relay import PORT, SAMPLES, amps, breaker, exchange, play_currents, serving


def route(name):
    return f"{name} a " + "".join(f"10ms {name}{site} " for site in range(99)) + "10ms b\n"


def script():
    text = f"frequency 1000\ninterval 2ms\nduration 500s\nthreshold 300\n{route('main')}{route('backup')}"
    # Nearly a megabyte of events, latest first, that leave the delays as they were.
    return text + "".join(f"at {ms}ms delay main a main0 10ms\n" for ms in range(280_000, 0, -10))


def play(end):
    lines = (f"sample {n} {amps(end, n)} {breaker(n)}\n" for n in range(SAMPLES))
    reply = exchange(f"device {end}\n" + "".join(lines))
    assert reply[-1] == "done", reply[-1]
    other = "b" if end == "a" else "a"
    delivered = [line.split()[1:4] for line in reply if line.startswith("remote ")]
    expected = [[str(n), str(amps(other, n)), str(n * 2000 + 1_000_000)] for n in range(SAMPLES - 500)]
    assert delivered == expected


def timeline_after(ring, amps_of, breaker_of=breaker):
    with serving(ring), ThreadPoolExecutor(2) as pool:
        list(pool.map(lambda end: play_currents(end, amps_of, breaker_of), "ab"))
        started = time.monotonic()
        lines = exchange("timeline\n")
        print(f"{len(lines)} lines took {time.monotonic() - started:.1f} s")
        return lines


all_justified = f"total justified={SAMPLES} link=0 missed=0 unexplained=0 undecided=0"

# The largest ring, with an event in every step.
started = time.monotonic()
with serving(script()), ThreadPoolExecutor(8) as pool:
    print(f"ready after {time.monotonic() - started:.1f} s")
    list(pool.map(play, "ab"))
    print(f"played after {time.monotonic() - started:.1f} s")
    totals = set(pool.map(lambda _: exchange("timeline\n")[-1], range(8)))
    print(f"eight timelines at once after {time.monotonic() - started:.1f} s")
    assert totals == {all_justified}, totals

# The whole run fits in half a cycle, so every disconnection looks ahead to the last sample.
ring = "frequency 1\ninterval 1us\nduration 250ms\nthreshold 300\nmain a 1us b\nbackup a 1us b\n"
total = timeline_after(ring, lambda _, n: 150 * (n == SAMPLES - 1))[-1]
assert total == all_justified, total

# Every sample is lost on the largest ring, and is due 500 samples later.
ring = script() + "at 0s drop a\nat 0s cut main b main98\n"
lines = timeline_after(ring, lambda end, _: 300 if end == "a" else -300)
assert lines[-2].endswith("the remote sample of 498996.000ms was lost"), lines[-2]
assert lines[-1] == f"total justified=0 link={SAMPLES - 500} missed=0 unexplained=500 undecided=0", lines[-1]

# Half a cycle is 125,000 samples, and the first 100,000 are faulty. The load rises an amp a sample.
ring = "frequency 1\ninterval 4us\nduration 1s\nthreshold 300\nmain a 4us b\nbackup a 84us b\nat 0s reroute b backup\n"
lines = timeline_after(ring, lambda end, n: n + 1000 * (n < 100_000) if end == "a" else -n)
endings = [line.split("; ")[1] for line in lines if "  imbalance  " in line]
assert endings == ["false difference 10 A"] * 2, endings

# A cycle holds the whole run, and the load falls all the way, so every sample could yet be a peak.
ring = "frequency 1\ninterval 1us\nduration 250ms\nthreshold 300\nslope 1\nmain a 1us b\nbackup a 5001us b\n"
lines = timeline_after(ring + "at 0s reroute b backup\n", lambda end, n: (1_000_000 - 4 * n) * (1 if end == "a" else -1))
endings = [line.split("; ", 1)[1] for line in lines if "  imbalance  " in line]
assert endings == ["false difference 10000 A, enough to disconnect; needs a slope of 2%"] * 2, endings


def reasons_after(ring, amps_of):
    lines = timeline_after(ring, amps_of, lambda _: "closed")
    return Counter(line.split("; ")[1] for line in lines if "  MISSED  " in line)


# One fault lasts the whole run, and only the last sample of its long deadline reaches the limit.
reasons = reasons_after(ring + "deadline 249999us\n", lambda end, n: 1_000_000 if end == "a" else -999_000 + 9000 * (n == SAMPLES - 1))
assert reasons == {"the samples were lost or late": 2}, reasons

# Every other sample is a fault of its own, and each deadline is half of the run.
ring = "frequency 1000\ninterval 2ms\nduration 500s\ndeadline 250s\nthreshold 300\nslope 50\nmain a 1ms b\nbackup a 1ms b\n"
reasons = reasons_after(ring, lambda end, n: 1000 if end == "a" else -1000 + (n % 2) * (500 if n % 4 == 1 else 300))
assert reasons == {"suspect the device": SAMPLES // 4, "the slope restrained it": SAMPLES // 4}, reasons


def check_long_names(name_size, losses):
    """A short run's timeline names two sites on each of many lines, and is served in little memory."""
    near, far = "n" * name_size, "f" * name_size
    ring = f"interval 1ms\nduration {2 * losses}ms\nthreshold 300\nbackup a 1ms b\n"
    ring += f"main a 0us {near} 0us {far} 0us b\nat 0s cut main {near} {far}\n"
    ring += "".join(f"at {2 * n}ms drop a\nat {2 * n + 1}ms resume a\n" for n in range(losses))
    samples = "".join(f"sample {n} 0 closed\n" for n in range(2 * losses))
    loss = f"  loss         a to b: 1 sample lost on main, cut from {near} to {far}\n"

    def read_timeline(request):
        with socket.create_connection(("127.0.0.1", PORT), timeout=300) as connection:
            connection.sendall(request)
            times, line = [], ""
            for line in connection.makefile():
                if line[12:] == loss:
                    times.append(line[:12].strip())
            assert times == [f"{2 * n + 1}.000ms" for n in range(losses)]
            assert line.startswith("total ")

    with serving(ring, STET_MEMORY="128M"), ThreadPoolExecutor(4) as pool:
        list(pool.map(lambda end: exchange(f"device {end}\n{samples}"), "ab"))
        for request in (b"timeline\n", b"timeline brief\n"):
            list(pool.map(read_timeline, [request] * 4))


# Four readers get timelines of 100 MB, from many short lines to a few of the longest.
for name_size in (2_500, 25_000, 250_000):
    check_long_names(name_size, losses=50_000_000 // name_size)
