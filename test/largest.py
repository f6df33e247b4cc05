#!/usr/bin/env python3
"""Plays the largest runs through the built relay: the largest ring, searches and timeline."""
import sys
import time
from collections import Counter
from concurrent.futures import ThreadPoolExecutor

sys.dont_write_bytecode = True
from relay import SAMPLES, amps, breaker, exchange, play_currents, read_timeline, serving

ALL_JUSTIFIED = f"total justified={SAMPLES} link=0 missed=0 unexplained=0 undecided=0"

# One cycle holds the whole run.
RING_WITHIN_A_CYCLE = "frequency 1\ninterval 1us\nduration 250ms\nthreshold 300\nslope 1\nmain a 1us b\nbackup a 5001us b\n"


def largest_ring():
    def route(name):
        return f"{name} a " + "".join(f"10ms {name}{site} " for site in range(99)) + "10ms b\n"

    text = f"frequency 1000\ninterval 2ms\nduration 500s\nthreshold 300\n{route('main')}{route('backup')}"
    # Nearly a megabyte of events, latest first, that leave the delays as they were.
    return text + "".join(f"at {ms}ms delay main a main0 10ms\n" for ms in range(280_000, 0, -10))


def timeline_after(ring, amps_of, breaker_of=breaker):
    with serving(ring), ThreadPoolExecutor(2) as pool:
        list(pool.map(lambda end: play_currents(end, amps_of, breaker_of), "ab"))
        started = time.monotonic()
        lines = exchange("timeline\n")
        print(f"{len(lines)} lines took {time.monotonic() - started:.1f} s")
        return lines


def endings(label, lines):
    """What the lines with that label say after their first semicolon."""
    return [line.split("; ", 1)[1] for line in lines if f"  {label}  " in line]


def reasons_after(ring, amps_of):
    return Counter(endings("MISSED", timeline_after(ring, amps_of, lambda _: "closed")))


def check_deliveries_on_the_largest_ring():
    """Every step has an event, and eight readers then ask at once."""
    def play(end):
        lines = (f"sample {n} {amps(end, n)} {breaker(n)}\n" for n in range(SAMPLES))
        reply = exchange(f"device {end}\n" + "".join(lines))
        assert reply[-1] == "done", reply[-1]
        other = "b" if end == "a" else "a"
        delivered = [line.split()[1:4] for line in reply if line.startswith("remote ")]
        expected = [[str(n), str(amps(other, n)), str(n * 2000 + 1_000_000)] for n in range(SAMPLES - 500)]
        assert delivered == expected

    started = time.monotonic()
    with serving(largest_ring()), ThreadPoolExecutor(8) as pool:
        print(f"ready after {time.monotonic() - started:.1f} s")
        list(pool.map(play, "ab"))
        print(f"played after {time.monotonic() - started:.1f} s")
        totals = set(pool.map(lambda _: exchange("timeline\n")[-1], range(8)))
        print(f"eight timelines at once after {time.monotonic() - started:.1f} s")
        assert totals == {ALL_JUSTIFIED}, totals


def check_the_longest_look_ahead():
    """The whole run fits in half a cycle, so every disconnection looks ahead to the last sample."""
    ring = "frequency 1\ninterval 1us\nduration 250ms\nthreshold 300\nmain a 1us b\nbackup a 1us b\n"
    total = timeline_after(ring, lambda _, n: 150 * (n == SAMPLES - 1))[-1]
    assert total == ALL_JUSTIFIED, total


def check_the_most_losses():
    """Every sample is lost on the largest ring, and is due 500 samples later."""
    ring = largest_ring() + "at 0s drop a\nat 0s cut main b main98\n"
    lines = timeline_after(ring, lambda end, _: 300 if end == "a" else -300)
    assert lines[-2].endswith("the remote sample of 498996.000ms was lost"), lines[-2]
    assert lines[-1] == f"total justified=0 link={SAMPLES - 500} missed=0 unexplained=500 undecided=0", lines[-1]


def check_the_most_samples_near_a_fault():
    """Half a cycle is 125,000 samples, and the first 100,000 are faulty. The load rises an amp a sample."""
    ring = "frequency 1\ninterval 4us\nduration 1s\nthreshold 300\nmain a 4us b\nbackup a 84us b\nat 0s reroute b backup\n"
    lines = timeline_after(ring, lambda end, n: n + 1000 * (n < 100_000) if end == "a" else -n)
    found = endings("imbalance", lines)
    assert found == ["false difference 10 A"] * 2, found


def check_the_most_peaks_in_a_cycle():
    """The load falls all the way, so every sample could yet be a peak."""
    ring = RING_WITHIN_A_CYCLE + "at 0s reroute b backup\n"
    lines = timeline_after(ring, lambda end, n: (1_000_000 - 4 * n) * (1 if end == "a" else -1))
    found = endings("imbalance", lines)
    assert found == ["false difference 10000 A, enough to disconnect; needs a slope of 2%"] * 2, found


def check_the_longest_miss():
    """One fault lasts the whole run, and only the last sample of its long deadline reaches the limit."""
    ring = RING_WITHIN_A_CYCLE + "deadline 249999us\n"
    reasons = reasons_after(ring, lambda end, n: 1_000_000 if end == "a" else -999_000 + 9000 * (n == SAMPLES - 1))
    assert reasons == {"the samples were lost or late": 2}, reasons


def check_the_most_misses():
    """Every other sample is a fault of its own, and each deadline is half of the run."""
    ring = "frequency 1000\ninterval 2ms\nduration 500s\ndeadline 250s\nthreshold 300\nslope 50\nmain a 1ms b\nbackup a 1ms b\n"
    reasons = reasons_after(ring, lambda end, n: 1000 if end == "a" else -1000 + (n % 2) * (500 if n % 4 == 1 else 300))
    assert reasons == {"suspect the device": SAMPLES // 4, "the slope restrained it": SAMPLES // 4}, reasons


def check_long_site_names(name_size):
    """Four readers get a timeline of 100 MB, which names two sites on each loss line, in little memory."""
    losses = 50_000_000 // name_size
    near, far = "n" * name_size, "f" * name_size
    ring = f"interval 1ms\nduration {2 * losses}ms\nthreshold 300\nbackup a 1ms b\n"
    ring += f"main a 0us {near} 0us {far} 0us b\nat 0s cut main {near} {far}\n"
    ring += "".join(f"at {2 * n}ms drop a\nat {2 * n + 1}ms resume a\n" for n in range(losses))
    samples = "".join(f"sample {n} 0 closed\n" for n in range(2 * losses))
    loss = f"  loss         a to b: 1 sample lost on main, cut from {near} to {far}"

    def check_losses(request):
        times = []
        _, last = read_timeline(request, lambda lines: times.extend(line[:12] for line in lines if line[12:] == loss))
        assert times == [f"{2 * n + 1}.000ms".rjust(12) for n in range(losses)]
        assert last.startswith("total ")

    with serving(ring, STET_MEMORY="128M"), ThreadPoolExecutor(4) as pool:
        list(pool.map(lambda end: exchange(f"device {end}\n{samples}"), "ab"))
        for request in ("timeline\n", "timeline brief\n"):
            list(pool.map(check_losses, [request] * 4))


check_deliveries_on_the_largest_ring()
check_the_longest_look_ahead()
check_the_most_losses()
check_the_most_samples_near_a_fault()
check_the_most_peaks_in_a_cycle()
check_the_longest_miss()
check_the_most_misses()
for size in (2_500, 25_000, 250_000):
    check_long_site_names(size)
