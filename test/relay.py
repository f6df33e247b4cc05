"""Helpers for the scripts that play the longest runs through the built relay."""
import os
import socket
import subprocess
import threading
from concurrent.futures import ThreadPoolExecutor
from contextlib import contextmanager

SAMPLES = 250_000
PORT = int(os.environ["PORT"])
FULL = (1, "error the relay is full")  # As read_timeline returns it.


def exchange(request):
    """Sends everything, closes the sending side and returns the reply's lines."""
    with socket.create_connection(("127.0.0.1", PORT), timeout=300) as connection:
        with ThreadPoolExecutor(1) as pool:
            reply = pool.submit(lambda: connection.makefile().read())
            connection.sendall(request.encode())
            connection.shutdown(socket.SHUT_WR)
            return reply.result().splitlines()


def read_timeline(request, after_read=lambda lines: None):
    """Reads to the end, with the sending side open. Returns the number of lines, and the last.

    Each read passes the lines that it completes to after_read, so no timeline is held whole.
    """
    with socket.create_connection(("127.0.0.1", PORT), timeout=300) as connection:
        connection.sendall(request.encode())
        count, last, unfinished = 0, None, ""
        while chunk := connection.recv(1 << 16):
            *lines, unfinished = (unfinished + chunk.decode()).split("\n")
            count += len(lines)
            last = lines[-1] if lines else last
            after_read(lines)
        return count, unfinished or last


def amps(end, number):
    """Every other sample is a fault of its own."""
    return number + 1000 * (number % 2) if end == "a" else -number


def breaker(number):
    return "open" if number % 2 else "closed"


@contextmanager
def serving(ring, **settings):
    with open("ring.txt", "w") as file:
        file.write(ring)
    command = [os.environ["PROGRAM"], "serve", "--listen", f"127.0.0.1:{PORT}", "--script", "ring.txt"]
    with subprocess.Popen(command, stdout=subprocess.PIPE, env=os.environ | settings) as relay:
        # A run takes seconds. If each sample's cost grew with those before it, it would take minutes.
        watchdog = threading.Timer(120, relay.kill)
        watchdog.start()
        try:
            assert relay.stdout.readline().startswith(b"listening")
            yield relay
        finally:
            watchdog.cancel()
            relay.terminate()
    assert relay.returncode == 0


def play_currents(end, amps_of, breaker_of, samples=SAMPLES):
    lines = (f"sample {n} {amps_of(end, n)} {breaker_of(n)}\n" for n in range(samples))
    assert exchange(f"device {end}\n" + "".join(lines))[-1] == "done"
