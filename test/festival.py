#!/usr/bin/env python3
"""Runs the built server on real sockets, disk and time, with intervals of one second.

The test runner sets PROGRAM and PORT. How much is sent in each second depends on the machine, so
this checks only what has to hold at any speed.
"""
import hashlib
import os
import socket
import subprocess
import time
from concurrent.futures import ThreadPoolExecutor

PORT = int(os.environ["PORT"])
SITES = [f"site{n}" for n in range(4)]
MB = 1_000_000
FREE = 3


def start_server():
    tokens = ",".join(f"{site}:the-token-of-{site}" for site in SITES)
    flags = f"--listen 127.0.0.1:{PORT} --bundles bundles --data data --interval 1 --free {FREE}"
    flags += f" --link {20 * MB} --ceiling {2 * MB} --price 50"
    server = subprocess.Popen(
        [os.environ["PROGRAM"], *flags.split()],
        env={**os.environ, "TOKENS": tokens},
        stdout=subprocess.PIPE,
    )
    assert server.stdout.readline().startswith(b"listening"), "the server didn't start"
    return server


def fields(line):
    return dict(word.split("=") for word in line.split() if "=" in word)


class Site:
    def __init__(self, name):
        self.stream = socket.create_connection(("127.0.0.1", PORT), timeout=60).makefile("rwb")
        assert self.ask(f"HELLO the-token-of-{name}") == f"OK site={name}"

    def line(self):
        return self.stream.readline().decode().strip()

    def ask(self, request):
        self.stream.write(f"{request}\n".encode())
        self.stream.flush()
        return self.line()

    def listing(self, request):
        count = int(fields(self.ask(request))["lines"])
        return [fields(self.line()) for _ in range(count)]

    def order(self, bundle, seconds):
        deadline = time.strftime("%Y-%m-%dT%H:%M:%SZ", time.gmtime(time.time() + seconds))
        return self.ask(f"ORDER {bundle} {deadline}")

    def pieces(self, bundle, offset):
        line = self.ask(f"GET {bundle} {offset}")
        while line != "OK":
            if line != "WAIT":
                assert line.startswith("PIECE "), line
                header = fields(line)
                piece = self.stream.read(int(header["size"]))
                assert int(header["offset"]) == offset
                assert hashlib.sha256(piece).hexdigest() == header["sha256"]
                offset += len(piece)
                yield piece
            line = self.line()


def check_bill(site, month):
    """Checks the month's bill against its sorted intervals, and returns their total."""
    volumes = [int(row["bytes"]) for row in site.listing(f"INTERVALS {month} 0")]
    bill = fields(site.ask(f"BILL {month}"))
    level = (sorted(volumes, reverse=True) + [0] * (FREE + 1))[FREE]
    assert int(bill["level"]) == level <= int(bill["ceiling"]), (bill, volumes)
    assert int(bill["spent"]) == sum(volume > int(bill["ceiling"]) for volume in volumes)
    added = sum(int(row["added_cents"]) for row in site.listing(f"WHY {month} 0"))
    assert int(bill["projected_cents"]) == 800 + added
    return sum(volumes)


def this_month():
    return time.strftime("%Y-%m", time.gmtime())


os.mkdir("bundles")
pictures = os.urandom(20 * MB)
with open("bundles/pictures", "wb") as file:
    file.write(pictures)

first_month = this_month()
server = start_server()
try:
    # Four copies in nine seconds need every free interval, and a raise as well.
    for name in SITES:
        assert Site(name).order("pictures", 9) == f"OK size={len(pictures)}"

    held = {name: bytearray() for name in SITES}
    for piece in Site(SITES[0]).pieces("pictures", 0):
        held[SITES[0]] += piece
        if len(held[SITES[0]]) > 3 * MB:
            break

    server.kill()
    server.wait()
    server = start_server()

    def finish(name):
        for piece in Site(name).pieces("pictures", len(held[name])):
            held[name] += piece
        assert held[name] == pictures

    with ThreadPoolExecutor(len(SITES)) as pool:
        list(pool.map(finish, SITES))

    site = Site(SITES[0])
    recorded = sum(check_bill(site, month) for month in {first_month, this_month()})
    assert recorded >= len(SITES) * len(pictures)

    server.terminate()
    assert server.wait(20) == 0, "the server didn't stop cleanly"
finally:
    server.kill()
