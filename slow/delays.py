#!/usr/bin/env python3
"""Runs the owner's cases of small delays and unfetched orders on the built server, at full size.

It takes about three minutes and needs a quiet machine, so the gate doesn't run it. After `stet build`:

    PROGRAM=$PWD/tmp/main PORT=7000 slow/delays.py [CASE ...]
"""
import contextlib
import itertools
import os
import sys
import tempfile
import time
from concurrent.futures import ThreadPoolExecutor
from datetime import datetime, timezone
from pathlib import Path

sys.path.insert(0, str(Path(__file__).resolve().parent.parent / "test"))
from client import MB, SITES, Site, fields, start_server

EAST, WEST, NORTH, _ = SITES
SHORT = f"--link {20 * MB} --ceiling {2 * MB} --free 3"
LONG = f"--link {2 * MB} --ceiling {MB // 5} --free 0"


class Run:
    """A server on fresh data. Times are in seconds from the start of an interval."""

    def __init__(self, terms, interval, sizes):
        self.terms, self.interval = f"{terms} --interval {interval} --price 5000", interval
        self.bundles = {name: os.urandom(int(size)) for name, size in sizes.items()}
        os.mkdir("bundles")
        for name, contents in self.bundles.items():
            Path("bundles", name).write_bytes(contents)
        os.sync()
        self.server = start_server(self.terms)
        self.start = (time.time() // interval + 1) * interval
        self.wait_until(0)

    def now(self):
        return time.time() - self.start

    def wait_until(self, seconds):
        time.sleep(max(seconds - self.now(), 0))

    def ask_to_order(self, site, bundle, due):
        deadline = datetime.fromtimestamp(self.start + due, timezone.utc)
        return site.ask(f"ORDER {bundle} {deadline.isoformat(timespec='milliseconds')}")

    def order(self, site, bundle, due):
        reply = self.ask_to_order(Site(site), bundle, due)
        assert reply == f"OK size={len(self.bundles[bundle])}", reply

    def fetch(self, site, bundle, at=0, by=3600, held=b""):
        self.wait_until(at)
        rest = list(Site(site).pieces(bundle, len(held)))
        arrived = self.now()
        assert held + b"".join(rest) == self.bundles[bundle]
        assert arrived <= by, f"{bundle} came at {arrived:.2f} s, and not by {by} s"
        return arrived

    def keep_moving(self, site, bundle, until, pause):
        connection = Site(site)
        for count in itertools.count(1):
            if self.now() >= until:
                return
            end = (self.now() // self.interval + 1) * self.interval
            reply = self.ask_to_order(connection, bundle, end + count % 999 / 1000)
            assert reply in ("OK size=1", "ERR late"), reply
            time.sleep(pause)

    def check_bill(self, spent, ceiling=2 * MB):
        site = Site(EAST)
        bill, reasons = fields(site.ask("BILL")), site.listing("WHY")
        assert (int(bill["ceiling"]), int(bill["spent"]), reasons) == (ceiling, spent, []), (bill, reasons)


@contextlib.contextmanager
def running(terms, interval, **sizes):
    with tempfile.TemporaryDirectory() as folder, contextlib.chdir(folder):
        run = Run(terms, interval, sizes)
        with ThreadPoolExecutor() as pool:
            try:
                yield run, pool
            finally:
                run.server.kill()
                run.server.wait()


def late_start():
    with running(SHORT, 1, coats=53 * MB) as (run, _):
        run.order(EAST, "coats", 3)
        arrived = run.fetch(EAST, "coats", at=0.3, by=5)
        run.check_bill(spent=3)
        return arrived


def late_start_beside_another():
    with running(SHORT, 1, coats=53 * MB, hats=60 * MB) as (run, pool):
        run.order(EAST, "coats", 3)
        run.order(WEST, "hats", 3600)
        hats = pool.submit(run.fetch, WEST, "hats")
        arrived = run.fetch(EAST, "coats", at=0.3, by=7)
        assert hats.result() > arrived
        run.check_bill(spent=3)
        return arrived


def outage():
    with running(f"{SHORT} --max-ceiling {2 * MB}", 1, coats=60 * MB) as (run, _):
        run.order(EAST, "coats", 7)
        pieces = itertools.takewhile(lambda _: run.now() < 0.5, Site(EAST).pieces("coats", 0))
        held = b"".join(pieces)
        run.server.kill()
        run.wait_until(3.5)
        run.server = start_server(run.terms)
        arrived = run.fetch(EAST, "coats", by=9, held=held)
        run.check_bill(spent=3)
        return arrived


def after_the_deadline():
    with running(SHORT, 1, coats=3 * MB, hats=60 * MB) as (run, pool):
        run.order(EAST, "coats", 2)
        run.order(WEST, "hats", 3600)
        hats = pool.submit(run.fetch, WEST, "hats")
        arrived = run.fetch(EAST, "coats", at=3, by=5)
        hats.result()
        run.check_bill(spent=0)
        return arrived


def no_interval_to_spare():
    with running(SHORT, 1, coats=3 * MB, hats=13.5 * MB) as (run, pool):
        run.order(EAST, "coats", 2)
        run.wait_until(3)
        run.order(WEST, "hats", 10)
        hats = pool.submit(run.fetch, WEST, "hats", by=10)
        arrived = run.fetch(EAST, "coats", by=12)
        assert hats.result() < arrived
        run.check_bill(spent=0)
        return arrived


def moving_byte():
    with running(LONG, 10, coats=5.5 * MB, byte=1) as (run, pool):
        run.order(EAST, "coats", 30)
        moves = pool.submit(run.keep_moving, WEST, "byte", until=30, pause=0.05)
        arrived = run.fetch(EAST, "coats", by=30)
        moves.result()
        run.check_bill(spent=0)
        return arrived


def one_after_another():
    with running(LONG, 10, **{f"part{n}": 50_000 for n in range(20)}) as (run, _):
        for bundle in run.bundles:
            run.order(EAST, bundle, 10)
        arrived = max(run.fetch(EAST, bundle, by=10) for bundle in run.bundles)
        run.check_bill(spent=0)
        return arrived


def moving_byte_in_a_burst():
    """Here a piece is short beside a hold, and there's a later deadline that could take some."""
    terms = f"--link {40 * MB} --ceiling {MB // 5} --free 2"
    with running(terms, 10, coats=715 * MB, hats=100 * MB, byte=1) as (run, pool):
        run.order(EAST, "coats", 20)
        coats = pool.submit(run.fetch, EAST, "coats", by=20)
        run.order(NORTH, "hats", 3600)
        pool.submit(run.fetch, NORTH, "hats")
        run.keep_moving(WEST, "byte", until=20, pause=0.005)
        arrived = coats.result()
        run.check_bill(spent=2)
        return arrived


CASES = [
    late_start,
    late_start_beside_another,
    outage,
    after_the_deadline,
    no_interval_to_spare,
    moving_byte,
    one_after_another,
    moving_byte_in_a_burst,
]
for case in CASES:
    if case.__name__ in sys.argv or len(sys.argv) == 1:
        print(f"{case.__name__}: east had it all at {case():.2f} s", flush=True)
