"""Runs one of the owner's cases on the built server, for the scripts in this folder."""
import contextlib
import itertools
import os
import sys
import tempfile
import time
from concurrent.futures import ThreadPoolExecutor
from datetime import datetime, timezone
from pathlib import Path

sys.path.insert(0, str(Path(__file__).resolve().parent.parent / "test"))
from client import MB, SITES, Site, fields, start_server

EAST, WEST, NORTH, _ = SITES
SHORT = f"--link {20 * MB} --ceiling {2 * MB} --free 3"
LONG = f"--link {2 * MB} --ceiling {MB // 5} --free 0"


class Run:
    """A server on fresh data. Times are in seconds from the start of an interval."""

    def __init__(self, terms, interval, sizes):
        self.terms, self.interval = f"{terms} --interval {interval} --price 5000", interval
        self.bundles = {name: os.urandom(int(size)) for name, size in sizes.items()}
        os.mkdir("bundles")
        for name, contents in self.bundles.items():
            Path("bundles", name).write_bytes(contents)
        os.sync()
        self.server = start_server(self.terms)
        self.start = (time.time() // interval + 1) * interval
        self.wait_until(0)

    def now(self):
        return time.time() - self.start

    def wait_until(self, seconds):
        time.sleep(max(seconds - self.now(), 0))

    def ask_to_order(self, site, bundle, due):
        deadline = datetime.fromtimestamp(self.start + due, timezone.utc)
        return site.ask(f"ORDER {bundle} {deadline.isoformat(timespec='milliseconds')}")

    def order(self, site, bundle, due):
        reply = self.ask_to_order(Site(site), bundle, due)
        assert reply == f"OK size={len(self.bundles[bundle])}", reply

    def fetch(self, site, bundle, at=0, by=3600, held=b"", take=lambda piece: None):
        self.wait_until(at)
        rest = []
        for piece in Site(site).pieces(bundle, len(held)):
            take(piece)
            rest.append(piece)
        arrived = self.now()
        assert held + b"".join(rest) == self.bundles[bundle]
        assert arrived <= by, f"{bundle} came at {arrived:.2f} s, and not by {by} s"
        return arrived

    def keep_moving(self, site, bundle, until, pause):
        connection = Site(site)
        for count in itertools.count(1):
            if self.now() >= until:
                return
            end = (self.now() // self.interval + 1) * self.interval
            reply = self.ask_to_order(connection, bundle, end + count % 999 / 1000)
            assert reply in ("OK size=1", "ERR late"), reply
            time.sleep(pause)

    def check_bill(self, spent, ceiling=2 * MB):
        site = Site(EAST)
        bill, reasons = fields(site.ask("BILL")), site.listing("WHY")
        assert (int(bill["ceiling"]), int(bill["spent"]), reasons) == (ceiling, spent, []), (bill, reasons)


@contextlib.contextmanager
def running(terms, interval, **sizes):
    with tempfile.TemporaryDirectory() as folder, contextlib.chdir(folder):
        run = Run(terms, interval, sizes)
        with ThreadPoolExecutor() as pool:
            try:
                yield run, pool
            finally:
                run.server.kill()
                run.server.wait()


def run_cases(*cases):
    for case in cases:
        if case.__name__ in sys.argv or len(sys.argv) == 1:
            print(f"{case.__name__}: east had it all at {case():.2f} s", flush=True)
