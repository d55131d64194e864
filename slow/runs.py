"""Runs a check on the built server, for the scripts in this folder."""
import contextlib
import itertools
import os
import sys
import tempfile
import time
from concurrent.futures import ThreadPoolExecutor
from datetime import datetime, timezone
from pathlib import Path

sys.path.insert(0, str(Path(__file__).resolve().parent.parent / "test"))
from client import MB, SITES, Site, fields, start_server

EAST, WEST, NORTH, _ = SITES
SHORT = f"--link {20 * MB} --ceiling {2 * MB} --free 3"
LONG = f"--link {2 * MB} --ceiling {MB // 5} --free 0"


class Run:
    """A server on fresh data. Times are in seconds from the start of an interval."""

    def __init__(self, terms, interval, sizes, sparse):
        self.terms, self.interval = f"{terms} --interval {interval} --price 5000", interval
        self.sizes = {name: int(size) for name, size in sizes.items()}
        self.contents = {name: b"" if sparse else os.urandom(size) for name, size in self.sizes.items()}
        os.mkdir("bundles")
        for name, size in self.sizes.items():
            Path("bundles", name).write_bytes(self.contents[name])
            os.truncate(Path("bundles", name), size)
        os.sync()
        self.server = start_server(self.terms)
        self.start = (time.time() // interval + 1) * interval
        self.wait_until(0)

    def now(self):
        return time.time() - self.start

    def wait_until(self, seconds):
        time.sleep(max(seconds - self.now(), 0))

    def restart(self, more_terms="", at=0):
        """Kills the server, and starts it again at that time."""
        self.server.kill()
        self.server.wait()
        self.wait_until(at)
        self.server = start_server(f"{self.terms} {more_terms}")

    def set_speed(self, site, speed):
        assert Site(site).ask(f"SPEED {speed}") == f"OK speed={speed}"

    def ask_to_order(self, site, bundle, due):
        deadline = datetime.fromtimestamp(self.start + due, timezone.utc)
        return site.ask(f"ORDER {bundle} {deadline.isoformat(timespec='milliseconds')}")

    def order(self, site, bundle, due):
        reply = self.ask_to_order(Site(site), bundle, due)
        assert reply == f"OK size={self.sizes[bundle]}", (self.now(), reply)

    def close(self, site, bundle):
        assert Site(site).ask(f"CLOSE {bundle}") == "OK"

    def fetch(self, site, bundle, at=0, by=3600, held=b"", take=lambda piece: None):
        self.wait_until(at)
        rest = []
        for piece in Site(site).pieces(bundle, len(held)):
            take(piece)
            rest.append(piece)
        arrived = self.now()
        assert held + b"".join(rest) == self.contents[bundle]
        assert arrived <= by, f"{bundle} came at {arrived:.2f} s, and not by {by} s"
        return arrived

    def drain(self, site, bundle, speed=None, at=0, until=3600):
        """Throws the pieces away as they come, and returns when the last one did."""
        self.wait_until(at)
        connection, room = Site(site), memoryview(bytearray(1 << 20))
        line = connection.ask(f"GET {bundle} 0")
        while line != "OK" and self.now() < until:
            if line != "WAIT":
                size = connection.stream.readinto(room[: int(fields(line)["size"])])
                time.sleep(size / speed if speed else 0)
            line = connection.line()
        return self.now()

    def keep_moving(self, site, bundle, until, pause):
        connection = Site(site)
        for count in itertools.count(1):
            if self.now() >= until:
                return
            end = (self.now() // self.interval + 1) * self.interval
            reply = self.ask_to_order(connection, bundle, end + count % 999 / 1000)
            assert reply in ("OK size=1", "ERR late"), reply
            time.sleep(pause)

    def bill(self):
        return fields(Site(EAST).ask("BILL"))

    def reasons(self):
        return Site(EAST).listing("WHY")

    def volumes(self):
        return [int(row["bytes"]) for row in Site(EAST).listing("INTERVALS")]

    def check_nothing_was_raised(self, spent, ceiling=2 * MB):
        bill, reasons = self.bill(), self.reasons()
        assert (int(bill["ceiling"]), int(bill["spent"]), reasons) == (ceiling, spent, []), (bill, reasons)


@contextlib.contextmanager
def running(terms, interval, sparse=False, **sizes):
    """Starts a server with bundles of those sizes. Sparse ones take no disk, and are only drained."""
    with tempfile.TemporaryDirectory() as folder, contextlib.chdir(folder):
        run = Run(terms, interval, sizes, sparse)
        with ThreadPoolExecutor() as pool:
            try:
                yield run, pool
            finally:
                run.server.kill()
                run.server.wait()


def run_checks(*checks):
    """Runs those that the command line names, or else all. One may return when east's bundle came."""
    for check in checks:
        if check.__name__ in sys.argv or len(sys.argv) == 1:
            arrived = check()
            note = "" if arrived is None else f", and east had it all at {arrived:.2f} s"
            print(f"{check.__name__}: passed{note}", flush=True)
