#!/usr/bin/env python3
"""Checks on the built server that plans and pieces keep to the sites' speeds.

It takes about two minutes and needs a quiet machine, so the gate doesn't run it. After `stet build`:

    PROGRAM=$PWD/tmp/main PORT=7000 slow/speeds.py [CHECK ...]
"""
import contextlib
import threading

from runs import EAST, LONG, MB, SHORT, SITES, WEST, Site, fields, run_checks, running


class Lane:
    """A site that has set its speed, and takes pieces no faster, on all its connections together."""

    def __init__(self, run, site, speed):
        self.run, self.site, self.speed = run, site, speed
        self.lock, self.busy_until = threading.Lock(), 0
        run.set_speed(site, speed)

    def fetch(self, bundle, at=0, by=3600):
        return self.run.fetch(self.site, bundle, at, by, take=self.take)

    def take(self, piece):
        with self.lock:
            self.busy_until = done = max(self.busy_until, self.run.now()) + len(piece) / self.speed
        self.run.wait_until(done)


def check_raise(run, cause):
    [reason] = run.reasons()
    wanted = fields(f"to=2433334 cause={cause} needed=30000000 possible=26100000 free_left=3")
    assert wanted.items() <= reason.items(), reason


def raise_for_a_speed():
    with running(SHORT, 1, coats=30 * MB) as (run, _):
        east = Lane(run, EAST, 3 * MB)
        assert run.ask_to_order(Site(EAST), "coats", 10) == "ERR late"
        assert run.reasons() == []
        run.order(EAST, "coats", 12)
        arrived = east.fetch("coats", by=12)
        check_raise(run, "order")
        return arrived


def side_by_side():
    with running(SHORT, 1, coats=16 * MB) as (run, pool):
        def order_and_fetch(site):
            lane = Lane(run, site, 5 * MB)
            run.order(site, "coats", 10)
            return lane.fetch("coats", by=10)

        arrived, *_ = list(pool.map(order_and_fetch, SITES))
        run.check_nothing_was_raised(spent=3)
        return arrived


def later_deadline_first():
    with running(SHORT, 1, coats=8 * MB, hats=8.5 * MB) as (run, pool):
        west = Lane(run, WEST, MB)
        run.order(EAST, "coats", 8)
        coats = pool.submit(run.fetch, EAST, "coats", by=8)
        run.order(WEST, "hats", 10)
        west.fetch("hats", by=10)
        arrived = coats.result()
        run.check_nothing_was_raised(spent=0)
        return arrived


def two_orders():
    with running(SHORT, 1, coats=10 * MB, hats=10 * MB) as (run, pool):
        east = Lane(run, EAST, 2 * MB)
        run.order(EAST, "coats", 10)
        coats = pool.submit(east.fetch, "coats", by=10)
        assert run.ask_to_order(Site(EAST), "hats", 10) == "ERR late"
        run.order(EAST, "hats", 12)
        arrived = east.fetch("hats", by=12)
        coats.result()
        run.check_nothing_was_raised(spent=0)
        return arrived


def speed_after_order():
    with running(SHORT, 1, coats=30 * MB) as (run, _):
        east = Site(EAST)
        assert east.ask("SPEED") == "OK speed=none"
        run.order(EAST, "coats", 12)
        replies = [east.ask(f"SPEED {word}") for word in ["999", "fast", 2 * MB, "", 3 * MB, "none"]]
        assert replies == ["ERR bad", "ERR bad", "ERR late", "OK speed=none", "OK speed=3000000", "OK speed=none"]
        arrived = run.fetch(EAST, "coats", by=12)
        check_raise(run, "speed")
        return arrived


def too_far_behind():
    with running(SHORT, 1, coats=20 * MB) as (run, _):
        east = Lane(run, EAST, 3 * MB)
        run.order(EAST, "coats", 10)
        arrived = east.fetch("coats", at=5, by=15)
        assert run.reasons() == [] and max(run.volumes()) <= 3 * MB
        return arrived


def faster_than_it_said():
    with running(SHORT, 1, coats=4 * MB, hats=30 * MB) as (run, pool):
        Lane(run, EAST, MB // 2)
        run.order(EAST, "coats", 10)
        run.order(WEST, "hats", 3600)
        hats = pool.submit(run.fetch, WEST, "hats", by=18)
        sizes = []
        arrived = run.fetch(EAST, "coats", by=10, take=lambda piece: sizes.append((run.now(), len(piece))))
        for second in range(1, 11):
            assert sum(size for at, size in sizes if at < second) <= second * MB // 2
        hats.result()
        run.check_nothing_was_raised(spent=0)
        return arrived


def resends_after_a_crash():
    with running(LONG, 10, coats=600_000, hats=600_000) as (run, pool):
        def fetch_until_cut_off(bundle):
            with contextlib.suppress(AssertionError, OSError):
                run.fetch(EAST, bundle)

        Lane(run, EAST, 50_000)
        for bundle in run.sizes:
            run.order(EAST, bundle, 3600)
            pool.submit(fetch_until_cut_off, bundle)
        run.wait_until(5)
        run.restart()
        assert Site(EAST).ask("SPEED") == "OK speed=50000"
        arrived = max(pool.map(lambda bundle: run.fetch(EAST, bundle, by=40), run.sizes))
        assert max(run.volumes()) <= 500_000
        return arrived


run_checks(
    raise_for_a_speed,
    side_by_side,
    later_deadline_first,
    two_orders,
    speed_after_order,
    too_far_behind,
    faster_than_it_said,
    resends_after_a_crash,
)
