#!/usr/bin/env python3
"""Checks on the built server that a small delay stays small, and that unfetched orders stall nobody.

It takes about three minutes and needs a quiet machine, so the gate doesn't run it. After `stet build`:

    PROGRAM=$PWD/tmp/main PORT=7000 slow/delays.py [CHECK ...]
"""
import itertools

from runs import EAST, LONG, MB, NORTH, SHORT, WEST, Site, run_checks, running


def late_start():
    with running(SHORT, 1, coats=53 * MB) as (run, _):
        run.order(EAST, "coats", 3)
        arrived = run.fetch(EAST, "coats", at=0.3, by=5)
        run.check_nothing_was_raised(spent=3)
        return arrived


def late_start_beside_another():
    with running(SHORT, 1, coats=53 * MB, hats=60 * MB) as (run, pool):
        run.order(EAST, "coats", 3)
        run.order(WEST, "hats", 3600)
        hats = pool.submit(run.fetch, WEST, "hats")
        arrived = run.fetch(EAST, "coats", at=0.3, by=7)
        assert hats.result() > arrived
        run.check_nothing_was_raised(spent=3)
        return arrived


def outage():
    with running(f"{SHORT} --max-ceiling {2 * MB}", 1, coats=60 * MB) as (run, _):
        run.order(EAST, "coats", 7)
        pieces = itertools.takewhile(lambda _: run.now() < 0.5, Site(EAST).pieces("coats", 0))
        held = b"".join(pieces)
        run.restart(at=3.5)
        arrived = run.fetch(EAST, "coats", by=9, held=held)
        run.check_nothing_was_raised(spent=3)
        return arrived


def after_the_deadline():
    with running(SHORT, 1, coats=3 * MB, hats=60 * MB) as (run, pool):
        run.order(EAST, "coats", 2)
        run.order(WEST, "hats", 3600)
        hats = pool.submit(run.fetch, WEST, "hats")
        arrived = run.fetch(EAST, "coats", at=3, by=5)
        hats.result()
        run.check_nothing_was_raised(spent=0)
        return arrived


def no_interval_to_spare():
    with running(SHORT, 1, coats=3 * MB, hats=13.5 * MB) as (run, pool):
        run.order(EAST, "coats", 2)
        run.wait_until(3)
        run.order(WEST, "hats", 10)
        hats = pool.submit(run.fetch, WEST, "hats", by=10)
        arrived = run.fetch(EAST, "coats", by=12)
        assert hats.result() < arrived
        run.check_nothing_was_raised(spent=0)
        return arrived


def moving_byte():
    with running(LONG, 10, coats=5.5 * MB, byte=1) as (run, pool):
        run.order(EAST, "coats", 30)
        moves = pool.submit(run.keep_moving, WEST, "byte", until=30, pause=0.05)
        arrived = run.fetch(EAST, "coats", by=30)
        moves.result()
        run.check_nothing_was_raised(spent=0)
        return arrived


def one_after_another():
    with running(LONG, 10, **{f"part{n}": 50_000 for n in range(20)}) as (run, _):
        for bundle in run.sizes:
            run.order(EAST, bundle, 10)
        arrived = max(run.fetch(EAST, bundle, by=10) for bundle in run.sizes)
        run.check_nothing_was_raised(spent=0)
        return arrived


def moving_byte_in_a_burst():
    """Here a piece is short beside a hold, and there's a later deadline that could take some."""
    terms = f"--link {40 * MB} --ceiling {MB // 5} --free 2"
    with running(terms, 10, coats=715 * MB, hats=100 * MB, byte=1) as (run, pool):
        run.order(EAST, "coats", 20)
        coats = pool.submit(run.fetch, EAST, "coats", by=20)
        run.order(NORTH, "hats", 3600)
        pool.submit(run.fetch, NORTH, "hats")
        run.keep_moving(WEST, "byte", until=20, pause=0.005)
        arrived = coats.result()
        run.check_nothing_was_raised(spent=2)
        return arrived


run_checks(
    late_start,
    late_start_beside_another,
    outage,
    after_the_deadline,
    no_interval_to_spare,
    moving_byte,
    one_after_another,
    moving_byte_in_a_burst,
)
