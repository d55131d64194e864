#!/usr/bin/env python3
"""Checks on the built server that a 10-gigabit link promises no more than one download can take.

It takes about two minutes, on a quiet machine that can send 400 MB a second, so the gate doesn't
run it. After `stet build`:

    PROGRAM=$PWD/tmp/main PORT=7000 slow/fast_link.py [CHECK ...]
"""
from runs import EAST, MB, Site, run_checks, running

FAST = f"--link {1250 * MB} --ceiling {125 * MB} --free 3"


def held_to_max_speed():
    with running(FAST, 10, sparse=True, hats=40_000 * MB, coats=19_000 * MB) as (run, _):
        assert run.ask_to_order(Site(EAST), "hats", 100) == "ERR late"
        run.set_speed(EAST, 1250 * MB)
        assert run.ask_to_order(Site(EAST), "hats", 100) == "ERR late"
        run.order(EAST, "coats", 100)
        arrived = run.drain(EAST, "coats")
        assert arrived <= 100, arrived
        assert max(run.volumes()) <= 4_000 * MB and not run.reasons(), run.volumes()
        return arrived


def max_speed_as_high_as_the_link():
    with running(f"{FAST} --max-speed {1250 * MB}", 10, sparse=True, coats=40_000 * MB) as (run, _):
        run.order(EAST, "coats", 100)
        run.check_nothing_was_raised(spent=0, ceiling=1250 * MB)


run_checks(held_to_max_speed, max_speed_as_high_as_the_link)
