#!/usr/bin/env python3
"""Checks on the built server that a CLOSE gives back a raise.

It needs a quiet machine, so the gate doesn't run it. Falls at the end of a month are tested in
src/falls.tests. After `stet build`:

    PROGRAM=$PWD/tmp/main PORT=7000 slow/falls.py [CHECK ...]
"""
from runs import EAST, MB, SHORT, WEST, Site, run_checks, running


def check_ceilings(run, *ceilings):
    """Checks that WHY goes through those ceilings, and that it adds up to the bill."""
    bill, reasons = run.bill(), run.reasons()
    steps = [(int(reason["from"]), int(reason["to"])) for reason in reasons]
    assert steps == list(zip((2 * MB, *ceilings), ceilings)), reasons
    assert int(bill["ceiling"]) == ceilings[-1], bill
    assert int(bill["projected_cents"]) == 80_000 + sum(int(reason["added_cents"]) for reason in reasons)


def mistyped():
    with running(SHORT, 1, coats=170 * MB, hats=10 * MB) as (run, _):
        run.order(EAST, "coats", 10)
        run.close(EAST, "coats")
        run.order(WEST, "hats", 3600)
        run.fetch(WEST, "hats")
        check_ceilings(run, 16_571_429, 2 * MB)
        assert max(run.volumes()) <= 2 * MB


def raised_again():
    with running(SHORT, 1, coats=82 * MB, hats=14 * MB) as (run, _):
        run.order(EAST, "coats", 10)
        run.order(WEST, "hats", 10)
        run.close(EAST, "coats")
        run.close(WEST, "hats")
        run.order(EAST, "coats", 10)
        check_ceilings(run, 4 * MB, 6 * MB, 2 * MB, 4 * MB)


def still_needed():
    with running(SHORT, 1, coats=82 * MB, hats=14 * MB, socks=MB) as (run, _):
        run.order(WEST, "hats", 10)
        run.order(EAST, "coats", 10)
        run.order(WEST, "socks", 3600)
        run.close(WEST, "socks")
        run.close(WEST, "hats")
        run.fetch(EAST, "coats", by=10)
        check_ceilings(run, 6 * MB, 4 * MB)


def at_a_speed():
    with running(SHORT, 1, coats=30 * MB, hats=55 * MB) as (run, _):
        run.set_speed(EAST, 3 * MB)
        run.order(EAST, "coats", 12)
        run.order(WEST, "hats", 12)
        run.close(WEST, "hats")
        run.fetch(EAST, "coats", by=12)
        check_ceilings(run, 2_433_334, 3_444_445, 2_433_334)


def moved_deadline():
    with running(SHORT, 1, coats=82 * MB) as (run, _):
        run.order(EAST, "coats", 10)
        run.order(EAST, "coats", 3600)
        assert Site(EAST).ask("CLOSE hats") == "ERR unordered"
        check_ceilings(run, 4 * MB)
        run.close(EAST, "coats")
        check_ceilings(run, 4 * MB, 2 * MB)


def new_options():
    with running(SHORT, 1, coats=82 * MB) as (run, _):
        run.order(EAST, "coats", 10)
        run.restart(f"--ceiling {MB}")
        run.wait_until(3)
        run.close(EAST, "coats")
        check_ceilings(run, 4 * MB, 2 * MB)
        reasons = run.reasons()
        run.restart(f"--ceiling {MB}")
        check_ceilings(run, 4 * MB, 2 * MB)
        assert run.reasons() == reasons


run_checks(mistyped, raised_again, still_needed, at_a_speed, moved_deadline, new_options)
