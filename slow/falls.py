#!/usr/bin/env python3
"""Runs the owner's cases of giving back a raise on the built server, at full size.

It needs a quiet machine, so the gate doesn't run it. The case at the end of a month is in
src/falls.tests. After `stet build`:

    PROGRAM=$PWD/tmp/main PORT=7000 slow/falls.py
"""
from runs import EAST, MB, SHORT, WEST, Site, fields, running, start_server


def close(site, bundle):
    assert Site(site).ask(f"CLOSE {bundle}") == "OK"


def check_ceilings(*ceilings):
    """Checks that WHY goes through those ceilings, and that it adds up to the bill."""
    bill, reasons = fields(Site(EAST).ask("BILL")), Site(EAST).listing("WHY")
    steps = [(int(reason["from"]), int(reason["to"])) for reason in reasons]
    assert steps == list(zip((2 * MB, *ceilings), ceilings)), reasons
    assert int(bill["ceiling"]) == ceilings[-1], bill
    assert int(bill["projected_cents"]) == 80_000 + sum(int(reason["added_cents"]) for reason in reasons)


def restart(run, terms):
    run.server.kill()
    run.server.wait()
    run.server = start_server(terms)


def mistyped():
    with running(SHORT, 1, coats=170 * MB, hats=10 * MB) as (run, _):
        run.order(EAST, "coats", 10)
        close(EAST, "coats")
        run.order(WEST, "hats", 3600)
        run.fetch(WEST, "hats")
        check_ceilings(16_571_429, 2 * MB)
        assert all(int(row["bytes"]) <= 2 * MB for row in Site(EAST).listing("INTERVALS"))


def raised_again():
    with running(SHORT, 1, coats=82 * MB, hats=14 * MB) as (run, _):
        run.order(EAST, "coats", 10)
        run.order(WEST, "hats", 10)
        close(EAST, "coats")
        close(WEST, "hats")
        run.order(EAST, "coats", 10)
        check_ceilings(4 * MB, 6 * MB, 2 * MB, 4 * MB)


def still_needed():
    with running(SHORT, 1, coats=82 * MB, hats=14 * MB, socks=MB) as (run, _):
        run.order(WEST, "hats", 10)
        run.order(EAST, "coats", 10)
        run.order(WEST, "socks", 3600)
        close(WEST, "socks")
        close(WEST, "hats")
        run.fetch(EAST, "coats", by=10)
        check_ceilings(6 * MB, 4 * MB)


def at_a_speed():
    with running(SHORT, 1, coats=30 * MB, hats=55 * MB) as (run, _):
        assert Site(EAST).ask(f"SPEED {3 * MB}") == f"OK speed={3 * MB}"
        run.order(EAST, "coats", 12)
        run.order(WEST, "hats", 12)
        close(WEST, "hats")
        run.fetch(EAST, "coats", by=12)
        check_ceilings(2_433_334, 3_444_445, 2_433_334)


def moved_deadline():
    with running(SHORT, 1, coats=82 * MB) as (run, _):
        run.order(EAST, "coats", 10)
        run.order(EAST, "coats", 3600)
        assert Site(EAST).ask("CLOSE hats") == "ERR unordered"
        check_ceilings(4 * MB)
        close(EAST, "coats")
        check_ceilings(4 * MB, 2 * MB)


def new_options():
    with running(SHORT, 1, coats=82 * MB) as (run, _):
        run.order(EAST, "coats", 10)
        restart(run, f"{run.terms} --ceiling {MB}")
        run.wait_until(3)
        close(EAST, "coats")
        check_ceilings(4 * MB, 2 * MB)
        reasons = Site(EAST).listing("WHY")
        restart(run, f"{run.terms} --ceiling {MB}")
        check_ceilings(4 * MB, 2 * MB)
        assert Site(EAST).listing("WHY") == reasons


for case in mistyped, raised_again, still_needed, at_a_speed, moved_deadline, new_options:
    case()
    print(f"{case.__name__}: passed", flush=True)
