#!/usr/bin/env python3
"""Checks on the built server that a site which is behind holds up nobody's ORDER or CLOSE.

It takes about four minutes and needs a quiet machine, so the gate doesn't run it. After `stet build`:

    PROGRAM=$PWD/tmp/main PORT=7000 slow/behind.py [CHECK ...]
"""
from runs import EAST, MB, NORTH, SHORT, WEST, run_checks, running


def start_slow_west(run, pool, until):
    run.order(WEST, "hats", 30)
    pool.submit(run.drain, WEST, "hats", speed=12 * MB, until=until)


def close_beside_slow_site():
    with running(SHORT, 10, sparse=True, hats=530 * MB, coats=400 * MB, socks=900 * MB) as (run, pool):
        start_slow_west(run, pool, until=45)
        run.order(EAST, "coats", 60)
        run.wait_until(6)
        run.close(EAST, "coats")
        fall = run.reasons()[-1]
        assert (fall["to"], fall["cause"], fall["site"]) == ("20000000", "close", EAST), fall
        run.wait_until(31)
        run.order(NORTH, "socks", 3600)
        run.drain(NORTH, "socks", until=65)
        bill = run.bill()
        assert (bill["cents"], bill["projected_cents"]) == ("80000", "80000"), bill


def order_beside_slow_site():
    for size in 30 * MB, 400 * MB:
        with running(SHORT, 10, sparse=True, hats=530 * MB, coats=size) as (run, pool):
            start_slow_west(run, pool, until=60)
            run.wait_until(6)
            run.order(EAST, "coats", 60)
            assert run.drain(EAST, "coats") <= 60
            assert len(run.reasons()) == (size > 30 * MB), run.reasons()


def order_beside_idle_site():
    with running(SHORT, 10, sparse=True, hats=539 * MB, coats=30 * MB) as (run, _):
        run.order(WEST, "hats", 30)
        run.wait_until(0.6)
        run.order(EAST, "coats", 60)
        run.check_nothing_was_raised(spent=0, ceiling=20 * MB)


def order_beside_late_site():
    with running(SHORT, 10, sparse=True, hats=80 * MB, coats=500 * MB) as (run, pool):
        run.set_speed(WEST, 3 * MB)
        run.order(WEST, "hats", 30)
        pool.submit(run.drain, WEST, "hats", speed=3 * MB, at=2, until=15)
        for at in 4.6, 9, 14.6:
            run.wait_until(at)
            run.order(EAST, "coats", 60)
            run.close(EAST, "coats")


run_checks(close_beside_slow_site, order_beside_slow_site, order_beside_idle_site, order_beside_late_site)
