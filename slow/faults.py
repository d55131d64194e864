#!/usr/bin/env python3
"""Runs the owner's cases of a slow site and a fast link on the built server, at full size.

It takes about six minutes, on a quiet machine that can send 400 MB a second, so the gate doesn't
run it. The cases at the end of a month are in the tests. After `stet build`:

    PROGRAM=$PWD/tmp/main PORT=7000 slow/faults.py [CASE...]
"""
import sys
import time

from runs import EAST, MB, NORTH, SHORT, WEST, Site, fields, running

FAST = f"--link {1250 * MB} --ceiling {125 * MB} --free 3"


def order(run, site, bundle, size, due):
    """Orders a bundle of zeros, which takes up no disk."""
    with open(f"bundles/{bundle}", "wb") as file:
        file.truncate(size)
    return run.ask_to_order(Site(site), bundle, due)


def place(run, site, bundle, size, due):
    reply = order(run, site, bundle, size, due)
    assert reply == f"OK size={size}", (run.now(), reply)


def drain(run, site, bundle, speed=None, at=0, until=3600):
    """Throws the pieces away as they come, and returns when the last one did."""
    run.wait_until(at)
    connection, room = Site(site), memoryview(bytearray(1 << 20))
    line = connection.ask(f"GET {bundle} 0")
    while line != "OK" and run.now() < until:
        if line != "WAIT":
            size = connection.stream.readinto(room[: int(fields(line)["size"])])
            time.sleep(size / speed if speed else 0)
        line = connection.line()
    return run.now()


def close(site, bundle):
    assert Site(site).ask(f"CLOSE {bundle}") == "OK"


def bill():
    return fields(Site(EAST).ask("BILL"))


def start_slow_west(run, pool, until):
    place(run, WEST, "hats", 530 * MB, 30)
    pool.submit(drain, run, WEST, "hats", speed=12 * MB, until=until)


def close_beside_slow_site():
    with running(SHORT, 10) as (run, pool):
        start_slow_west(run, pool, until=45)
        place(run, EAST, "coats", 400 * MB, 60)
        run.wait_until(6)
        close(EAST, "coats")
        fall = Site(EAST).listing("WHY")[-1]
        assert (fall["to"], fall["cause"], fall["site"]) == ("20000000", "close", EAST), fall
        run.wait_until(31)
        place(run, NORTH, "socks", 900 * MB, 3600)
        drain(run, NORTH, "socks", until=65)
        assert (bill()["cents"], bill()["projected_cents"]) == ("80000", "80000"), bill()


def order_beside_slow_site():
    for size in 30 * MB, 400 * MB:
        with running(SHORT, 10) as (run, pool):
            start_slow_west(run, pool, until=60)
            run.wait_until(6)
            place(run, EAST, "coats", size, 60)
            assert drain(run, EAST, "coats") <= 60
            assert len(Site(EAST).listing("WHY")) == (size > 30 * MB), Site(EAST).listing("WHY")


def order_beside_idle_site():
    with running(SHORT, 10) as (run, _):
        place(run, WEST, "hats", 539 * MB, 30)
        run.wait_until(0.6)
        place(run, EAST, "coats", 30 * MB, 60)
        run.check_bill(spent=0, ceiling=20 * MB)


def order_beside_late_site():
    with running(SHORT, 10) as (run, pool):
        assert Site(WEST).ask(f"SPEED {3 * MB}") == f"OK speed={3 * MB}"
        place(run, WEST, "hats", 80 * MB, 30)
        pool.submit(drain, run, WEST, "hats", speed=3 * MB, at=2, until=15)
        for at in 4.6, 9, 14.6:
            run.wait_until(at)
            place(run, EAST, "coats", 500 * MB, 60)
            close(EAST, "coats")


def fast_link():
    with running(FAST, 10) as (run, _):
        assert order(run, EAST, "coats", 40_000 * MB, 100) == "ERR late"
        assert Site(EAST).ask(f"SPEED {1250 * MB}") == f"OK speed={1250 * MB}"
        assert order(run, EAST, "coats", 40_000 * MB, 100) == "ERR late"
        place(run, EAST, "coats", 19_000 * MB, 100)
        assert drain(run, EAST, "coats") <= 100
        volumes = [int(row["bytes"]) for row in Site(EAST).listing("INTERVALS")]
        assert max(volumes) <= 4_000 * MB and not Site(EAST).listing("WHY"), volumes

    with running(f"{FAST} --max-speed {1250 * MB}", 10) as (run, _):
        place(run, EAST, "coats", 40_000 * MB, 100)
        run.check_bill(spent=0, ceiling=1250 * MB)


for case in (
    close_beside_slow_site,
    order_beside_slow_site,
    order_beside_idle_site,
    order_beside_late_site,
    fast_link,
):
    if case.__name__ in sys.argv or len(sys.argv) == 1:
        case()
        print(f"{case.__name__}: passed", flush=True)
