#!/usr/bin/env python3
"""Runs the built server on real sockets, disk and time, with intervals of one second.

How much is sent in each second depends on the machine, so this checks only what has to hold at any
speed.
"""
import os
import time
from concurrent.futures import ThreadPoolExecutor

from client import MB, SITES, Site, fields, start_server

FREE = 3
TERMS = f"--free {FREE} --link {20 * MB} --ceiling {2 * MB} --price 50"


def check_bill(site, month):
    """Checks the month's bill against its sorted intervals, and returns their total."""
    volumes = [int(row["bytes"]) for row in site.listing(f"INTERVALS {month} 0")]
    bill = fields(site.ask(f"BILL {month}"))
    level = (sorted(volumes, reverse=True) + [0] * (FREE + 1))[FREE]
    assert int(bill["level"]) == level <= int(bill["ceiling"]), (bill, volumes)
    assert int(bill["spent"]) == sum(volume > int(bill["ceiling"]) for volume in volumes)
    added = sum(int(row["added_cents"]) for row in site.listing(f"WHY {month} 0"))
    assert int(bill["projected_cents"]) == 800 + added
    return sum(volumes)


def this_month():
    return time.strftime("%Y-%m", time.gmtime())


os.mkdir("bundles")
pictures = os.urandom(20 * MB)
with open("bundles/pictures", "wb") as file:
    file.write(pictures)

first_month = this_month()
server = start_server(TERMS)
try:
    # Four copies in nine seconds need every free interval, and a raise as well.
    for name in SITES:
        assert Site(name).order("pictures", 9) == f"OK size={len(pictures)}"

    held = {name: bytearray() for name in SITES}
    for piece in Site(SITES[0]).pieces("pictures", 0):
        held[SITES[0]] += piece
        if len(held[SITES[0]]) > 3 * MB:
            break

    server.kill()
    server.wait()
    server = start_server(TERMS)

    def finish(name):
        for piece in Site(name).pieces("pictures", len(held[name])):
            held[name] += piece
        assert held[name] == pictures

    with ThreadPoolExecutor(len(SITES)) as pool:
        list(pool.map(finish, SITES))

    site = Site(SITES[0])
    recorded = sum(check_bill(site, month) for month in {first_month, this_month()})
    assert recorded >= len(SITES) * len(pictures)

    server.terminate()
    assert server.wait(20) == 0, "the server didn't stop cleanly"
finally:
    server.kill()
