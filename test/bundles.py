#!/usr/bin/env python3
"""Checks what the built server makes of links, folders and files that change on a real disk."""
import itertools
import os
import time
from pathlib import Path

from client import MB, SITES, Refused, Site, start_server

# The files are larger than the sockets' buffers, so a GET is still under way after its first piece.
SIZE = 64 * MB
OLD, NEW = os.urandom(SIZE), os.urandom(SIZE)


def fetch_during(site, name, change):
    """Orders a file and changes it after the first piece. Returns what arrived, and the last line."""
    path = Path("bundles", name)
    path.write_bytes(OLD)
    os.utime(path, (0, 0))  # so that a write changes its time, however coarse the disk's clock is
    assert site.order(name, 3600) == f"OK size={SIZE}"
    pieces = site.pieces(name, 0)
    held = bytearray(next(pieces))
    change(path)
    try:
        for piece in pieces:
            held += piece
    except Refused as refusal:
        return held, str(refusal)
    return held, "OK"


def replace(path):
    """The new file differs only in its bytes and its inode."""
    Path("bundles/.next").write_bytes(NEW)
    os.utime("bundles/.next", (0, 0))
    os.rename("bundles/.next", path)


def overwrite(path):
    with open(path, "r+b") as file:
        file.write(NEW)


def write_version(path, contents):
    time.sleep(0.02)  # The disk's clock ticks every few milliseconds.
    path.write_bytes(contents)
    os.utime(path, (0, 0))


def rename_version(path, contents):
    write_version(path.with_name(".next"), contents)
    path.with_name(".next").rename(path)


def recreate_version(path, contents):
    path.unlink()
    write_version(path, contents)


def resume_after(site, run):
    """Fetches part of a file, publishes new versions in each of those ways, and asks for the rest."""
    path = Path("bundles/published")
    write_version(path, b"old")
    assert site.order(path.name, 3600) == "OK size=3"
    assert list(site.pieces(path.name, 0, 1)) == [b"o"]
    for publish in run:
        publish(path, b"new")
    try:
        reply = list(site.pieces(path.name, 1))
    except Refused as refusal:
        reply = str(refusal)
    assert site.ask(f"CLOSE {path.name}") == "OK"
    return reply


os.makedirs("bundles/folder")
Path("secret").write_text("not a bundle")
Path("bundles/plain").write_text("a bundle")
os.symlink("../secret", "bundles/link-out")
os.symlink("plain", "bundles/link-in")
os.symlink("nowhere", "bundles/link-to-nothing")
os.mkfifo("bundles/pipe")

server = start_server(f"--link {400 * MB} --ceiling {100 * MB} --price 50")
try:
    site = Site(SITES[0])
    for name in ["folder", "link-out", "link-in", "link-to-nothing", "pipe"]:
        assert site.order(name, 3600) == "ERR missing", name
        assert site.ask(f"GET {name} 0") == "ERR missing", name
    assert site.listing("ORDERS") == []

    assert site.order("plain", 3600) == "OK size=8"
    os.remove("bundles/plain")
    os.symlink("../secret", "bundles/plain")
    assert site.ask("GET plain 0") == "ERR missing"

    # A GET that's under way keeps the file that it opened, but the next one can't have it.
    assert fetch_during(site, "replaced", replace) == (OLD, "OK")
    assert site.ask("GET replaced 0") == "ERR changed"
    assert fetch_during(site, "removed", os.remove) == (OLD, "OK")
    assert site.ask("GET removed 0") == "ERR missing"

    for name, change in [("overwritten", overwrite), ("cut", lambda path: os.truncate(path, MB))]:
        held, last_line = fetch_during(site, name, change)
        assert last_line == "ERR changed" and OLD.startswith(held), name

    # However new bytes get under a bundle's name, an order for the old ones gets none of them.
    # Every version has the same size and time, as it may from `cp -p` or a reproducible build.
    ways = [write_version, rename_version, recreate_version]
    runs = [run for count in (1, 2, 3) for run in itertools.product(ways, repeat=count)]
    mixed = [[way.__name__ for way in run] for run in runs if resume_after(site, run) != "ERR changed"]
    assert not mixed, f"{len(mixed)} of {len(runs)} runs went unnoticed: {mixed}"
finally:
    server.kill()
