"""Starts the built server for a script, and speaks its protocol as a site would.

The test runner sets PROGRAM and PORT.
"""
import hashlib
import os
import socket
import subprocess
import time

PORT = int(os.environ["PORT"])
SITES = [f"site{n}" for n in range(4)]
MB = 1_000_000


def start_server(terms):
    tokens = ",".join(f"{site}:the-token-of-{site}" for site in SITES)
    flags = f"--listen 127.0.0.1:{PORT} --bundles bundles --data data --interval 1 {terms}"
    server = subprocess.Popen(
        [os.environ["PROGRAM"], *flags.split()],
        env={**os.environ, "TOKENS": tokens},
        stdout=subprocess.PIPE,
    )
    assert server.stdout.readline().startswith(b"listening"), "the server didn't start"
    return server


def fields(line):
    return dict(word.split("=") for word in line.split() if "=" in word)


class Refused(Exception):
    """A GET ended with this line."""


class Site:
    def __init__(self, name):
        self.stream = socket.create_connection(("127.0.0.1", PORT), timeout=60).makefile("rwb")
        assert self.ask(f"HELLO the-token-of-{name}") == f"OK site={name}"

    def line(self):
        return self.stream.readline().decode().strip()

    def ask(self, request):
        self.stream.write(f"{request}\n".encode())
        self.stream.flush()
        return self.line()

    def listing(self, request):
        count = int(fields(self.ask(request))["lines"])
        return [fields(self.line()) for _ in range(count)]

    def order(self, bundle, seconds):
        deadline = time.strftime("%Y-%m-%dT%H:%M:%SZ", time.gmtime(time.time() + seconds))
        return self.ask(f"ORDER {bundle} {deadline}")

    def pieces(self, bundle, offset, end=""):
        line = self.ask(f"GET {bundle} {offset} {end}")
        while line != "OK":
            if line.startswith("ERR "):
                raise Refused(line)
            if line != "WAIT":
                assert line.startswith("PIECE "), line
                header = fields(line)
                piece = self.stream.read(int(header["size"]))
                assert int(header["offset"]) == offset
                assert hashlib.sha256(piece).hexdigest() == header["sha256"]
                offset += len(piece)
                yield piece
            line = self.line()
