"""Starts the built server for a script, and sends it requests."""
import contextlib
import os
import socket
import subprocess
import sys
import tempfile
import time
from pathlib import Path

PROJECT = Path(__file__).resolve().parent.parent
sys.path.insert(0, str(PROJECT / "demo"))
import cabinet

PROGRAM = os.environ.get("PROGRAM", PROJECT / "tmp" / "main")
ADDRESS = ("127.0.0.1", int(os.environ.get("PORT", 9000)))
KEYS = {venue: os.urandom(32) for venue in range(1, 501)}


def play(venue, number, score=100, initials=b"BBB"):
    return cabinet.Play(venue, 1, number, 1_700_000_000, 1, 0, 0, score, initials)


SAVED = play(1, 1, 500, b"AAA")
TABLE = cabinet.Query(1, 1, 0, 2023, 4, 1, 0, 0, world=1, players=0, position=1, rows=0)


def signed(request, version=1):
    return cabinet.encode(KEYS[request.venue], request, version)


def read_reply(datagram):
    return cabinet.decode(KEYS[int.from_bytes(datagram[5:9], "big")], datagram)


def ask(request, tries=5):
    return cabinet.send(ADDRESS, KEYS[request.venue], request, tries)


def enter(*plays):
    for request in plays:
        assert ask(request).world, request


def connect():
    server = socket.socket(socket.AF_INET, socket.SOCK_DGRAM)
    server.connect(ADDRESS)
    return server


def statuses(server, seconds):
    """Yields the status of each reply that arrives in that time."""
    end = time.monotonic() + seconds
    with contextlib.suppress(TimeoutError):
        while (left := end - time.monotonic()) > 0:
            server.settimeout(left)
            datagram = server.recv(512)
            yield read_reply(datagram).status


def server_command(port=ADDRESS[1], venues="venues.txt"):
    return [PROGRAM, "--listen", f"{ADDRESS[0]}:{port}", "--venues", venues]


@contextlib.contextmanager
def server_folder():
    """Yields a folder to run the server in, which has the venues file and no data yet."""
    with tempfile.TemporaryDirectory() as folder:
        lines = [f"{venue} {key.hex()}\n" for venue, key in KEYS.items()]
        Path(folder, "venues.txt").write_text("".join(lines))
        yield folder


@contextlib.contextmanager
def running_server(folder, stderr=None, **environment):
    """Yields the server's process once it's listening, and kills it afterward."""
    with subprocess.Popen(server_command(), cwd=folder, env=os.environ | environment,
                          stdout=subprocess.PIPE, stderr=stderr) as process:
        try:
            assert process.stdout.readline().startswith(b"listening on ")
            yield process
        finally:
            process.kill()


@contextlib.contextmanager
def fresh_server(*plays, stderr=None):
    """Yields the process of a server that has just these plays."""
    with server_folder() as folder, running_server(folder, stderr) as process:
        enter(*plays)
        yield process
