#!/usr/bin/env python3
"""Checks that the demo cabinet sends just what it was given, or else refuses and sends nothing."""
import select
import socket
import subprocess
import sys

sys.dont_write_bytecode = True
from harness import ADDRESS, KEYS, cabinet, fresh_server

COMMAND = [sys.executable, cabinet.__file__, "--port", str(ADDRESS[1]), "--key", KEYS[1].hex()]


def listen():
    server = socket.socket(socket.AF_INET, socket.SOCK_DGRAM)
    server.bind(ADDRESS)
    return server


def check_refused(culprit, arguments):
    with listen() as server:
        run = subprocess.run(COMMAND + arguments, capture_output=True, text=True, timeout=60)
        assert not select.select([server], [], [], 0)[0], f"{arguments} sent a datagram"
    assert run.returncode != 0 and "Traceback" not in run.stderr, (arguments, run.stderr)
    assert culprit in run.stderr.splitlines()[-1], (arguments, run.stderr)


def check_examples():
    for culprit, arguments in [
        ("initials", "ANNA 900"),
        ("initials", "ABCÉ 5"),
        ("initials", "É 5"),
        ("score", "ANN -5"),
        ("score", "ANN 18446744073709551616"),
        ("continues", "ANN 5 --continues 65536"),
        ("port", "ANN 5 --port 70000"),
        ("position", "--table plays --position -1"),
        ("season", "--table plays --season 70000 1"),
    ]:
        check_refused(culprit, arguments.split())
    with fresh_server():
        for arguments, rank in [("ANN 900", "1 of 1"), ("CY 0", "2 of 2")]:
            shown = subprocess.check_output(COMMAND + arguments.split(), text=True, timeout=60)
            assert f"Worldwide: rank {rank}\n" in shown, shown


check_examples()
