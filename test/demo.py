#!/usr/bin/env python3
"""Checks what the demo cabinet sends, what it refuses to send, and what it prints."""
import select
import socket
import subprocess
import sys

sys.dont_write_bytecode = True
from harness import ADDRESS, KEYS, cabinet, fresh_server, play

COMMAND = [sys.executable, cabinet.__file__, "--port", str(ADDRESS[1]), "--key", KEYS[1].hex()]


def listen():
    server = socket.socket(socket.AF_INET, socket.SOCK_DGRAM)
    server.bind(ADDRESS)
    return server


def run_demo(arguments):
    return subprocess.run(COMMAND + arguments, capture_output=True, text=True, timeout=60)


def lines_shown(arguments):
    run = run_demo(arguments.split())
    assert run.returncode == 0, run
    return run.stdout.splitlines()


def check_refused(culprit, arguments):
    with listen() as server:
        run = run_demo(arguments)
        assert not select.select([server], [], [], 0)[0], f"{arguments} sent a datagram"
    assert run.returncode != 0 and "Traceback" not in run.stderr, (arguments, run.stderr)
    assert culprit in run.stderr.splitlines()[-1], (arguments, run.stderr)


def check_examples():
    for culprit, arguments in [
        ("initials", "ANNA 900"),
        ("initials", "ABCÉ 5"),
        ("initials", "É 5"),
        ("score", "ANN -5"),
        ("score", "ANN 18446744073709551616"),
        ("continues", "ANN 5 --continues 65536"),
        ("port", "ANN 5 --port 70000"),
        ("position", "--table plays --position -1"),
        ("season", "--table plays --season 70000 1"),
    ]:
        check_refused(culprit, arguments.split())
    with fresh_server():
        for arguments, rank in [("ANN 900", "1 of 1"), ("CY 0", "2 of 2")]:
            shown = lines_shown(arguments)
            assert f"Worldwide: rank {rank}" in shown, shown


def check_sent(arguments, at, expected):
    with listen() as server, subprocess.Popen(COMMAND + arguments) as demo:
        try:
            server.settimeout(60)
            assert server.recv(512)[at:].startswith(expected), arguments
        finally:
            demo.kill()


def check_numbers():
    """Tries both sides of each end of every field. Their offsets and sizes are README.md's."""
    for name, arguments, at, size in [
        ("venue", "ANN 5 --venue {}", 5, 4),
        ("cabinet", "ANN 5 --cabinet {}", 9, 4),
        ("number", "ANN 5 --number {}", 13, 8),
        ("game", "ANN 5 --game {}", 29, 4),
        ("difficulty", "ANN 5 --difficulty {}", 33, 4),
        ("continues", "ANN 5 --continues {}", 37, 2),
        ("score", "ANN {}", 39, 8),
        ("season", "--table plays --season {} 1", 21, 2),
        ("season", "--table plays --season 2027 {}", 23, 1),
        ("position", "--table plays --position {}", 36, 8),
    ]:
        for number in [0, 256**size - 1]:
            check_sent(arguments.format(number).split(), at, number.to_bytes(size, "big"))
        for number in [-1, 256**size, "x"]:
            check_refused(name, arguments.format(number).split())
    for name, value in [("port", 0), ("port", 65_536), ("rows", -1), ("rows", 21), ("host", "::1")]:
        check_refused(name, ["--table", "plays", f"--{name}", str(value)])


def check_initials():
    for initials in ["", "A", " a", "~ ~"]:
        check_sent([initials, "5"], 47, initials.encode().ljust(3))
    for initials in ["ANN ", "A\x1f", "A\x7f", "AÉ", "ANÉ", b"\xff"]:
        check_refused("initials", [initials, "5"])


def check_failures():
    with fresh_server():
        for arguments, message in [("ANN 1000000000000000000", "invalid"),
                                   (f"ANN 5 --key {KEYS[2].hex()}", "no answer")]:
            run = run_demo(arguments.split())
            assert (run.returncode, run.stdout, run.stderr) == (1, "", f"{message}\n"), run


def check_personal_best():
    with fresh_server():
        assert "Personal best: 900, set by this game" in lines_shown("--player ANN 900")
        shown = lines_shown("--player ANN 100")
        assert "Personal best: 900" in shown and "Here: rank 1 of 1" in shown, shown
        own_rows = [line.split()[:3] for line in shown if line.endswith("<- you")]
        assert own_rows == [["1", "ANN", "900"]] * 2, shown


def check_tables():
    # These are in the board's order. They tie in pairs, with scores from 18 digits down to 0.
    size = 1_200
    board = [play(1 + at // 3, at, (size - 1 - at) // 2 * 10**15, b"%03d" % (at % 1000))
             for at in range(size)]
    with fresh_server(*board):
        for skipped, rows in [(0, 0), (0, 5), (0, 13), (0, 20), (size - 15, 20), (size, 20)]:
            shown = lines_shown(
                f"--table plays --world --season 2023 4 --position {skipped + 1} --rows {rows}")
            expected = [[row.initials.decode(), f"{row.score:,}"]
                        for row in board[skipped:skipped + (rows or 10)]]
            assert [line.split()[1:3] for line in shown[2:]] == expected, shown


check_numbers()
check_initials()
check_examples()
check_failures()
check_personal_best()
check_tables()
