#!/usr/bin/env python3
"""Runs the built server on real sockets: bad settings, many cabinets at once, junk and a kill.

PLAYS sets how many plays go on one worldwide board.
"""
import bisect
import os
import random
import socket
import subprocess
import sys
import time
from pathlib import Path

sys.dont_write_bytecode = True
sys.path.insert(0, str(Path(__file__).resolve().parent.parent / "demo"))
import cabinet

PLAYS = int(os.environ.get("PLAYS", 30_000))
ADDRESS = ("127.0.0.1", int(os.environ["PORT"]))
COMMAND = [os.environ["PROGRAM"], "--listen", "%s:%d" % ADDRESS, "--venues", "venues.txt"]
KEYS = {venue: os.urandom(32) for venue in range(1, 501)}
MILESTONES = [1, 3] + [step * 10**power for power in range(8) for step in (10, 25, 50)]
IN_FLIGHT = 64

rng = random.Random(1)


def with_server(action):
    began = time.monotonic()
    server = subprocess.Popen(COMMAND, stdout=subprocess.PIPE)
    try:
        assert server.stdout.readline().startswith(b"listening on ")
        print(f"started in {time.monotonic() - began:.1f} s")
        action(server)
    finally:
        server.kill()
        server.wait()


def send_all(plays):
    """Keeps many plays in flight, and sends them again after a silence. Yields each answer."""
    unsent, waiting, last_answer = list(plays), {}, time.monotonic()
    with socket.socket(socket.AF_INET, socket.SOCK_DGRAM) as server:
        server.settimeout(1)
        while unsent or waiting:
            assert time.monotonic() - last_answer < 60, "the server stopped answering"
            while unsent and len(waiting) < IN_FLIGHT:
                play = unsent.pop()
                waiting[play[:3]] = play
                server.sendto(cabinet.encode(KEYS[play.venue], play), ADDRESS)
            try:
                datagram = server.recv(2048)
            except TimeoutError:
                unsent.extend(waiting.values())
                waiting.clear()
                continue
            assert len(datagram) < 480
            reply = cabinet.decode(KEYS[int.from_bytes(datagram[5:9], "big")], datagram)
            if reply.status != "try later" and reply.id in waiting:
                last_answer = time.monotonic()
                yield waiting.pop(reply.id), reply


def check_standing(standing, scores, score):
    """`scores` is the whole board, from lowest to highest."""
    end = bisect.bisect_right(scores, score)
    assert (standing.rank, standing.board_size) == (1 + len(scores) - end, len(scores))
    assert [rival.score for rival in standing.ahead] == scores[end:end + 3]
    assert [rival.score for rival in standing.behind] == scores[max(end - 4, 0):end - 1][::-1]
    goal = max((rank for rank in MILESTONES if rank < standing.rank), default=0)
    assert standing.milestone == goal
    assert standing.points_needed == (scores[-goal] - score if goal else 0)


def random_play(number):
    score = rng.choice([0, rng.randrange(10**5) * 10, rng.randrange(10**7), rng.randrange(10**18)])
    return cabinet.Play(rng.randint(1, len(KEYS)), 1, number, 1_700_000_000, 1, 0, 0, score, b"ANN")


def enter_plays(_server):
    began = time.monotonic()
    for _, reply in send_all(plays):
        assert reply.status in ("entered", "already entered"), reply
    print(f"{PLAYS / (time.monotonic() - began):.0f} plays a second")


def send_junk():
    with socket.socket(socket.AF_INET, socket.SOCK_DGRAM) as stranger:
        for size in [0, 1, 479, 480, 481, 65_507] * 20:
            stranger.sendto((b"PLAY\x01\0\0\0\x01" + rng.randbytes(size))[:size], ADDRESS)
        stranger.settimeout(0.5)
        try:
            raise AssertionError(f"junk got a reply: {stranger.recv(2048)}")
        except TimeoutError:
            pass


def check_boards(server):
    send_junk()
    world, local = sorted(play.score for play in plays), {venue: [] for venue in KEYS}
    for play in sorted(plays, key=lambda play: play.score):
        local[play.venue].append(play.score)
    for play, reply in send_all(rng.sample(plays, min(PLAYS, 5_000))):
        assert (reply.status, reply.season) == ("already entered", (2023, 4)), reply
        check_standing(reply.world, world, play.score)
        check_standing(reply.local, local[play.venue], play.score)

    assert cabinet.send(ADDRESS, KEYS[plays[0].venue], plays[0]).status == "already entered"
    server.terminate()
    assert server.wait(30) == 0


Path("venues.txt").write_text("# A comment\n1 not-a-key\n")
refused = subprocess.run(COMMAND, capture_output=True, text=True, timeout=30)
assert refused.returncode == 2 and "line 2" in refused.stderr and "not-a-key" not in refused.stderr

Path("venues.txt").write_text("".join(f"{venue} {key.hex()}\n" for venue, key in KEYS.items()))
plays = [random_play(number) for number in range(PLAYS)]
with_server(enter_plays)  # This ends with a kill.
with_server(check_boards)
