#!/usr/bin/env python3
"""Runs the built server on real sockets: many cabinets at once, junk and a kill.

PLAYS sets how many plays go on one worldwide board.
"""
import bisect
import os
import random
import socket
import sys
import time

sys.dont_write_bytecode = True
from harness import ADDRESS, KEYS, ask, cabinet, read_reply, running_server, server_folder, signed

PLAYS = int(os.environ.get("PLAYS", 30_000))
MILESTONES = [1, 3] + [step * 10**power for power in range(8) for step in (10, 25, 50)]
IN_FLIGHT = 64

rng = random.Random(1)


def send_all(requests, version=1):
    """Keeps many requests in flight, and sends them again after a silence. Yields each answer."""
    unsent, waiting, last_answer = list(requests), {}, time.monotonic()
    with socket.socket(socket.AF_INET, socket.SOCK_DGRAM) as server:
        server.settimeout(1)
        while unsent or waiting:
            assert time.monotonic() - last_answer < 60, "the server stopped answering"
            while unsent and len(waiting) < IN_FLIGHT:
                request = unsent.pop()
                waiting[request[:3]] = request
                server.sendto(signed(request, version), ADDRESS)
            try:
                datagram = server.recv(2048)
            except TimeoutError:
                unsent.extend(waiting.values())
                waiting.clear()
                continue
            assert len(datagram) < 480
            reply = read_reply(datagram)
            if reply.status != "try later" and reply.id in waiting:
                last_answer = time.monotonic()
                yield waiting.pop(reply.id), reply


def check_standing(standing, scores, score):
    """`scores` is the whole board, from lowest to highest."""
    end = bisect.bisect_right(scores, score)
    assert (standing.rank, standing.board_size) == (1 + len(scores) - end, len(scores))
    assert [rival.score for rival in standing.ahead] == scores[end:end + 3]
    assert [rival.score for rival in standing.behind] == scores[max(end - 4, 0):end - 1][::-1]
    goal = max((rank for rank in MILESTONES if rank < standing.rank), default=0)
    assert standing.milestone == goal
    assert standing.points_needed == (scores[-goal] - score if goal else 0)


def random_play(number):
    score = rng.choice([0, rng.randrange(10**5) * 10, rng.randrange(10**7), rng.randrange(10**18)])
    venue, initials = rng.randint(1, len(KEYS)), b"%03d" % rng.randrange(20)
    played_at = 1_700_000_000 + rng.randrange(2)
    return cabinet.Play(venue, 1, number, played_at, 1, 0, 0, score, initials)


def enter_plays():
    began = time.monotonic()
    for _, reply in send_all(plays):
        assert reply.status in ("entered", "already entered"), reply
    print(f"{PLAYS / (time.monotonic() - began):.0f} plays a second")


def send_junk():
    with socket.socket(socket.AF_INET, socket.SOCK_DGRAM) as stranger:
        for size in [0, 1, 479, 480, 481, 65_507] * 20:
            stranger.sendto((b"PLAY\x01\0\0\0\x01" + rng.randbytes(size))[:size], ADDRESS)
        stranger.settimeout(0.5)
        try:
            raise AssertionError(f"junk got a reply: {stranger.recv(2048)}")
        except TimeoutError:
            pass


def check_standings(board, bests=None):
    """`board` is the world's, in order. If it's one of players, `bests` has each player's row."""
    world, local = [play.score for play in reversed(board)], {venue: [] for venue in KEYS}
    for play in reversed(board):
        local[play.venue].append(play.score)
    for play, reply in send_all(rng.sample(plays, min(PLAYS, 5_000)), version=2 if bests else 1):
        assert (reply.status, reply.season) == ("already entered", (2023, 4)), reply
        ranked = bests[play.venue, play.initials] if bests else play
        assert reply.best == ((ranked.score, ranked == play) if bests else None)
        check_standing(reply.world, world, ranked.score)
        check_standing(reply.local, local[play.venue], ranked.score)


def page_length(query):
    return min(query.rows or 10, 13)


def check_table(board, of_players):
    """Reads the whole of the world's table in tens, and again in pages of mixed lengths."""
    rows, ranks = [], {}
    for position, play in enumerate(board, 1):
        rank = ranks.setdefault(play.score, position)
        rows.append((play.initials, play.score, rank, play.venue, play.played_at))
    queries = []
    for lengths in ([0], range(21)):
        position = 1
        while position <= len(board) + 13:
            query = cabinet.Query(rng.randint(1, len(KEYS)), 1, len(queries), 2023, 4, 1, 0, 0, 1,
                                  of_players, position, rng.choice(lengths))
            queries.append(query)
            position += page_length(query)
    for query, reply in send_all(queries):
        skipped = query.position - 1
        assert reply.board_size == len(board), reply
        assert reply.rows == rows[skipped:skipped + page_length(query)], query


def check_boards():
    send_junk()
    board, bests = sorted(plays, key=lambda play: (-play.score, play.played_at, play[:3])), {}
    for play in board:
        bests.setdefault((play.venue, play.initials), play)
    check_standings(board)
    check_standings(list(bests.values()), bests)
    check_table(board, of_players=False)
    check_table(list(bests.values()), of_players=True)

    assert ask(plays[0]).status == "already entered"


plays = [random_play(number) for number in range(PLAYS)]
with server_folder() as folder:
    with running_server(folder):
        enter_plays()
    killed_at = time.monotonic()
    with running_server(folder) as process:
        print(f"restarted in {time.monotonic() - killed_at:.1f} s")
        check_boards()
        process.terminate()
        assert process.wait(30) == 0
