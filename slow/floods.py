#!/usr/bin/env python3
"""Replays plays that can't be saved at the built server, and checks that another venue is served.

It needs Linux and two idle cores, and takes about two minutes.
"""
import itertools
import multiprocessing
import os
import random
import resource
import sys
import time
from pathlib import Path
from subprocess import DEVNULL

sys.dont_write_bytecode = True
sys.path.insert(0, str(Path(__file__).resolve().parent.parent / "test"))
from harness import (SAVED, TABLE, ask, connect, enter, fresh_server, play, running_server,
                     server_folder, signed, statuses)

FLOOD_RATE = 100_000
PROBES = 200
REPLAYS = {
    "one play": [play(5, 1)],
    "500 plays": [play(5, number) for number in range(500)],
    "a play from each of 299 venues": [play(venue, 10**9) for venue in range(2, 301)],
}

rng = random.Random(1)


def flood(datagrams, seconds):
    in_turn, began, sent = itertools.cycle(datagrams), time.monotonic(), 0
    with connect() as server:
        while (elapsed := time.monotonic() - began) < seconds:
            if sent < elapsed * FLOOD_RATE:
                for datagram in itertools.islice(in_turn, 50):
                    server.send(datagram)
                sent += 50
    assert sent > 0.95 * FLOOD_RATE * seconds, "this machine can't send fast enough"


def answers_under(datagrams):
    """Counts venue 1's tables and resends that are answered, from a flood's fourth second."""
    flooder = multiprocessing.Process(target=flood, args=(datagrams, 8))
    flooder.start()
    time.sleep(3)
    answers = []
    with connect() as server:
        for request in [TABLE, SAVED] * PROBES:
            server.send(signed(request))
            answers += statuses(server, 0.01)
        answers += statuses(server, 0.5)
    flooder.join()
    assert flooder.exitcode == 0
    return answers.count("listed"), answers.count("already entered")


def is_harmless(title, plays):
    datagrams = [signed(replayed) for replayed in plays]
    size = ask(TABLE).board_size
    spoiled = answers_under([datagram[:-32] + bytes(32) for datagram in datagrams])
    replayed = answers_under(datagrams)
    print(f"{title}: {replayed} of {PROBES} tables and resends, and {spoiled} if wrongly signed")
    assert ask(TABLE).board_size == size, "a replayed play was saved"
    return all(count >= usual - PROBES // 40 for count, usual in zip(replayed, spoiled))


def fill_memory():
    numbers = itertools.count()
    with connect() as server:
        while True:
            for number in itertools.islice(numbers, 64):
                score, initials = rng.randrange(10**9), b"%03d" % rng.randrange(1000)
                server.send(signed(play(rng.randint(11, 300), number, score, initials)))
            if "try later" in itertools.islice(statuses(server, 1), 64):
                return


def check_replays(fault, process):
    """The server gets one processor, so that a spare one doesn't hide what failed saves cost."""
    for thread in os.listdir(f"/proc/{process.pid}/task"):
        os.sched_setaffinity(int(thread), [min(os.sched_getaffinity(0))])
    return [is_harmless(f"{fault}, {title}", plays) for title, plays in REPLAYS.items()]


def main():
    with server_folder() as folder:
        with running_server(folder, stderr=DEVNULL, STET_MEMORY="64M"):
            enter(SAVED)
            fill_memory()
        # At the same limit, a play might fit into memory that the other requests had held.
        with running_server(folder, stderr=DEVNULL, STET_MEMORY="58M") as process:
            results = check_replays("full memory", process)
    with fresh_server(SAVED, stderr=DEVNULL) as process:
        resource.prlimit(process.pid, resource.RLIMIT_FSIZE, (0, 0))
        results += check_replays("failing writes", process)
    assert all(results), "a replay crowded out another venue"


if __name__ == "__main__":
    main()
