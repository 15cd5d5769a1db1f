#!/usr/bin/env python3
"""A cabinet to try the server with. It sends one play, and prints where it stands."""
import argparse
import hmac
import io
import socket
import struct
import sys
import time
from collections import namedtuple

Play = namedtuple("Play", "venue cabinet number played_at game difficulty continues score initials")
Reply = namedtuple("Reply", "id server_time status season local world")
Standing = namedtuple("Standing", "rank board_size milestone points_needed ahead behind")
Rival = namedtuple("Rival", "initials score rank points_to_pass")

STATUSES = ["entered", "already entered", "number taken", "wrong clock", "invalid", "try later"]


def encode(key, play):
    message = struct.pack(">4sBIIQQIIHQ3s398x", b"PLAY", 1, *play)
    return message + hmac.digest(key, message, "sha256")


def decode(key, datagram):
    """Returns none unless the datagram is a reply that's signed with this key."""
    message, signature = datagram[:-32], datagram[-32:]
    is_signed = hmac.compare_digest(signature, hmac.digest(key, message, "sha256"))
    if not is_signed or not message.startswith(b"RANK\x01"):
        return None
    fields = io.BytesIO(message[5:])

    def read(layout):
        return struct.unpack(layout, fields.read(struct.calcsize(layout)))

    def rivals():
        return [Rival(*read(">3sQQQ")) for _ in range(*read(">B"))]

    def standing():
        return Standing(*read(">QQQQ"), rivals(), rivals())

    play_id = read(">IIQ")
    server_time, code = read(">QB")
    standings = (read(">HB"), standing(), standing()) if code <= 1 else (None, None, None)
    return Reply(play_id, server_time, STATUSES[code], *standings)


def send(address, key, play, tries=5):
    """Sends the play once a second until it's answered. Returns none if it never is."""
    with socket.socket(socket.AF_INET, socket.SOCK_DGRAM) as server:
        server.settimeout(1)
        for _ in range(tries):
            server.sendto(encode(key, play), address)
            try:
                reply = decode(key, server.recv(512))
            except TimeoutError:
                continue
            if reply and reply.id == play[:3] and reply.status != "try later":
                return reply
            time.sleep(1)
    return None


def show(title, standing, play):
    print(f"{title}: rank {standing.rank:,} of {standing.board_size:,}")
    mine = Rival(play.initials, play.score, standing.rank, 0)
    for row in [*reversed(standing.ahead), mine, *standing.behind]:
        note = f"+{row.points_to_pass:,} to pass" if row.points_to_pass else ""
        line = f"{row.rank:>6,}  {row.initials.decode()} {row.score:>12,}  "
        print((line + ("<- you" if row is mine else note)).rstrip())
    if standing.milestone:
        print(f"  {standing.points_needed:,} more would reach rank {standing.milestone:,}")


def main():
    parser = argparse.ArgumentParser(description=__doc__)
    parser.add_argument("initials")
    parser.add_argument("score", type=int)
    parser.add_argument("--key", type=bytes.fromhex, required=True)
    parser.add_argument("--host", default="127.0.0.1")
    numbers = dict(port=9000, venue=1, cabinet=1, game=1, difficulty=0, continues=0)
    for name, default in dict(numbers, number=time.time_ns()).items():
        parser.add_argument(f"--{name}", type=int, default=default)
    args = parser.parse_args()

    play = Play(args.venue, args.cabinet, args.number, int(time.time()), args.game,
                args.difficulty, args.continues, args.score, args.initials.ljust(3).encode())
    reply = send((args.host, args.port), args.key, play)
    if not reply or not reply.season:
        sys.exit(reply.status if reply else "no answer")
    print(f"{reply.status}, season {reply.season[0]} Q{reply.season[1]}")
    show("Here", reply.local, play)
    show("Worldwide", reply.world, play)


if __name__ == "__main__":
    main()
