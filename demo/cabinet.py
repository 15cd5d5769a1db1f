#!/usr/bin/env python3
"""A cabinet to try the server with. It prints where one play stands, or some rows of a table."""
import argparse
import hmac
import io
import socket
import struct
import sys
import time
from collections import namedtuple

Play = namedtuple("Play", "venue cabinet number played_at game difficulty continues score initials")
Query = namedtuple("Query", "venue cabinet number year quarter game difficulty continues "
                            "world players position rows")
Reply = namedtuple(
    "Reply", "id server_time status season best local world board_size rows", defaults=[None] * 6)
Best = namedtuple("Best", "score is_this_play")
Standing = namedtuple("Standing", "rank board_size milestone points_needed ahead behind")
Rival = namedtuple("Rival", "initials score rank points_to_pass")
Row = namedtuple("Row", "initials score rank venue played_at")

STATUSES = ["entered", "already entered", "number taken", "wrong clock", "invalid", "try later",
            "listed"]


def encode(key, request, version=1):
    if isinstance(request, Query):
        message = struct.pack(">4sBIIQHBIIHBBQB403x", b"LIST", version, *request)
    else:
        message = struct.pack(">4sBIIQQIIHQ3s398x", b"PLAY", version, *request)
    return message + hmac.digest(key, message, "sha256")


def decode(key, datagram):
    """Returns none unless the datagram is a reply that's signed with this key."""
    message, signature = datagram[:-32], datagram[-32:]
    is_signed = hmac.compare_digest(signature, hmac.digest(key, message, "sha256"))
    header = message[:5]
    if not is_signed or header not in (b"RANK\x01", b"RANK\x02", b"ROWS\x01"):
        return None
    fields = io.BytesIO(message[5:])

    def read(layout):
        return struct.unpack(layout, fields.read(struct.calcsize(layout)))

    def rivals():
        return [Rival(*read(">3sQQQ")) for _ in range(*read(">B"))]

    def standing():
        return Standing(*read(">QQQQ"), rivals(), rivals())

    request_id = read(">IIQ")
    server_time, code = read(">QB")
    start = (request_id, server_time, STATUSES[code])
    if code not in (0, 1, 6):
        return Reply(*start)
    season = read(">HB")
    if code == 6:
        board_size, count = read(">QB")
        rows = [Row(*read(">3sQQIQ")) for _ in range(count)]
        return Reply(*start, season, board_size=board_size, rows=rows)
    best = Best(*read(">Q?")) if header == b"RANK\x02" else None
    return Reply(*start, season, best, standing(), standing())


def send(address, key, request, tries=5, version=1):
    """Sends a play or a query once a second until it's answered. Returns none if it never is."""
    with socket.socket(socket.AF_INET, socket.SOCK_DGRAM) as server:
        server.settimeout(1)
        for _ in range(tries):
            server.sendto(encode(key, request, version), address)
            try:
                reply = decode(key, server.recv(512))
            except TimeoutError:
                continue
            if reply and reply.id == request[:3] and reply.status != "try later":
                return reply
            time.sleep(1)
    return None


def show(title, standing, play):
    print(f"{title}: rank {standing.rank:,} of {standing.board_size:,}")
    mine = Rival(play.initials, play.score, standing.rank, 0)
    for row in [*reversed(standing.ahead), mine, *standing.behind]:
        note = f"+{row.points_to_pass:,} to pass" if row.points_to_pass else ""
        line = f"{row.rank:>6,}  {row.initials.decode()} {row.score:>12,}  "
        print((line + ("<- you" if row is mine else note)).rstrip())
    if standing.milestone:
        print(f"  {standing.points_needed:,} more would reach rank {standing.milestone:,}")


def ask(args, request, version=1):
    try:
        reply = send((args.host, args.port), args.key, request, version=version)
    except OSError as error:
        sys.exit(f"can't send to host {args.host}: {error.strerror}")
    if not reply or not reply.season:
        sys.exit(reply.status if reply else "no answer")
    return reply


def show_status(reply):
    print(f"{reply.status}, season {reply.season[0]} Q{reply.season[1]}")


def enter_play(args):
    play = Play(args.venue, args.cabinet, args.number, int(time.time()), args.game,
                args.difficulty, args.continues, args.score, args.initials)
    reply = ask(args, play, version=2 if args.player else 1)
    show_status(reply)
    if reply.best:
        news = ", set by this game" if reply.best.is_this_play else ""
        print(f"Personal best: {reply.best.score:,}{news}")
        play = play._replace(score=reply.best.score)
    show("Here", reply.local, play)
    show("Worldwide", reply.world, play)


def ask_for_rows(args, query):
    """A reply may have fewer rows than were wanted, so this asks for the rest, in its season."""
    reply = ask(args, query)
    count = len(reply.rows)
    if count >= query.rows or query.position + count > reply.board_size:
        return reply
    year, quarter = reply.season
    rest = query._replace(number=(query.number + 1) % 2**64, year=year, quarter=quarter,
                          position=query.position + count, rows=query.rows - count)
    return reply._replace(rows=reply.rows + ask_for_rows(args, rest).rows)


def list_table(args):
    query = Query(args.venue, args.cabinet, args.number, *args.season, args.game, args.difficulty,
                  args.continues, args.world, args.table == "players", args.position, args.rows)
    reply = ask_for_rows(args, query)
    show_status(reply)
    scope = "worldwide" if args.world else "here"
    print(f"{args.table.capitalize()} {scope}: {reply.board_size:,}")
    for row in reply.rows:
        day = time.strftime("%Y-%m-%d", time.gmtime(row.played_at))
        print(f"{row.rank:>6,}  {row.initials.decode()} {row.score:>12,}  {day}  venue {row.venue}")


def initials(text):
    if len(text) > 3 or not (text.isascii() and text.isprintable()):
        raise argparse.ArgumentTypeError(f"{text!r} must be at most 3 printable ASCII characters")
    return text.ljust(3).encode()


def unsigned(bits, lowest=0):
    """Returns a parser for a number that has to fit a field of that size."""
    def number(text):
        if not lowest <= int(text) < 2**bits:
            raise argparse.ArgumentTypeError(f"{text} must be from {lowest} to {2**bits - 1}")
        return int(text)

    return number


def main():
    parser = argparse.ArgumentParser(description=__doc__)
    parser.add_argument("initials", nargs="?", type=initials)
    parser.add_argument("score", nargs="?", type=unsigned(64))
    parser.add_argument("--player", action="store_true", help="show the player's standing")
    parser.add_argument("--table", choices=["plays", "players"], help="list a table instead")
    parser.add_argument("--world", action="store_true", help="the world's table, not the venue's")
    parser.add_argument("--position", type=unsigned(64), default=1, help="the table's first row")
    parser.add_argument("--rows", type=int, choices=range(21), default=0, metavar="ROWS",
                        help="how many rows to list: 1 to 20, or 0 for ten")
    parser.add_argument("--season", type=unsigned(16), nargs=2, default=(0, 0),
                        metavar=("YEAR", "QUARTER"),
                        help="the table's season, if it isn't the current one")
    parser.add_argument("--key", type=bytes.fromhex, required=True)
    parser.add_argument("--host", default="127.0.0.1")
    parser.add_argument("--port", type=unsigned(16, lowest=1), default=9000)
    for name, bits, default in [("venue", 32, 1), ("cabinet", 32, 1), ("game", 32, 1),
                                ("difficulty", 32, 0), ("continues", 16, 0),
                                ("number", 64, time.time_ns())]:
        parser.add_argument(f"--{name}", type=unsigned(bits), default=default)
    args = parser.parse_intermixed_args()
    if args.season[1] >= 2**8:
        parser.error(f"argument --season: the quarter {args.season[1]} doesn't fit in a byte")

    if args.table and args.initials is None:
        list_table(args)
    elif not args.table and args.score is not None:
        enter_play(args)
    else:
        parser.error("give either initials and a score, or --table")


if __name__ == "__main__":
    main()
