# Arcade Score Standing
A UDP server that answers a finished game with its local and worldwide rank, the nearest rivals and the points needed to pass them.

A play goes on two boards, its venue's and the world's. There's a pair for each season (a quarter of the year, in UTC), game, difficulty and number of continues. A rank is one more than the number of higher scores on the board, so equal scores share one.

## Running it
Build it with `stet release`. Then give a venue a key, start the server, and play a few games on the demo cabinet:

    key=$(python3 -c 'import secrets; print(secrets.token_hex(32))')
    echo "1 $key" > venues.txt
    out/main --listen 127.0.0.1:9000 --venues venues.txt --data data &
    demo/cabinet.py --key $key BOB 52000
    demo/cabinet.py --key $key CY 31000
    demo/cabinet.py --key $key ANN 48500

The last one prints the season, and then this for the venue and again for the world:

    Here: rank 2 of 3
         1  BOB       52,000  +3,501 to pass
         2  ANN       48,500  <- you
         3  CY        31,000
      3,500 more would reach rank 1

Each line of the venues file has a venue's number and a key of 64 hex digits, and `#` begins a comment. Keep it secret. To add a venue or replace a key, edit it and restart the server. SIGTERM stops the server cleanly.

Plays are saved in the data folder before they're answered, and are also all kept in memory. With 2 million on one worldwide board, one core took about 8,000 new plays a second in 200 MB, and restarted in 3 seconds. Nothing removes old seasons or a cheat's scores.

## What's proved
These assume that the library's store works as it says.
- A valid play that reaches the store is entered exactly when its number is unused and its time is at most 5 minutes ahead. Sending it again changes nothing, and no play is ever changed or removed.
- A play's season is the quarter of the time that it gives. Two plays are assigned the same board exactly when their season, game, difficulty and continues match, and for a local board their venue too. That a standing is read from the right board is only tested.
- The points to pass a rival's score are enough, and one fewer would only tie. Finding the rivals is only tested.
- The points for a milestone reach its rank, and one fewer doesn't, as the server counts ranks. The counting is only tested.
- A datagram is neither entered nor answered unless it has passed the signature check, and it gets at most one reply, which is smaller than it was. The check itself, and the choice of the venue's key, are only tested.

## What's only tested
- Ranks, rivals and milestones are compared with a plain list of plays, on generated games and on boards full of ties. test/run.py checks them again on the built server, with 30,000 plays, after killing it.
- On a simulated network and disk: the datagrams' layouts, copies of a play that race each other, and that an answered play survives crashes, power failures and a full disk.
- The limit on how fast a venue can add plays.

## The protocol
A cabinet sends one datagram for a play, and sends it again until it gets an answer. Numbers are unsigned and big-endian, and times are seconds since 1970. A signature is the HMAC-SHA-256 of all the bytes before it, under the venue's key.

### Request: exactly 480 bytes
| Bytes | Field |
|-:|-|
| 5 | `PLAY`, and the version, 1 |
| 4 | venue, from 1 |
| 4 | cabinet, within the venue |
| 8 | play number, which the cabinet never uses twice |
| 8 | when the game ended |
| 4 | game |
| 4 | difficulty settings, packed however that game likes |
| 2 | continues bought |
| 8 | score, of up to 18 digits |
| 3 | initials, in printable ASCII, padded with spaces |
| 398 | zeros, so that no reply is larger than its request |
| 32 | signature |

Anything else gets no reply, and nor does an unknown venue or a wrong signature.

### Reply
| Bytes | Field |
|-:|-|
| 5 | `RANK`, and the version, 1 |
| 16 | venue, cabinet and play number, as they were sent |
| 8 | the server's time |
| 1 | status |
| 3 | with status 0 or 1: the season's year (2) and quarter (1) |
| varies | with status 0 or 1: the standing at the venue, and then the worldwide one |
| 32 | signature |

| Status | Meaning | What the cabinet does |
|-:|-|-|
| 0 | The play is entered | Shows the standing |
| 1 | It was entered already | Shows the standing |
| 2 | Another play has that number | Sends it under an unused number |
| 3 | Its time is over 5 minutes ahead of the server's | Corrects its clock and the play's time |
| 4 | Its score, initials or time is out of range | Gives up |
| 5 | Try later. It may or may not have been entered | Sends it again |

### Standing
| Bytes | Field |
|-:|-|
| 8 | rank |
| 8 | plays on the board, counting this one |
| 8 | the next milestone, or 0 in first place. It's the nearest better rank of 1, 3, 10, 25, 50, 100, 250, 500, 1,000 and so on |
| 8 | the points needed to reach it, for which a tie is enough |
| 1 + 27 each | a count, and up to 3 rivals with higher scores, nearest first |
| 1 + 27 each | a count, and up to 3 rivals with equal or lower scores, nearest first |

A rival is its initials (3), score (8), rank (8) and the points needed to pass it (8). That's 1 for a tie, and 0 for a lower score.
