# Arcade Score Standing
A UDP server that answers a finished game with its local and worldwide rank, the nearest rivals and the points needed to pass them.

A play goes on two boards, its venue's and the world's. There's a pair for each season (a quarter of the year, in UTC), game, difficulty and number of continues. A rank is one more than the number of higher scores on the board, so equal scores share one.

## The protocol
A cabinet sends one datagram for a play, and sends it again until it gets an answer. Numbers are unsigned and big-endian, and times are seconds since 1970. A signature is the HMAC-SHA-256 of all the bytes before it, under the venue's key.

### Request: exactly 480 bytes
| Bytes | Field |
|-:|-|
| 5 | `PLAY`, and the version, 1 |
| 4 | venue, from 1 |
| 4 | cabinet, within the venue |
| 8 | play number, which the cabinet never uses twice |
| 8 | when the game ended |
| 4 | game |
| 4 | difficulty settings, packed however that game likes |
| 2 | continues bought |
| 8 | score, of up to 18 digits |
| 3 | initials, in printable ASCII, padded with spaces |
| 398 | zeros, so that no reply is larger than its request |
| 32 | signature |

Anything else gets no reply, and nor does an unknown venue or a wrong signature.

### Reply
| Bytes | Field |
|-:|-|
| 5 | `RANK`, and the version, 1 |
| 16 | venue, cabinet and play number, as they were sent |
| 8 | the server's time |
| 1 | status |
| 3 | with status 0 or 1: the season's year (2) and quarter (1) |
| varies | with status 0 or 1: the standing at the venue, and then the worldwide one |
| 32 | signature |

| Status | Meaning | What the cabinet does |
|-:|-|-|
| 0 | The play is entered | Shows the standing |
| 1 | It was entered already | Shows the standing |
| 2 | Another play has that number | Sends it under an unused number |
| 3 | Its time is over 5 minutes ahead of the server's | Corrects its clock and the play's time |
| 4 | Its score, initials or time is out of range | Gives up |
| 5 | Try later. It may or may not have been entered | Sends it again |

### Standing
| Bytes | Field |
|-:|-|
| 8 | rank |
| 8 | plays on the board, counting this one |
| 8 | the next milestone, or 0 in first place. It's the nearest better rank of 1, 3, 10, 25, 50, 100, 250, 500, 1,000 and so on |
| 8 | the points needed to reach it, for which a tie is enough |
| 1 + 27 each | a count, and up to 3 rivals with higher scores, nearest first |
| 1 + 27 each | a count, and up to 3 rivals with equal or lower scores, nearest first |

A rival is its initials (3), score (8), rank (8) and the points needed to pass it (8). That's 1 for a tie, and 0 for a lower score.
