# Arcade Score Standing
An arcade cabinet has a few seconds after a game to show the player how they did. It sends this server one UDP datagram, and gets back the game's local and worldwide rank, the nearest rivals and the points needed to pass them. The server also keeps personal bests, and lists high-score tables.

A finished game is called a *play*, and an arcade is a *venue*. Each venue has a secret key, with which its cabinets sign their requests.

Every play goes on two *boards*, its venue's and the world's, so one player may hold several places on each. There's a pair of boards for each season, game, difficulty and number of continues. A *season* is a quarter of the year in UTC, and a play belongs to the one in which its cabinet says that the game ended. A rank is one more than the number of higher scores on the board, so equal scores share one. A board's order is highest score, earliest time, and then lowest venue, cabinet and play number.

Beside every board of plays is a board of players, which has just each player's *best*: their first play in that order, whenever it arrived. A player is one set of initials, byte for byte, at one venue, on any cabinet. So people who share their initials and a venue count as one player, and someone who plays at two venues counts as two.

## Running it
You need Stet for the server, and Python 3 for the demo cabinet. From the project's folder, build the server, give venue 1 a key and start it:

    stet release
    key=$(python3 -c 'import secrets; print(secrets.token_hex(32))')
    echo "1 $key" > venues.txt
    out/main --listen 127.0.0.1:9000 --venues venues.txt --data data &

Then play three games on the demo cabinet:

    demo/cabinet.py --key $key BOB 52000
    demo/cabinet.py --key $key CY 31000
    demo/cabinet.py --key $key ANN 48500

The last one prints the season, and then this for the venue and again for the world:

    Here: rank 2 of 3
         1  BOB       52,000  +3,501 to pass
         2  ANN       48,500  <- you
         3  CY        31,000
      3,500 more would reach rank 1

With `--player`, the demo shows where the player's best stands among the other players'. This game is worse than ANN's first, so it prints "Personal best: 48,500" and the same ranks:

    demo/cabinet.py --key $key --player ANN 20000

With `--table`, it enters nothing, and lists ten rows of a board, or 1 to 20 with `--rows`. The first of these lists the venue's three players. The second lists the world's plays from the third on, which are CY's 31,000 and ANN's 20,000:

    demo/cabinet.py --key $key --table players --rows 5
    demo/cabinet.py --key $key --table plays --world --position 3

SIGTERM stops the server cleanly:

    kill $!

`demo/cabinet.py --help` lists the demo's other options, such as `--season` for an earlier season's table. It refuses initials that are over three characters or aren't printable ASCII, and a number that doesn't fit its field's bytes. It then says what's wrong, sends nothing and exits with code 2. A number that fits is left for the server to judge. If the server refuses a request or doesn't answer, the demo says so and exits with code 1.

## How much a venue may send
A cabinet sends its request again until it's answered, and a copy of a saved play is called a *resend*. Every reply has a status, such as 0 for a play that has just been entered, or 5 for "try later". [The protocol](#the-protocol) lists them all. The server keeps two separate counts for each venue, and a restart gives both back in full.

**The limit on new plays** stops a broken or hacked cabinet from quickly filling the server. A venue may enter 10,000 new plays at once, and 10 a second after that. Any more get status 5. Resends and tables don't count, and a play that couldn't be saved only counts while it waits for the disk.

**The allowance** limits what someone can get by capturing a request and replaying it, which takes no key. A venue gets 10,000 replies with any status but 0 at once, and 100 a second after that. Each resend, refusal, table and status 5 spends one, and only a request that's signed with the venue's key can do so. Once the allowance is spent, such a request gets no reply, and its cabinet sends it again as usual. New plays are still entered, and get their status 0.

## Looking after a server
### Venues and keys
Each line of the venues file has a venue's number and a key of 64 hex digits, and `#` begins a comment. Keep the file secret. If two venues have one key, in either case of hex digits, the server names both lines and doesn't start. To add or remove a venue, or to replace a key, edit the file and restart the server.

### Exit codes
The server exits with code 2 for a bad setting or venues file, 3 if another server is using its data, 4 if the data is damaged, and 1 for another failure, such as a port that's in use.

### Data and memory
Plays are saved in the data folder before they're answered. They're kept for good, and are also all held in memory.

The server's memory limit is `STET_MEMORY`, as in `STET_MEMORY=2G`, or else its container's or machine's. Once the plays fill 75% of that, every venue's new plays get status 5, and the log says that memory is full. No saved play is lost, and resends still get their standings. Each status 5 spends from its venue's allowance, so cabinets that keep trying may get no reply. To take new plays again, restart the server with more memory.

### While plays can't be saved
The server turns a new play away without trying to save it in three cases:
- A copy of that play is waiting for the disk. A copy differs in nothing but its time and the request's version.
- There are already 768 plays, from any venues, waiting for the disk.
- The save of any venue's play has failed in the last half second, whether for the disk or for memory. Being turned away isn't a failed save.

Such a play gets status 5, or no reply if its venue's allowance is spent. Any other new play is tried, unless its venue is over its limit on new plays. Once a play's save has begun, it's answered when the disk is done, however long that takes. A save can also fail after waiting 5 seconds to begin, as when the data is being rewritten on a slow disk. The server logs why saves are failing once a minute.

Plays are saved on a second core, so a disk that hangs holds up nothing else, and other venues still get their tables and resends.

### Upgrading
The first start on data from before there were boards of players finds and saves the bests, before it listens. That needs room on the disk, and about 120 bytes of memory for each best. Without that room, the server says so and exits with code 1. Nothing is lost, and the next start carries on from there. Builds from before boards of players can't open the data afterward, so copy it first if you may want to go back.

## Known limits
- No cryptographer has read the SHA-256 that signatures rest on.
- The highest score allowed can't be passed. Removing a venue leaves its scores.
- Nothing removes old seasons or a cheat's scores, so memory fills in the end. [Measurements](#measurements) says how fast.
- With a memory limit of about 20 MB or less, new plays near it may get no reply in place of status 5.
- Stop the server before swapping its data folder, or a few answered plays may go only to the old one.
- The server's own clock must be right, or a cabinet that corrects itself by it can put a play in the wrong season for good.
- A cabinet's slow clock that reads 2020 or later can't be told from a late play. Its plays are entered in the season that it shows, and stay there.
- A table reply doesn't name its board or position, so each different table request should have a new number. A board that changes between pages can repeat a row, and leave out a new one.
- A venue whose own cabinets are told to try later over 100 times a second will spend its allowance, and then miss its own tables too.
- Someone who replays a venue's request can delay that venue's resends, refusals and tables for as long as they keep it up.

**Replays can crowd out other venues too,** new plays included. The owner accepts that, and the allowance keeps its size. These were measured at 100,000 datagrams a second in all:
- **One venue's requests** do so until its allowance is spent, which took under a second with a play and 2 seconds with a page deep in a tie. After that, other venues were answered as under the same number of wrongly signed datagrams, in about a millisecond.
- **Many venues' requests** do so for as long as they're replayed, since each venue's allowance adds 10,000 replies, and 100 more a second. With one table request from each of 100 venues, another venue got about a quarter of its new plays answered for a minute, and about five in six after that. Slower pages or more venues make it worse: with a page deep in a tie of 100,000, it got about one in ten, and still did after two minutes.

## Measurements
- With 2 million plays by 100,000 players on one worldwide board, the server took about 6,000 new plays a second in 210 MB, and restarted in 4 seconds.
- One venue at its limit on new plays adds about 100 MB a day, or 200 MB if every play is by a new player. A day's 864,000 plays with random rules, seasons, scores and numbers, as a hacked cabinet could send, took about 400 MB.
- A board of 500,000 plays, of which 100,000 had one score and time and 10,000 were one player's, took 75 MB. Its first page, its last and that player's standing were each answered in under 0.2 ms, and a page deep in the tie in 0.3 ms. Finding its bests in an upgrade added about 3 seconds to the start.
- With memory full or every write failing, a venue got all its tables and resends while others' unsaved plays were replayed 100,000 times a second. That held for one play, for 500 in turn, and for one from each of 299 venues.

## What's proved
`stet prove --thorough` proves the rules below for every input, except where they say that a part is only tested. They share three gaps:
- **Stet's store, which keeps the plays on disk, is trusted** to work as it says. So is its mailbox, which takes a play to the core that saves it and brings back the verdict. That the mailbox is hooked up to the proved code there is only tested. For a rank or a board's size, it's proved to be asked to count just the right plays. That it counts and lists each of them once is only tested.
- **The clock is only tested.** The rules hold for whatever time the code takes to be now, and no proof says that this is the server's real time.
- They're about requests that run to their end. One that panics gets no reply.

**Standings**
- A play goes on its venue's board and the world's, and no others. Two plays compete exactly when their season, game, difficulty and continues match, and on a local board their venue too.
- A standing is worked out from the saved play, and its season is the quarter of that play's time, whatever time a resend gives.
- Each rank, the player's or a rival's, is one more than the number of higher scores on the board, and a board's size is the number of plays on it.
- The points for a milestone reach its rank, and one fewer doesn't.
- Each rival is another play on that board, and no play that's left out has a nearer score on that side. Both lists have the nearest first. The points to pass one are enough, and one fewer would only tie.
- A list with fewer than three rivals has the initials and score of every play on that side. That no play is shown twice, and that two with the same initials and score are both shown, are only tested.

**Players**
- The boards of players always have each player's best, as it was saved, and no other play. On an earlier build's data, the server doesn't listen until it has found the bests.
- A player's standing is that of their best, among the other players' bests, and follows the rules above. It gives that best's score, and rightly says whether this play set it.

**Tables**
- A table is for the season that was asked for, or else the current one.
- Each row shows a saved play, or a best, on the board that was asked for. Its rank and the board's size are as in a standing.
- A page never has more rows than were asked for, or more than ten if that was 0. A request for over 20 gets no page.
- **Which rows are on a page, and their order, are only tested:** that it begins at its position, has the rows wanted (up to 13) or all that remain, is in the board's order, and skips and repeats none.
- A table request saves nothing, and doesn't touch the venue's limit on new plays.

**Entering a play**
- A valid play is entered exactly when its number is unused, its time is in 2020 or later and at most 5 minutes ahead, and its season has begun. The exception is when its venue is over its limit on new plays, it's turned away by the rule above for plays that can't be saved, or saving fails. Only then is status 5 given.
- Status 0 is only given once the play is on disk. No play is ever changed or removed.
- If a play with that number is saved already, nothing is written. The status is 1 if the two differ in nothing but their time, and otherwise 2.
- Standings and tables are only worked out from what the store has synced to disk.
- The code that answers requests never touches the disk or the store. That it runs on another core from the code that does is only tested.
- A play is only tried once it's on a list of at most 768 waiting plays, and every failed save, and nothing else, starts the half second. That the list has just the plays that are waiting, and that the half second runs from the failure, are only tested.
- Each play that gets status 0 counts once against its venue's limit on new plays, and no other stays counted.

**Datagrams**
- A datagram that's been received is only answered or entered if it has a request's layout below, padding included, and is signed with its own venue's key. Every such request is answered, unless its venue's allowance is spent. Receiving it, and reading the keys from the venues file, are only tested.
- The server never runs with two venues that have one key. That a file with such a pair is reported by its line numbers, and that any other good file is accepted, are only tested.
- Each reply with any status but 0 spends one from its own venue's allowance, before any standing or page is worked out. Only a request that the venue signed spends from it. A spent allowance never stops a play from being entered, or holds back a status 0.
- A request's fields are read just as they were sent, and status 4 is given exactly when one is out of range. That the ranges for a score, initials, a time and a position are the ones below is only tested.
- A reply has the layout below, is signed with its venue's key, and goes to the sender. There's at most one, which is smaller than the request.

## What's checked at run time
- The store tests every change again for a play that's been changed or removed.
- A standing is only shown if the play is found among the saved ones, and for a player's, if they have a best.
- The search for a milestone's points first checks that the board's top score reaches it.

## What's only tested
`stet test --thorough --scripts` runs these tests, apart from the two in slow/.
- Ranks, rivals and the choice of milestone are compared with a plain list of plays, on generated games and on boards full of ties. So are players' bests and standings, and every table from every position, in pages of ten and of other lengths. test/run.py checks them again on the built server, with 30,000 plays, after killing it.
- The whole server is compared with a plain list on a simulated network and disk. There, copies of a play race each other, and an answered play survives crashes, power failures and a full disk. Plays that differ in any one bit of their rules or numbers are still told apart after a restart.
- Data from an earlier build, with a play dated 1970, still opens and keeps that play. Data without bests opens too, and finding them carries on after a full disk or a start that was cut short.
- Tables and resends are answered while the disk is full, or a sync is stalled with 2,000 plays being resent. A save fails if it can't begin in 5 seconds, and a play is entered once saving works again. test/stall.py makes the built server's writes and syncs hang, and is skipped if it can't use strace.
- A venue's limit on new plays and its allowance have the sizes above. Venues' allowances are counted apart, and a restart gives them back.
- Saved plays outlast the removal of their venue, or a change of its key. No key is written to the log, and a failure to save is logged once a minute.
- A server that can't start because of its venues file, or because its data or its port is in use, exits with the right code (test/startup.py).
- The demo cabinet sends just what it's given or refuses it, and prints the right tables, bests and failures (test/demo.py).
- Two scripts take minutes, so run them by hand after `stet build`. slow/floods.py replays plays that can't be saved, and slow/long_stall.py stalls a sync for 100 seconds.

## The protocol
A cabinet sends one datagram for a play or a table, and sends it again until it gets an answer. Numbers are unsigned and big-endian, and times are seconds since 1970. A signature is the HMAC-SHA-256 of all the bytes before it, under the venue's key.

### Request: exactly 480 bytes
| Bytes | Field |
|-:|-|
| 5 | `PLAY`, and the version: 1 for the play's standing, or 2 for its player's |
| 4 | venue, from 1 |
| 4 | cabinet, within the venue |
| 8 | play number, which the cabinet never uses twice |
| 8 | when the game ended |
| 4 | game |
| 4 | difficulty settings, packed however that game likes |
| 2 | continues bought |
| 8 | score, of up to 18 digits |
| 3 | initials, in printable ASCII, padded with spaces |
| 398 | zeros, so that no reply is larger than its request |
| 32 | signature |

Anything else gets no reply, and nor does an unknown venue or a wrong signature. Both versions are entered and refused alike, and a copy in either is a resend.

### Reply
| Bytes | Field |
|-:|-|
| 5 | `RANK`, and the request's version |
| 16 | venue, cabinet and play number, as they were sent |
| 8 | the server's time |
| 1 | status |
| 3 | with status 0 or 1: the season's year (2) and quarter (1) |
| 9 | with status 0 or 1, in version 2 alone: the player's best score in that season and under those rules (8), and 1 if this play is that best, or else 0 (1) |
| varies | with status 0 or 1: the standing at the venue, and then the worldwide one |
| 32 | signature |

In version 2, the standings are the best's, on the boards of players, and points count from the best. All of a reply is as of now, even for a resend.

| Status | Meaning | What the cabinet does |
|-:|-|-|
| 0 | The play is entered | Shows the standing |
| 1 | It was entered already | Shows the standing |
| 2 | Another play has that number | Sends it under an unused number |
| 3 | The cabinet's clock is wrong: the play's time is before 2020, over 5 minutes ahead of the server's, or in a season that hasn't begun | Corrects its clock and the play's time, and sends it again under the same number |
| 4 | Its score, initials or time is out of range | Gives up |
| 5 | Try later. It may or may not have been entered | Sends it again |

A cabinet must never use a play number twice, even after a reset. If it does, and the new play has the same rules, score and initials, that's taken for a resend: it gets status 1 and the first play's standing, in the first play's season, and is never entered. Otherwise it gets status 2. A reply names only the number, so a late reply to the first play could also be taken for the new one's.

### Standing
| Bytes | Field |
|-:|-|
| 8 | rank |
| 8 | plays or players on the board, counting this one |
| 8 | the next milestone, or 0 in first place. It's the nearest better rank of 1, 3, 10, 25, 50, 100, 250, 500, 1,000 and so on |
| 8 | the points needed to reach it, for which a tie is enough |
| 1 + 27 each | a count, and up to 3 rivals with higher scores, nearest first |
| 1 + 27 each | a count, and up to 3 rivals with equal or lower scores, nearest first |

A rival is its initials (3), score (8), rank (8) and the points needed to pass it (8). That's 1 for a tie, and 0 for a lower score.

### Table request: exactly 480 bytes
| Bytes | Field |
|-:|-|
| 5 | `LIST`, and the version, 1 |
| 4 | venue, from 1 |
| 4 | cabinet |
| 8 | a number, which is only echoed, and should be new for each different request |
| 3 | the season's year (2) and quarter (1), or both 0 for the server's current season |
| 4 | game |
| 4 | difficulty settings |
| 2 | continues bought |
| 1 | 0 for the asking venue's board, or 1 for the world's |
| 1 | 0 for plays, or 1 for players |
| 8 | the first position wanted, from 1. Positions count rows, so ties share a rank but never a position |
| 1 | the most rows wanted: 1 to 20, or 0 for ten. One reply has at most 13 |
| 403 | zeros |
| 32 | signature |

### Table reply
| Bytes | Field |
|-:|-|
| 5 | `ROWS`, and the version, 1 |
| 16 | venue, cabinet and number, as they were sent |
| 8 | the server's time |
| 1 | status, 6 or 4 |
| 3 | with status 6: the season's year (2) and quarter (1) |
| 8 | with status 6: the board's size |
| 1 + 31 each | with status 6: a count, and that many rows from that position |
| 32 | signature |

The count is the least of the rows wanted, the rows that remain and 13. A reply with 14 would be larger than its request, and so of use for flooding a forged address. A cabinet that wants more asks again from its position plus the count, so a top 20 takes two requests. A short page needn't be the last: the board has ended when the position plus the count is over its size.

A row is its initials (3), score (8), rank (8), venue (4) and the time that it was played (8). An empty board, or a position past the end, gets status 6 and no rows. Status 4 is for position 0, a choice over 1, over 20 rows wanted, or, unless both are 0, a year outside 1970 to 9999 or a quarter outside 1 to 4.

Every table reply spends one from the venue's allowance, however many rows it has. Tables still work while plays can't be saved.
