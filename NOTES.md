# Notes

## Open questions about the spec
None.

## Rules that must always hold
1. My rank is exactly one more than the number of higher scores on that board.
2. I never compete with a game that had another difficulty, or another number of bought continues.
3. However often my play is sent, it's entered once.
4. My play, if it's dated 2020 or later, counts in the season when I played it, however late it arrives.
5. Once I've been shown my standing, my score is never lost or changed.
6. The points that I'm told I need are enough, and one fewer wouldn't be.
7. Nobody can enter a score for my venue without its key, or use the server to flood someone else.
8. Someone who replays one venue's requests gets no more replies than its allowance, and spends nothing of another venue's allowance.
9. Nobody can enter a score for my venue with another venue's key.
10. On a board of players I appear exactly once, with my best, and my rank is one more than the number of players with a higher best.
11. Paging through an unchanging board shows each row exactly once, with the rank that its standing gives, even if I change the rows wanted from page to page.
12. Reading tables changes no board, and can't be used to flood anyone. Once a venue's allowance is spent, its table requests alone can't crowd out another venue.
13. I never get more rows than I asked for.
14. A cabinet that sends 0 for the rows wanted gets just the replies that it got when that byte was padding.
15. Plays that can't be saved, for whatever reason, never keep another venue from its tables or the standings of its saved plays.
16. Once saving works again, my play is entered when it's sent, exactly once, even if my venue's allowance is spent.
17. Nobody is shown a play before it's on disk.

## Other rules
- A season is a calendar quarter in UTC, and never closes. A play's season goes by the time that its cabinet gives for the end of the game.
- A continued game competes only with those that bought the same number of continues.
- A milestone is a rank, such as the top 10, and not a round score.
- Each venue signs its plays with its own key.
- Plays are kept for good, and in memory.
- A cabinet must never use a play number twice.
- A play is a resend if it has the venue, cabinet, number, rules, score and initials of one that's saved. Its time and its version may differ, and the first that's entered decides the season.
- A slow clock can put a play in an earlier season, back to 2020, and a fast one can put it in the next, if that has begun by the time it arrives.
- No game was played on this service before 2020, so a new play that's dated earlier gets status 3 and isn't entered. Plays that were already saved with such dates stay on their boards, and their resends get status 1.
- If several statuses fit a request, it gets the first of 4, 1, 2, 3 and 5.
- A resend gets the play's standing as it is now, which may be lower than in the first reply.
- Every play is ranked, so one player may hold several places on a board of plays.
- A board's order is highest score, earliest time, and then lowest venue, cabinet and play number.
- A player is one set of initials, byte for byte, at one venue, on any cabinet. Their best is their first play in the board's order, whenever it arrived, and even if it was saved before there were boards of players.
- The server answers nothing until it has saved the bests of an earlier build's plays, so nobody is shown a wrong best.
- Every table reply spends one from the venue's allowance, however many rows it has, and nothing from its limit on new plays. Tables still work while plays can't be saved.
- A venue may enter 10,000 new plays at once, and 10 a second after that. Any more are told to try later. Resends and plays that couldn't be saved don't count, except while they wait for the disk. A restart gives each venue its 10,000 again.
- A venue's allowance for replies with any status but 0 is separate from that limit. It never stops a play from being entered, and never holds back a status 0. Only a request signed with the venue's key spends it, and a restart gives it back in full.
- A replay of one venue's requests may crowd out other venues for the second or two before it has spent that allowance. Replays of many venues' add up, and may do so for as long as they last: with a table request from each of 100 venues, 100,000 a second in all, another venue got about a quarter of its new plays answered for a minute, and about five in six after that. Slower pages or more venues are worse. The owner accepts that, and the allowance keeps its size.
- While plays can't be saved, the server logs why once a minute, however many are told to try later. The store adds its own lines for each write that the disk fails.
- All venues share the places for plays that are waiting for the disk, and the pause after a failed save. So saving "works again", for rule 16, once README.md's rule no longer turns the play away. A play that's turned away spends from its venue's allowance, as any status 5 does.
