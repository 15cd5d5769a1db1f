# Notes

## Open questions about the spec
None.

## Rules that must always hold
1. My rank is exactly one more than the number of higher scores on that board.
2. On a board of players I appear exactly once, with my best, so only players with a higher best rank above me.
3. I never compete with a game that had another difficulty, or another number of bought continues.
4. The points that I'm told I need are enough, and one fewer wouldn't be.
5. However often my play is sent, it's entered once. If it couldn't be saved, it's entered when it's sent after saving works again, even if my venue's allowance is spent.
6. My play, if it's dated 2020 or later, counts in the season when I played it, however late it arrives.
7. Nobody is shown my play before it's on disk, and once I've been shown my standing, my score is never lost or changed.
8. Reading a table changes no board, and I never get more rows than I asked for.
9. Paging through an unchanging board shows each row exactly once, with the rank that its standing gives, even if I change the rows wanted from page to page.
10. Nobody can enter a score for my venue without its key, even if they have another venue's.
11. Nobody can use the server to flood someone else, with standings or with tables. Someone who replays one venue's requests gets no more replies than its allowance, and spends nothing of another venue's. Once that allowance is spent, the venue's table requests alone can't crowd out another venue.
12. Plays that can't be saved, for whatever reason, never keep another venue from its tables or the standings of its saved plays.

## Other rules
- If several statuses fit a request, it gets the first of 4, 1, 2, 3 and 5.
- A cabinet's fast clock can put a play in the next season, if that has begun by the time the play arrives.
- A saved play that's dated before 2020 stays on its boards, and its resends get status 1.
- While plays can't be saved, the store logs its own lines for each write that the disk fails, beside the server's one line a minute.
- Saving "works again", for rule 5, once README.md's rule for plays that can't be saved no longer turns the play away. Other venues' plays can delay that.
