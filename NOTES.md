# Notes

## Open questions about the spec
- **How long is a season?** I chose calendar quarters in UTC, so that every venue changes season at the same moment.
- **When was a play played?** The spec's datagram has no time, but a late resend can't be put in its season without one. So the cabinet sends the time at which the game ended.
- **Does a season ever close?** Not here. A play that's dated 2020 or later is taken however late it comes.
- **Do continued games compete with each other?** Only if they bought the same number of continues.
- **What's a milestone?** I took it to be a rank, such as the top 10, and not a round score.
- **Who may send a score?** The spec doesn't say, and a UDP sender is easy to forge. So each venue has a key, and signs its plays.
- **Should a venue's share of a failing disk be limited?** It isn't, since the allowance for replies mustn't stop a play from being entered. So every copy of a play that isn't saved yet is tried on the disk. While writes fail, someone who replays such a request gets no more replies than the allowance, but can crowd out other venues' resends until the disk is mended. A limit on how many of a venue's plays may wait for the disk would stop that, but could delay a new play.
- **How long are plays kept?** For good, and in memory. Once that's 75% full, every venue's new plays are told to try later until the server is given more. One venue at its limit adds about 100 MB a day, and a cheat's scores can't be removed. The alternatives are to drop old seasons, which breaks rule 5, or to keep the boards on disk.
- **Can a cabinet lose count of its plays?** I assumed not. If one uses a number again for the same rules, score and initials, the new play is taken for a resend. A reply names only the number too, so a late one could be taken for the new play's. Putting the request's signature in the reply would settle that.

## Rules that must always hold
1. My rank is exactly one more than the number of higher scores on that board.
2. I never compete with a game that had another difficulty, or another number of bought continues.
3. However often my play is sent, it's entered once.
4. My play, if it's dated 2020 or later, counts in the season when I played it, however late it arrives.
5. Once I've been shown my standing, my score is never lost or changed.
6. The points that I'm told I need are enough, and one fewer wouldn't be.
7. Nobody can enter a score for my venue without its key, or use the server to flood someone else.
8. Someone who replays one venue's requests gets no more replies than its allowance, and spends nothing of another venue's.
9. Nobody can enter a score for my venue with another venue's key.

## Other rules
- A play is a resend if it has the venue, cabinet, number, rules, score and initials of one that's saved. Its time may differ, and the first that arrived decides the season.
- A play's time is taken from its cabinet. So a slow clock can put it in an earlier season, back to 2020, and a fast one can put it in the next, if that has begun by the time it arrives.
- No game was played on this service before 2020, so a new play that's dated earlier gets status 3 and isn't entered. Plays that were already saved with such dates stay on their boards, and their resends get status 1.
- If several statuses fit a request, it gets the first of 4, 1, 2, 3 and 5.
- A resend gets the play's standing as it is now, which may be lower than in the first reply.
- Every play is ranked, so one player may hold several places on a board.
- Rivals with equal scores are on the board in the order that they were played.
- A venue may enter 10,000 new plays at once, and 10 a second after that. Any more are told to try later. Resends and plays that couldn't be saved don't count, except while they wait for the disk. A restart gives each venue its 10,000 again.
- A venue's allowance for replies with any status but 0 is separate from that limit. It never stops a play from being entered, and never holds back a status 0. Only a request signed with the venue's key spends it, and a restart gives it back in full.
- While plays can't be saved, the server logs why once a minute, however many are told to try later. The store adds its own lines for each write that the disk fails.
