# Reviews

## 2027-01-08, of commit eaec793
One bug, which takes both full memory and a flood. No rank, rival, milestone, best or row was wrong.

### Bug: while memory is full, one replayed play crowds out other venues
- **Input.** Start with `STET_MEMORY=64M` and 300 venues. Enter plays from 290 of them, with random scores and initials, until 100,000 in a row get status 5 (about 238,000 are saved). Replay one signed play of venue 5's that isn't saved, 100,000 times a second for 9 seconds. From the fourth second, when its allowance is long spent, have another venue send 50 table requests or resends a second.
- **The right answer.** They're all answered. README.md says that once the allowance is spent, other venues are answered as promptly as under the same number of wrongly signed datagrams, at this very rate, and excepts only a failing disk. It also says that resends and tables still work when memory is full. A replay takes no key, and every new play on the wire is then an unsaved one.
- **What happened.** About half got no reply, for as long as the flood lasted. In three runs each on the release build, 102 to 117 of 213 table requests were answered, and 99 to 110 of about 214 resends. At 150,000 a second, it was 66 of 213. With the signature spoiled, or a saved play replayed, the same server answered at least 98% at both rates. At 30,000 a second nothing was lost.
- When you repeat it, check that the play is still unsaved afterward. In one run it found room and was entered, and the flood then did no harm.

### For the owner to decide
Each of these was seen, and could hurt a player. README.md or NOTES.md names the first six, at least in part.
1. **A top 20 takes two requests,** as NOTES.md asks about. When a new leader arrived between the two, one player was listed twice, at ranks 13 and 14, and the leader not at all.
2. **A slow replay shuts a venue out of its own tables.** With one of its requests replayed 1,000 times a second, 19 of its 213 others were answered. Its resends share that allowance.
3. **While the disk is failing, a replayed play crowds out tables too,** though README.md names only resends. At 100,000 a second, another venue got 26 of 212 answered.
4. **An upgrade can leave neither build able to start.** The build from before boards of players (c90e599) held 400,000 plays by 217,000 players in 64 MB. This build exited with code 1 at that limit, and the old one then refused the data. With 128 MB this build started, and every best was right.
5. **A slow clock puts a play in the wrong season for good.** One that was 20 days slow entered today's play in 2026 Q4, and a resend with the right time left it there. A reused number with the same score and initials looks just the same, so that game is never entered.
6. **Full memory stops every venue's new plays,** and nothing removes old seasons.
7. **Replays of many venues' requests add up.** With one deep table request from each of 100 venues, at 100,000 a second in all, another venue got only 43 of 213 new plays answered, from the fourth second to the ninth. What's been accepted is a second or two, for one venue.
8. **Swapping the data folder for a copy, under a running server, can lose answered plays.** For under 10 ms, up to 11 plays still got status 0, and went only to the folder that had been moved away. Then the server logged it, and gave status 5.

### What was tried, and held
- 42,000 random requests against a new model, with kills and restarts: both versions, ties, the edges of every field and of a season, resends, reused numbers, and 0 to 22 rows wanted from any position.
- 16 kills and stops while busy, up to 490,000 plays, three quarters of them in one tie. Every answered play was kept, and a page took under 0.3 ms.
- 40 copies of two plays with one number at once, 200 times. Short, long and wrongly signed datagrams, unknown venues and versions, and odd venues files.
- Each data file cut short, changed and removed, after a stop and after a kill. The server kept every play or refused to start, except that a log cut short after a kill lost its end, with a line in the log. A link to the folder, a second server on it, and writes that fail and then work again.
- Filling 32, 64 and 128 MB, and restarting at the same limit. Replays of a table request, a saved play and a refused one. The demo cabinet's paging.
