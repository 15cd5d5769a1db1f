# Reviews

## 2027-01-08, a second review, of commit 8c84497
Two bugs: one in the server, which takes a stalled disk, and a small one in the demo cabinet. No answered play was lost, and no table had a wrong row or rank. The code hasn't changed since the review below, so its bug is still open.

### Bug: while the disk is stalled, ordinary retries stop every venue's tables and resends
- **Input.** Start the release build with 300 venues, and save one play of venue 1's. Make the next sync take 20 seconds, by `strace -f -p PID -e trace=fdatasync -e inject=fdatasync:delay_enter=20s:when=1`. Have 200 other venues each send one new play, and send it again once a second until it's answered. Meanwhile venue 1 sends five table requests and five resends of its saved play a second.
- **The right answer.** All of venue 1's requests are answered. README.md and NOTES.md say that tables still work while plays can't be saved. This isn't item 3 below, which takes a flood: here nobody replays anything, no allowance is spent, and there are 210 datagrams a second in all.
- **What happened.** Venue 1 was answered for 5 seconds, and then got nothing for the other 15, in both runs. With only 20 waiting cabinets and a stall of 70 seconds, it got nothing after 51. Each time, the silence began after about 1,024 copies of the waiting plays. None of those got status 5, or any reply, until the sync ended. Then every play was entered once.

### Small bug: the demo cabinet cuts long initials without saying so
- **Input.** `demo/cabinet.py --key $key --player ANNA 900`, and then the same with `ANNE 100`.
- **The right answer.** Initials have three characters, so it refuses these, as it does `É`, or shows that it entered them as `ANN`.
- **What happened.** The second printed `Personal best: 900` and the row `1  ANNE  900  <- you`, which is on no board. Both plays were saved for good as one player, `ANN`.

### For the owner to decide
1. **A cheat's score outlives its venue.** One venue entered the highest score allowed. After that venue was taken out of the venues file, the score still led the world. Another player was told the points to pass it, and a play with those points got status 4, since it has 19 digits. README.md says that nothing removes such a score.
2. **A hacked cabinet can fill memory twice as fast as README.md says.** A day of one venue's limit is 864,000 plays. With random rules, seasons, scores and numbers, they took 400 MB, against 180 MB for new players on one set of boards. They were sent from 290 venues, to save waiting a day.
3. **A slow clock on the server can put a play in the wrong season for good.** With the simulated server 90 days slow, a rightly dated play got status 3, which blames the cabinet. Sent again with the time in that reply, it was entered in the season before, and stayed there once the clock was right. README.md doesn't say what a cabinet should correct its clock by.
4. **A table reply doesn't say which board or position it's for,** and README.md allows "any number" in the request. Two requests with one number, for different games and kinds of board that had the same row, got the very same bytes. So a cabinet that reuses a number can't tell a late reply for another table from its own. README.md warns of this only for plays.
5. **The release's own report says not to use Stet's SHA-256 for real secrets,** as no cryptographer has read it. Every signature rests on it, and README.md doesn't mention that. It agreed with Python's on every datagram that was checked.

### What was tried, and held
- Stopping or killing the first start on 300,000 of an old build's plays, five times before it listened. A kill while the log was being rewritten, at about 785,000 plays. After each, every row of the world's tables of plays and of players agreed with a plain sorted list.
- Syncs that fail with EIO now and then, on the built server, followed by a kill. All 1,452 answered plays were kept, and the 2,348 that got status 5 were each entered once later. SIGTERM during a stalled sync, and syncs of 2 seconds each.
- The server's clock stepping 400 days forward and back, and back to 1972, in a simulation. It recovered each time.
- 200,000 venues, each with a play and a table. IPv6, `localhost` and a second loopback address. 5,000 senders that closed their ports at once, and empty datagrams. SIGINT, SIGHUP and SIGPIPE, and handing over to a second process by `STET_TAKE_OVER`.
- Filling 16 to 256 MB, with bests that keep improving, a board for every play, or 50,000 venues, and then killing it and restarting at the same limit. Tables kept working, and it always restarted. At 16 MB, bursts of new plays got no reply where README.md promises status 5, but from 20 MB they got it.

## 2027-01-08, of commit eaec793
One bug, which takes both full memory and a flood. No rank, rival, milestone, best or row was wrong.

### Bug: while memory is full, one replayed play crowds out other venues
- **Input.** Start with `STET_MEMORY=64M` and 300 venues. Enter plays from 290 of them, with random scores and initials, until 100,000 in a row get status 5 (about 238,000 are saved). Replay one signed play of venue 5's that isn't saved, 100,000 times a second for 9 seconds. From the fourth second, when its allowance is long spent, have another venue send 50 table requests or resends a second.
- **The right answer.** They're all answered. README.md says that once the allowance is spent, other venues are answered as promptly as under the same number of wrongly signed datagrams, at this very rate, and excepts only a failing disk. It also says that resends and tables still work when memory is full. A replay takes no key, and every new play on the wire is then an unsaved one.
- **What happened.** About half got no reply, for as long as the flood lasted. In three runs each on the release build, 102 to 117 of 213 table requests were answered, and 99 to 110 of about 214 resends. At 150,000 a second, it was 66 of 213. With the signature spoiled, or a saved play replayed, the same server answered at least 98% at both rates. At 30,000 a second nothing was lost.
- When you repeat it, check that the play is still unsaved afterward. In one run it found room and was entered, and the flood then did no harm.

### For the owner to decide
Each of these was seen, and could hurt a player. README.md or NOTES.md names the first six, at least in part.
1. **A top 20 takes two requests,** as NOTES.md asks about. When a new leader arrived between the two, one player was listed twice, at ranks 13 and 14, and the leader not at all.
2. **A slow replay shuts a venue out of its own tables.** With one of its requests replayed 1,000 times a second, 19 of its 213 others were answered. Its resends share that allowance.
3. **While the disk is failing, a replayed play crowds out tables too,** though README.md names only resends. At 100,000 a second, another venue got 26 of 212 answered.
4. **An upgrade can leave neither build able to start.** The build from before boards of players (c90e599) held 400,000 plays by 217,000 players in 64 MB. This build exited with code 1 at that limit, and the old one then refused the data. With 128 MB this build started, and every best was right.
5. **A slow clock puts a play in the wrong season for good.** One that was 20 days slow entered today's play in 2026 Q4, and a resend with the right time left it there. A reused number with the same score and initials looks just the same, so that game is never entered.
6. **Full memory stops every venue's new plays,** and nothing removes old seasons.
7. **Replays of many venues' requests add up.** With one deep table request from each of 100 venues, at 100,000 a second in all, another venue got only 43 of 213 new plays answered, from the fourth second to the ninth. What's been accepted is a second or two, for one venue.
8. **Swapping the data folder for a copy, under a running server, can lose answered plays.** For under 10 ms, up to 11 plays still got status 0, and went only to the folder that had been moved away. Then the server logged it, and gave status 5.

### What was tried, and held
- 42,000 random requests against a new model, with kills and restarts: both versions, ties, the edges of every field and of a season, resends, reused numbers, and 0 to 22 rows wanted from any position.
- 16 kills and stops while busy, up to 490,000 plays, three quarters of them in one tie. Every answered play was kept, and a page took under 0.3 ms.
- 40 copies of two plays with one number at once, 200 times. Short, long and wrongly signed datagrams, unknown venues and versions, and odd venues files.
- Each data file cut short, changed and removed, after a stop and after a kill. The server kept every play or refused to start, except that a log cut short after a kill lost its end, with a line in the log. A link to the folder, a second server on it, and writes that fail and then work again.
- Filling 32, 64 and 128 MB, and restarting at the same limit. Replays of a table request, a saved play and a refused one. The demo cabinet's paging.
