# Reviews

## 2027-01-08, at 8163c83
**No bug found.**

### For the owner to decide
README.md or NOTES.md already names each of these. I tried them, and each could hurt a player. The worst is first.

1. **One person can fill the server, and replace all real play in one tide.** I opened 200 connections from one local address, and the next was told "The beach is full". Each typed `dance 80`. Over the next three tides, 1,675 of the copies' 1,680 actions were `dance`, so anyone who walks is plainly a person. Keeping the seeded examples didn't prevent that. Should one address, or one tide, be able to supply all 200 recordings?
2. **`where` gives an old place in the same words as a current one.** About ten beats after Elena was lost in the mist, I got "Look for Elena 3 north.", while `look` showed nobody on that spot. Should the reply say when it's only where they were last seen?
3. **Failed saves and then a restart reuse a tide's number and names.** With 60 players, I made writes fail before tide 2, and restarted during it. The next tide was also number 2, and 9 of its players had a name that a player had in the one before, against rule 5. The failed saves were logged.

### What I tried
All of this was on the built server, over real sockets, and mostly with a short `--beat`.
- **Whole games,** with random players: 1 for 230 tides, 5 for 40, 6 for 20 and 200 for 4, some of whom left in mid-tide. A separate model agreed with about 46,000 `where` replies, the figures' lines beside the map, and 1,331 ebbs (who was who, who was fooled, the score and the standing). Nobody was seen beyond three paces, and no player had a player's name from the tide before. The peak was 29 MB.
- **Traces,** after a visit with 65 waits in a row. In 210 traces, each beat that was credited to that visit had the action that I'd played, and no copy outwaited it. Most copies' longest pause was under 10 beats, and the longest of all was 58.
- **Odd input:** telnet bytes, NUL, non-ASCII names, capitals, CRLF, huge counts, overlong plans, lines of 1,024 and 1,025 bytes, a half-closed connection, and lines after `quit`.
- **Bad clients.** Four that sent lines as fast as they could cost another player no beats. One that never read was dropped. At the usual speed, a silent one dozed off after 15 minutes.
- **Secrecy.** About 9,000 arrivals around a flood got no odd forecast. Timing replies with a simple client didn't tell one person from five.
- **Restarts and the disk:** SIGTERM and SIGKILL in mid-tide, 20 kills just as a tide came in, and data reached through a link all kept the numbering. A second server on the same data exits with 3. A data file that's cut short, emptied, missing or has a flipped bit gives 4. With writes failing, or the folder removed, the game went on and logged it. Saving resumed once writes worked.

I didn't try a hung disk, a power failure, or the limit for one Internet address.

### What's called proved
In a scratch copy, every claim was still proved after I made the ebb ignore everyone's guesses and pledges. README.md didn't say that collecting them is only tested, and now does. The claims also allowed the ebb to print "was a copy" for a person, and a recording to have the wrong action. README.md named those two gaps away from the rules that they weaken, so I moved them. The program as committed got all three right in the games above.

## 2027-01-08, second review, at d48b4ac
**No bug found.** I looked where the first review didn't.

### For the owner to decide
These are more of the gaps that README.md or NOTES.md already names. The worst is first.

1. **One person can return their own pledge in every tide.** Two connections each typed `w 18` and then `n 8` to meet in a corner, and pledged to each other. Each scored 23 in all 20 tides, without a shell, a task or any risk. They count in the standing like anyone else. Is that acceptable on a public server?
2. **A hung disk makes the server look dead.** I held up one sync for 150 seconds. The player in the tide got no word of why the game had stopped, and a newcomer who connected got no welcome in the three seconds that they waited. It was logged, and the game went on afterwards with its numbering intact. Should players have to wait for a save?
3. **On a new beach, a person can prove themselves in two beats.** With only the seeded examples, none of 1,050 copies made the same gesture twice in a row, and none waited for more than 16 beats in a row. So `wave 2` marks a person, until such play has been recorded. Should the seeded examples be more varied?

### What I tried
All of this was on the built server, over real sockets, and mostly with a short `--beat`.
- **Players who build cairns and do tasks:** 5 for 300 tides and 15 for 40, with kills and restarts between tides. A separate model agreed with about 162,000 beats: the news, overlapping maps, what taking and stacking leave on the ground, and about 5,500 reports of a finished task, each on its fifth beat and scored once. I left out 72 of the 2,100 visits, for which my client didn't have a map for every beat.
- **Where copies get their actions.** What each copy was seen to do matched its trace, apart from refusals. About 727,000 lines of traces had the action and the occasion that the named player really had at that beat. None came from a visit older than the latest 200, and YOU was always right, also after a restart. The mannerisms in 4,401 reports on a copy agreed with its trace.
- **A full server with people coming and going.** 170 players sent a million commands, while about 9,000 others came and left by `quit`, closing, a reset or an overlong line. None of the 170 was dropped, and no tide was called off. The peak was 31 MB.
- **Arriving as the tide comes in,** with 200 full recordings and up to 150 waiting. About 2,300 arrivals got no odd forecast.
- **The lots and timing.** In 1,000 tides, my name had each of the eight places in the alphabet between 106 and 141 times, which fits a fair draw. The delay in replies at each beat didn't tell one person from five.
- **Slow typing, at the usual speed.** A line sent a byte every 200 seconds was obeyed. A blank line, or a command after 890 seconds, kept the player's place. One who stopped in mid-line dozed off after 15 minutes.
- **Running it.** The game went on through 150 seconds of failed syncs, and then saved again. Suspending it for 10 seconds lost no beat of a plan. Four handovers to a new process by `STET_TAKE_OVER` kept the numbering. I also tried bad options, `--beat 1m`, listening on IPv6, and 500 commands pasted at once.

A power failure and the limit for one Internet address are still untried.
