# Reviews

## 2027-01-08, at 8163c83
**No bug found.**

### For the owner to decide
README.md or NOTES.md already names each of these. I tried them, and each could hurt a player. The worst is first.

1. **One person can fill the server, and replace all real play in one tide.** I opened 200 connections from one local address, and the next was told "The beach is full". Each typed `dance 80`. Over the next three tides, 1,675 of the copies' 1,680 actions were `dance`, so anyone who walks is plainly a person. Keeping the seeded examples didn't prevent that. Should one address, or one tide, be able to supply all 200 recordings?
2. **`where` gives an old place in the same words as a current one.** About ten beats after Elena was lost in the mist, I got "Look for Elena 3 north.", while `look` showed nobody on that spot. Should the reply say when it's only where they were last seen?
3. **Failed saves and then a restart reuse a tide's number and names.** With 60 players, I made writes fail before tide 2, and restarted during it. The next tide was also number 2, and 9 of its players had a name that a player had in the one before, against rule 5. The failed saves were logged.

### What I tried
All of this was on the built server, over real sockets, and mostly with a short `--beat`.
- **Whole games,** with random players: 1 for 230 tides, 5 for 40, 6 for 20 and 200 for 4, some of whom left in mid-tide. A separate model agreed with about 46,000 `where` replies, the figures' lines beside the map, and 1,331 ebbs (who was who, who was fooled, the score and the standing). Nobody was seen beyond three paces, and no player had a player's name from the tide before. The peak was 29 MB.
- **Traces,** after a visit with 65 waits in a row. In 210 traces, each beat that was credited to that visit had the action that I'd played, and no copy outwaited it. Most copies' longest pause was under 10 beats, and the longest of all was 58.
- **Odd input:** telnet bytes, NUL, non-ASCII names, capitals, CRLF, huge counts, overlong plans, lines of 1,024 and 1,025 bytes, a half-closed connection, and lines after `quit`.
- **Bad clients.** Four that sent lines as fast as they could cost another player no beats. One that never read was dropped. At the usual speed, a silent one dozed off after 15 minutes.
- **Secrecy.** About 9,000 arrivals around a flood got no odd forecast. Timing replies with a simple client didn't tell one person from five.
- **Restarts and the disk:** SIGTERM and SIGKILL in mid-tide, 20 kills just as a tide came in, and data reached through a link all kept the numbering. A second server on the same data exits with 3. A data file that's cut short, emptied, missing or has a flipped bit gives 4. With writes failing, or the folder removed, the game went on and logged it. Saving resumed once writes worked.

I didn't try a hung disk, a power failure, or the limit for one Internet address.

### What's called proved
In a scratch copy, every claim was still proved after I made the ebb ignore everyone's guesses and pledges. README.md didn't say that collecting them is only tested, and now does. The claims also allowed the ebb to print "was a copy" for a person, and a recording to have the wrong action. README.md named those two gaps away from the rules that they weaken, so I moved them. The program as committed got all three right in the games above.
