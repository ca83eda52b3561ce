# Notes

## Rules that must always hold
1. Everything a copy does, even standing still, is something that was done at a recorded moment, and the ebb can name that moment.
2. Nobody, person or copy, moves more than one step in a beat, or leaves the sand.
3. Nobody, person or copy, sees or reacts to anything more than three paces away.
4. Nothing I'm sent before the ebb depends on which of the others are copies. The scenery and the lots have seeds that are drawn separately.
5. At each tide I get a new name, which nobody else has, and nobody had in the tide before, whichever saves failed and whenever the server was restarted. A tide whose number was saved counts as a tide, even if it was cut off before anyone heard of it.
6. A task for two takes two, and only pays if my partner was a person.
7. The ebb tells the truth about who was who.
8. A copy never waits for longer than the visitor that it borrows from had. Its Nth `wait` in a row comes from a moment that was at least the Nth in a row in that recording.
9. I never take a free boulder when I can reach one that someone holds alone, and likewise for cairns.
10. A copy goes by no more than a person in its place would know. That leaves out where it is and how wide the beach is, beyond the edges that are in sight.
11. A pledge pays both of us or neither, and everyone's ebb agrees on each person's score.
12. Giving every other figure the same guess never earns more than 0 for guesses.
13. Nothing I'm sent before the ebb depends on anyone else's guesses or pledge.
14. `where` never disagrees with a figure's line beside the map that `look` would draw, and says "Look for" exactly when there is one.
15. Apart from its reply, asking `where` changes nothing for me or for anyone else.
16. No tide adds more than 10 recordings.

## Other rules
- The beach has one stretch, with eight figures, for every five people or fewer. Copies make up the rest, so the crowd's size never tells me that I'm alone. The beach's width may give the headcount to within five.
- A newcomer has no figure until the next tide, since one that appeared in mid-tide could only be a person.
- Tides keep one timetable, since one that came sooner to an empty beach would tell me that I'm alone. The first comes 10 beats after the server starts, unless it's held back, and each later one 20 beats after an ebb. Every tide is numbered and runs its full length, even if nobody is on it.
- Beats fall at fixed times. If the server is too busy for one, the game pauses until the next.
- If I leave in mid-tide, for any reason, my figure stands where it was until the ebb, and my guesses and pledge stand as they were. I still count as a person in the odds, the ebb's lines and the standing, with the score that I'd have been told. Those on the dunes count in none of them.
- A tide that's called off scores nothing, and its guesses and pledges are forgotten.
- Walking is never diagonal, but for sight and reach a diagonal is one pace. Figures and things don't block the way.
- I can carry three shells. When two figures want the same thing in a beat, the earlier name in the alphabet gets it.
- An action that's refused uses up the beat and ends my plan. To others it looks like standing still, and it's recorded that way. A copy can be refused too, and its trace shows what it tried.
- There's no fixed limit on a copy's pause, since a person could prove themselves by outwaiting it. Where no recorded wait qualifies, it does something else that was recorded.
- With only the seeded examples, at least a tenth of the copies repeat a gesture in a tide, and at least a tenth follow one straight away with another. Gestures fill no more than a fifth of the copies' beats.
- A refused action counts as a beat of a copy's pause, as it does of a visitor's. A copy avoids what would be refused even if it were alone, but may try a thing that two others hold.
- `lift` and `crown` go by the holds as they are at my turn, so one taken earlier in the same beat counts. Those who have just finished a task hold nothing. Among several things that would do, I take the one that's fewest steps away, then the northernmost, then the westernmost.
- While I hold a boulder or a capstone, I can gesture, but can't take or stack shells.
- A task with a copy goes through like any other, since refusing it would give the copy away. It costs points at the ebb.
- I have one pledge at most, until the tide ends, and it makes my guess about that figure a trust. A later pledge replaces it, and the earlier figure stays trusted. Doubting the pledged figure withdraws it. `trust` neither withdraws a pledge nor brings one back.
- Guesses pay by the odds, and a pledge scores on top of its trust, as README.md gives them. Right guesses get their line at the ebb even if they're worth 0.
- Only each person's final guesses and pledge count, which are those that they have when the ebb is told. Of a person whom I met, I learn what they made of me, and never whom else they picked. Of a copy that I met, I learn how many people trusted it, including me.
- The standing lists up to three people, met or not, by this tide's score, and equal scores by name. I'm sorted by my name, and shown as YOU. My place is one more than the number who scored more.
- A gesture's line names the source that the copy used most for it, and the first used among equals. If any are my own visits, it chooses among those alone. It counts the other sources, and each recording is one source.
- I can only guess about, pledge myself to, or ask `where` about figures that I've seen in this tide. `trace` covers everyone in the last tide that I played.
- `where` counts from where I stand to the spot where I last saw the figure. It never follows anyone into the mist. If I go back and they've gone, it still points to that spot, as in "You last saw Bob right here.", until I see them again.
- A visit is recorded up to its last action, and only if it had at least eight. Copies are never recorded. If more than 10 visits qualify in a tide, each has the same chance of being kept, and nothing else changes for the players of the others.
- The sea keeps the latest 200 visits, and all of the seeded examples. Saved data that has more than 10 from one tide keeps them until they're the oldest. A recording has a tide's number and name, and nothing else about the player.
- A tide's recordings are saved at its ebb. They're forgotten if it's cut off by a shutdown or a fault, or if they can't be saved, which is logged.
- The game waits for each save, so a hung disk pauses it for everyone.
- A name may come back after two tides. Each time that the server starts and plays, it changes to the other half of the names, so they can show that it was restarted.
- A server's first tide only comes in once its number is saved. Each time that fails, it's logged, everyone is told when the next tide is due, and it's tried again 20 beats later with the same number, whoever is there. A later tide's number is saved as it comes in, and the tide goes on if that fails.
- One person may connect many times, and each connection counts as a person.
- My total score, and the ebb's knowing which visits were mine (my latest 200 that were recorded), last as long as my connection.
- A line that isn't a command is forgiven. The connection ends after a line of over 1,024 bytes, 15 minutes without typing (or 200 beats, if that's longer), 128 KB of unread output, or a minute in which my client takes none of the output that's waiting.
