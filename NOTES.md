# Notes

## Rules that must always hold
1. Everything a copy does, even standing still, is something that was done at a recorded moment, and the ebb can name that moment.
2. A copy never waits for longer than the visitor that it borrows from had. Its Nth `wait` in a row comes from a moment that was at least the Nth in a row in that recording.
3. Nobody, person or copy, moves more than one step in a beat, or leaves the sand.
4. Nobody, person or copy, sees or reacts to anything more than three paces away. A copy goes by no more than a person in its place would know, which leaves out where it is and how wide the beach is, beyond the edges that are in sight.
5. Nothing I'm sent before the ebb depends on which of the others are copies, or on anyone else's guesses or pledge. The scenery and the lots have seeds that are drawn separately.
6. At each tide I get a new name, which nobody else has, and nobody had in the tide before, whichever saves failed and whenever the server was restarted. A tide whose number was saved counts as a tide, even if it was cut off before anyone heard of it.
7. A task for two takes two, and only pays if my partner was a person.
8. I never take a free boulder when I can reach one that someone holds alone, and likewise for cairns.
9. The ebb tells the truth about who was who, and everyone's ebb agrees on each person's score.
10. A pledge pays both of us or neither.
11. Giving every other figure the same guess never earns more than 0 for guesses.
12. `where` never disagrees with a figure's line beside the map that `look` would draw, and says "Look for" exactly when there is one. Apart from its reply, asking changes nothing for me or for anyone else.
13. No tide adds more than 10 recordings.

## Other rules
These are the ones that neither SPEC.md nor README.md gives.

### Tides
- Each stretch of the beach has eight figures. Copies make up the number, so the crowd's size never tells me that I'm alone.
- Every tide runs its full length, even if nobody is on it. The next comes 20 beats after it ebbs or is called off.
- If the server is too busy for a beat, the game pauses until the next.
- If I leave in mid-tide, for any reason, my figure stands where it was until the ebb. I still count as a person in the ebb's lines, with the score that I'd have been told. Those on the dunes don't count in those lines, the odds or the standing.
- A name may come back after two tides. Each time that the server starts and plays, it changes to the other half of the names, so they can show that it was restarted.

### On the beach
- Walking is never diagonal, but for sight and reach a diagonal is one pace. Figures and things don't block the way.
- I can carry three shells. When two figures want the same thing in a beat, the earlier name in the alphabet gets it.
- An action that's refused uses up the beat and ends my plan. To others it looks like standing still, and it's recorded that way. A copy can be refused too, and its trace shows what it tried.
- `lift` and `crown` go by the holds as they are at my turn, so one taken earlier in the same beat counts. Those who have just finished a task hold nothing. Among several things that would do, I take the one that's fewest steps away, then the northernmost, then the westernmost.
- While I hold a boulder or a capstone, I can gesture, but can't take or stack shells.
- A task with a copy goes through like any other, since refusing it would give the copy away.
- I can only guess about, pledge myself to, or ask `where` about figures that I've seen in this tide.
- `trust` doesn't bring back a pledge that I've withdrawn.
- If I go back to where I last saw a figure and they've gone, `where` still points to that spot, as in "You last saw Bob right here.", until I see them again.

### Copies
- There's no fixed limit on a copy's pause, since a person could prove themselves by outwaiting it. Where no recorded wait qualifies, it does something else that was recorded.
- A copy avoids what would be refused even if it were alone, but may try a thing that two others hold.
- With only the seeded examples, at least a tenth of the copies repeat a gesture in a tide, and at least a tenth follow one straight away with another. Gestures fill no more than a fifth of the copies' beats.

### The ebb
- A person's final guesses and pledge are those that they have when the ebb is told. Right guesses get their line even if they're worth 0.
- I never learn whom else a person picked. The number of people who trusted a copy includes me.
- The standing lists up to three people, met or not, and equal scores by name. I'm sorted by my name, and shown as YOU. My place is one more than the number who scored more.
- A gesture's line names the source that the copy used most for it, and the first used among equals. If any are my own visits, it chooses among those alone. It counts the other sources, and each recording is one source.
- `trace` covers everyone in the last tide that I played.
- My total score, and the ebb's knowing which visits were mine (my latest 200 that were recorded), last as long as my connection.

### Recordings and saves
- A visit is recorded up to its last action, and only qualifies if it had at least eight. Copies are never recorded. If my visit loses the draw, nothing else changes for me.
- A recording has a tide's number and name, and nothing else about the player.
- Saved data that has more than 10 recordings from one tide keeps them until they're the oldest.
- A tide's recordings are saved at its ebb. They're forgotten if it's cut off by a shutdown or a fault, or if they can't be saved.
- Each time that a server's first tide is held back, it's logged, everyone is told when the next tide is due, and the tide keeps its number. A later tide's number is saved as it comes in.

### Connections
- A line that isn't a command is forgiven. The connection ends after a line of over 1,024 bytes, 15 minutes without typing (or 200 beats, if that's longer), 128 KB of unread output, or a minute in which my client takes none of the output that's waiting.
