# Notes

## Open questions
- The spec doesn't say what happens when a task for two is shared with a copy. Refusing it would give the copy away, so it goes through like any other, and costs points at the ebb.
- The spec doesn't say when a newcomer may join. A figure that appeared in mid-tide could only be a person, so newcomers wait for the next tide.

## Rules that must always hold
1. Everything a copy does, even standing still, is something that was done at a recorded moment, and the ebb can name that moment.
2. Nobody, person or copy, moves more than one step in a beat, or leaves the sand.
3. Nobody, person or copy, sees or reacts to anything more than three paces away.
4. Nothing I'm sent before the ebb depends on which of the others are copies.
5. At each tide I get a new name, which nobody else has, and nobody had in the tide before.
6. A task for two takes two, and only pays if my partner was a person.
7. The ebb tells the truth about who was who.
