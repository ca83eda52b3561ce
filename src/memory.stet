// Recorded play, and how a copy finds a moment in it.
import random { Rng }
import ./actions { Action }
import ./situation { Situation }

// These are in the units of Situation.difference.
const follow_on_bonus = 14  // so that a copy borrows whole mannerisms, and not single twitches
const seeded_penalty = 4    // so that real play takes over from the seeded examples
const whim = 6              // so that two copies in the same situation needn't do the same
const impossible_penalty = 1_000

// Whose play a recording is.
pub type Origin = seeded(rehearsal: Int, name: Text) | visit(tide: Int, name: Text)

// One moment, and what the visitor did next.
pub data Fragment { situation: Situation, action: Action }

// One visitor's tide, with a fragment for each beat.
pub data Recording { origin: Origin, fragments: List<Fragment> } where fragments.size > 0

// Where to find a fragment.
pub data Trace { recording: Size, beat: Size }

pub data Memory { recordings: List<Recording> } where recordings.size > 0

pub fn Memory.fragment(self, at: Trace) -> Fragment { @recordings[at.recording].fragments[at.beat] }

// Whether there is such a moment, and this is what was done at it.
pub spec fn Memory.records(self, at: Trace, action: Action) -> Bool {
  @has(at) and @recordings[at.recording].fragments[at.beat].action == action
}

pub spec fn Memory.has(self, at: Trace) -> Bool {
  at.recording < @recordings.size and at.beat < @recordings[at.recording].fragments.size
}

// Finds the moment that's most like `now`, give or take a whim. `previous` is what was found for
// the beat before.
pub fn Memory.recall(
  self,
  now: Situation,
  previous: Trace?,
  possible: [Action],
  edit rng: Rng,
) -> Trace {
  claim @has(result)

  follow_on = previous.map(last => Trace { ..last, beat: last.beat + 1 })
  var best = Trace { recording: 0, beat: 0 }, lowest = Int.max_value()
  for index, recording in @recordings {
    for beat, fragment in recording.fragments {
      candidate = Trace { recording: index, beat }
      var cost = now.difference(fragment.situation) + rng.below(whim)
      if recording.origin is :seeded(_, _) { cost += seeded_penalty }
      if follow_on == candidate { cost -= follow_on_bonus }
      if cost < lowest and not possible.has(fragment.action) { cost += impossible_penalty }
      if cost < lowest {
        best = candidate
        lowest = cost
      }
    }
  }

  best
}
