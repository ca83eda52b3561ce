// Recorded play, and how a copy finds a moment in it.
import random { Rng }
import ./actions { Action }
import ./situation { Situation }

// These are in the units of Situation.difference.
const follow_on_bonus = 14  // so that a copy borrows whole mannerisms, and not single twitches
const seeded_penalty = 4    // so that real play takes over from the seeded examples
const whim = 6              // so that two copies in the same situation needn't do the same
const impossible_penalty = 1_000

// Whose play a recording is.
pub type Origin = seeded(rehearsal: Int, name: Text) | visit(tide: Int, name: Text)

// One moment, and what the visitor did next.
pub data Fragment { situation: Situation, action: Action }

// One visitor's tide, with a fragment for each beat.
pub data Recording { origin: Origin, fragments: List<Fragment> } where fragments.size > 0

// Where to find a fragment.
pub data Bookmark { recording: Size, beat: Size }

pub data Memory { recordings: List<Recording> } where recordings.size > 0

pub fn Memory.fragment(self, at: Bookmark) -> Fragment {
  @recordings[at.recording].fragments[at.beat]
}

// Whether there is such a moment, and this is what was done at it.
pub spec fn Memory.records(self, at: Bookmark, action: Action) -> Bool {
  @has(at) and @recordings[at.recording].fragments[at.beat].action == action
}

pub spec fn Memory.has(self, at: Bookmark) -> Bool {
  at.recording < @recordings.size and at.beat < @recordings[at.recording].fragments.size
}

// How many waits in a row a recording has, just before this beat.
spec fn pause_before(beat: Int, fragments: [Fragment]) -> Int {
  claim result >= 0

  if beat <= 0 or fragments.get(beat - 1)?.action != :rest { return 0 }
  pause_before(beat - 1, fragments) + 1
}

// This is N for the Nth wait in a row in its recording, and 0 for any other moment.
pub spec fn Memory.pause_at(self, at: Bookmark) -> Int {
  if @has(at) {
    pause_before(at.beat + 1, @recordings[at.recording].fragments)
  } else {
    0
  }
}

// How many waits in a row a copy's trail ends with.
pub spec fn Memory.final_pause(self, trail: [Bookmark]) -> Int {
  last = trail.last() else return 0
  if @records(last, :rest) { @final_pause(trail[..trail.size - 1]) + 1 } else { 0 }
}

// Each Nth wait in a row is from a moment that was at least the Nth in a row.
pub spec fn Memory.allows_pauses(self, trail: [Bookmark]) -> Bool {
  every beat, at in trail { @final_pause(trail[..beat + 1]) <= @pause_at(at) }
}

// Finds the moment that's most like `now`, give or take a whim. `previous` is what was found for
// the beat before. The copy has stood still for `pause` beats, so a wait only qualifies if its
// visitor had too.
pub fn Memory.recall(
  self,
  now: Situation,
  previous: Bookmark?,
  pause: Size,
  possible: [Action],
  edit rng: Rng,
) -> Bookmark {
  claim @has(result)
  claim if @records(result, :rest) { @pause_at(result) > pause }

  follow_on = previous.map(last => Bookmark { ..last, beat: last.beat + 1 })
  var best: Bookmark? = none, lowest = Int.max_value()
  for index, recording in @recordings {
    var waits = 0
    for beat, fragment in recording.fragments {
      invariant waits == pause_before(beat, recording.fragments)

      waits = if fragment.action is :rest { waits + 1 } else { 0 }
      candidate = Bookmark { recording: index, beat }
      var cost = now.difference(fragment.situation) + rng.below(whim)
      if recording.origin is :seeded(_, _) { cost += seeded_penalty }
      if follow_on == candidate { cost -= follow_on_bonus }

      // This comes after the costly part, so that a beat takes as long whoever is pausing.
      if cost >= lowest or (fragment.action is :rest and waits <= pause) { continue }
      if not possible.has(fragment.action) { cost += impossible_penalty }
      if cost < lowest {
        best = candidate
        lowest = cost
      }
    }
  }

  best else panic("the seeded examples always offer something other than a wait")
}
