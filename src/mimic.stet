// The mind of a copy. It has no habits of its own, and knows only what its figure has seen. The
// code calls a copy a mimic, since `copy` is a reserved word in Stet.
import random { Rng }
import ./actions { Action }
import ./memory { Bookmark, Memory }
import ./situation { Situation }
import ./view { View }

pub type Mimic {
  whims: Rng,
  situation: Situation = Situation {},
  pause: Size = 0,  // how many beats in a row it had stood still, when it last chose
  pub readonly trail: List<Bookmark> = [],  // where each beat's action came from
}

pub fn Mimic.new(whims: Rng) -> Mimic { Mimic { whims } }

// Its count of still beats leaves out none of the waits on its trail.
pub spec fn Mimic.has_kept_count(self, memory: Memory) -> Bool {
  memory.final_pause(@trail) <= @pause + 1
}

pub fn Mimic.choose(edit self, seen: View, memory: Memory) -> Action {
  claim @trail.last() is some(at) and @trail == old @trail + [at] and memory.records(at, result)
  claim if (old self).has_kept_count(memory) and memory.allows_pauses(old @trail) {
    @has_kept_count(memory) and memory.allows_pauses(@trail)
  }

  // A refusal doesn't end a pause, just as it doesn't in a recording.
  has_waited = @trail.last() is some(last) and memory.fragment(last).action is :rest
  @pause = if has_waited or seen.me.refusal is not none { @pause + 1 } else { 0 }
  @situation = @situation.next(seen)
  possible = actions.all.filter(action => seen.seems_possible(action))
  found = memory.recall(@situation, @trail.last(), @pause, possible, edit @whims)
  @trail.push(found)
  memory.fragment(found).action
}

// For claims, which can't call a method that edits.
pub fn Mimic.after_seeing(take self, seen: View, memory: Memory) -> Mimic? {
  _ = @choose(seen, memory)
  self
}
