// The mind of a copy. It has no habits of its own, and knows only what its figure has seen.
import random { Rng }
import ./actions { Action }
import ./memory { Memory, Trace }
import ./situation { Situation }
import ./view { View }

pub type Mimic {
  whims: Rng,
  situation: Situation = Situation {},
  pub readonly trail: List<Trace> = [],  // where each beat's action came from
}

pub fn Mimic.new(whims: Rng) -> Mimic { Mimic { whims } }

pub fn Mimic.choose(edit self, seen: View, memory: Memory) -> Action {
  claim @trail.last() is some(at) and @trail == old @trail + [at] and memory.records(at, result)

  @situation = @situation.next(seen)
  possible = actions.all.filter(action => seen.seems_possible(action))
  found = memory.recall(@situation, @trail.last(), possible, edit @whims)
  @trail.push(found)
  memory.fragment(found).action
}

// For claims, which can't call a method that edits.
pub fn Mimic.after_seeing(take self, seen: View, memory: Memory) -> Mimic? {
  _ = @choose(seen, memory)
  self
}
