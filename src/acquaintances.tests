import random
import ./actions { Action }
import ./beach { Beach }
import ./sand { Direction, Spot }

fn any_action(edit rng: random.Rng) -> Action {
  if rng.below(4) == 0 { return actions.all[rng.below(actions.all.size)] }
  :step(Direction.all[rng.below(4)])
}

// The model reads true spots off the beach, and never counts a step.
test "over a whole tide, each figure is placed where it last was within three paces" (seed: u64) {
  var beach = Beach(1, 1, seed), rng = random.new(seed), spots = Map<Text, Spot>()
  var met = Acquaintances(View(beach, 0))
  for _ in 0..=80 {
    here = beach.figures[0].at
    for other in beach.figures[1..] {
      if here.offset_to(other.at).paces() <= 3 { spots[other.name] = other.at }
    }

    expect met.names() == spots.keys()
    expect met.last_seen.values() == spots.map((_, spot) => here.offset_to(spot))

    beach.advance(beach.figures.map(_ => any_action(edit rng)))
    met.note(View(beach, 0))
  }
}
