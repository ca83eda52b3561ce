// The beach during one tide, and the rules for what a figure can do on it. Nothing here knows which
// figures are copies, so the rules can't treat them differently.
import random
import ./actions { Action, Refusal }
import ./ground { Ground }
import ./names
import ./sand { Spot, Stretches }

pub const max_shells = 3

pub data Figure {
  name: Text,
  at: Spot,
  shells: Int = 0,           // in its hands
  stacked: Int = 0,          // shells that it has added to cairns
  did: Action = :rest,       // in the latest beat
  refusal: Refusal? = none,  // why it rested, if it tried to do something else
}

pub type Beach {
  pub readonly ground: Ground,
  pub readonly figures: List<Figure>,
  pub readonly beat: Int = 0,  // how many have been played
}

pub fn Beach.new(stretches: Stretches, previous_names: [Text], seed: u64) -> Beach {
  var rng = random.new(seed), figures = List<Figure>()
  for name in names.deal(stretches, previous_names, edit rng) {
    figures.push(Figure { name, at: sand.any_spot(rng.below(stretches), edit rng) })
  }

  Beach.arranged(Ground(stretches, rng.next()), figures)
}

pub fn Beach.arranged(take ground: Ground, take figures: List<Figure>) -> Beach {
  require figures.all(figure => figure.at.is_on_sand(ground.stretches))

  Beach { ground, figures }
}

// Plays one beat, in which each figure tries one action. They go in the order of their names.
pub fn Beach.advance(edit self, attempts: [Action]) {
  require attempts.size == @figures.size

  @beat += 1
  for index, action in attempts { @figures[index].attempt(action, edit @ground) }
  @ground.wash(@beat)
}

fn Figure.attempt(edit self, action: Action, edit ground: Ground) {
  @did = action
  @refusal = none
  @act(action, edit ground) catch refusal {
    @did = :rest
    @refusal = refusal
  }
}

fn Figure.act(edit self, action: Action, edit ground: Ground) {
  match action {
    :rest | :gesture(_) => {}
    :step(direction) => {
      next = @at.plus(direction.offset)
      if not next.is_on_sand(ground.stretches) { fail Refusal.edge }
      @at = next
    }
    :gather => {
      if @shells == max_shells { fail Refusal.hands_full }
      ground.gather(@at)
      @shells += 1
    }
    :stack => {
      if @shells == 0 { fail Refusal.hands_empty }
      ground.stack(@at)
      @shells -= 1
      @stacked += 1
    }
  }
}
