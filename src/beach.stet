// The beach during one tide, and the rules for what a figure can do on it. Nothing here knows which
// figures are copies, so the rules can't treat them differently.
import random { Rng }
import ./actions { Action, Refusal }
import ./names
import ./sand { Spot, Stretches }

pub data Figure {
  name: Text,
  at: Spot,
  did: Action = :rest,       // in the latest beat
  refusal: Refusal? = none,  // why it rested, if it tried to do something else
}

pub type Beach { pub readonly stretches: Stretches, pub readonly figures: List<Figure> }

pub fn Beach.new(stretches: Stretches, previous_names: [Text], seed: u64) -> Beach {
  var rng = random.new(seed), figures = List<Figure>()
  for name in names.deal(stretches, previous_names, edit rng) {
    figures.push(Figure { name, at: any_spot(rng.below(stretches), edit rng) })
  }

  Beach.arranged(stretches, figures)
}

pub fn Beach.arranged(stretches: Stretches, take figures: List<Figure>) -> Beach {
  require figures.all(figure => figure.at.is_on_sand(stretches))

  Beach { stretches, figures }
}

fn any_spot(stretch: Int, edit rng: Rng) -> Spot {
  Spot { x: stretch * sand.stretch_width + rng.below(sand.stretch_width), y: rng.below(sand.depth) }
}

// Plays one beat, in which each figure tries one action.
pub fn Beach.advance(edit self, attempts: [Action]) {
  require attempts.size == @figures.size

  for index, action in attempts { @figures[index].attempt(action, @stretches) }
}

fn Figure.attempt(edit self, action: Action, stretches: Stretches) {
  @did = action
  @refusal = none
  @act(action, stretches) catch refusal {
    @did = :rest
    @refusal = refusal
  }
}

fn Figure.act(edit self, action: Action, stretches: Stretches) {
  match action {
    :rest => {}
    :step(direction) => {
      next = @at.plus(direction.offset)
      if not next.is_on_sand(stretches) { fail Refusal.edge }
      @at = next
    }
  }
}
