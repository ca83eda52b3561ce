// The beach during one tide, and the rules for what a figure can do on it. Nothing here knows which
// figures are copies, so the rules can't treat them differently.
import random
import ./actions { Action, Refusal, Task }
import ./ground { Ground }
import ./names
import ./sand { Spot, Stretches }

pub const max_shells = 3

// This is long enough to back away from a partner that you don't trust.
pub const beats_per_task = 5

// A figure's hold on a boulder or a capstone. Once the task is done, it lasts until the next beat.
pub data Grip { task: Task, site: Spot, beats_shared: Int = 0, is_done: Bool = false }

// A finished task, and the two figures that did it.
pub data Feat { task: Task, first: Size, second: Size }

pub data Figure {
  name: Text,
  at: Spot,
  shells: Int = 0,   // in its hands
  stacked: Int = 0,  // shells that it has added to cairns
  grip: Grip? = none,
  did: Action = :rest,       // in the latest beat
  refusal: Refusal? = none,  // why it rested, if it tried to do something else
}

pub type Beach {
  pub readonly ground: Ground,
  pub readonly figures: List<Figure>,
  pub readonly feats: List<Feat> = [],
  pub readonly beat: Int = 0,  // how many have been played
}
  // **Movement.** Nobody is ever off the sand.
  claim every figure in @figures {
    0 <= figure.at.x < @ground.stretches * sand.stretch_width and 0 <= figure.at.y < sand.depth
  }

  // **Tasks.** Nobody finishes one alone.
  claim every feat in @feats { feat.first != feat.second }

pub spec fn is_within_a_step(from: Spot, to: Spot) -> Bool {
  (to.x - from.x).abs() + (to.y - from.y).abs() <= 1
}

// A figure does what it tries, or else is refused and does nothing.
pub spec fn has_tried(figure: Figure, action: Action) -> Bool {
  figure.did == if figure.refusal is none { action } else { Action.rest }
}

pub fn Beach.new(stretches: Stretches, previous_names: [Text], seed: u64) -> Beach {
  var rng = random.new(seed), figures = List<Figure>()
  for name in names.deal(stretches, previous_names, edit rng) {
    figures.push(Figure { name, at: sand.any_spot(rng.below(stretches), edit rng) })
  }

  Beach.arranged(Ground(stretches, rng.next()), figures)
}

pub fn Beach.arranged(take ground: Ground, take figures: List<Figure>) -> Beach {
  require figures.all(figure => figure.at.is_on_sand(ground.stretches))

  Beach { ground, figures }
}

// Plays one beat, in which each figure tries one action. They go in the order of their names.
pub fn Beach.advance(edit self, attempts: [Action]) {
  require attempts.size == @figures.size

  // **Movement.** Nobody moves more than a step in a beat.
  claim @figures.size == (old @figures).size
  claim every index, figure in @figures {
    is_within_a_step((old @figures)[index].at, figure.at) and has_tried(figure, attempts[index])
  }

  @beat += 1
  for index, action in attempts {
    held = @figures.filter_map(figure => figure.grip?.site)
    @figures[index].attempt(action, edit @ground, held)
  }

  for index in 0..@figures.size { @heave(index) }
  @ground.wash(@beat)
}

// Counts a beat of work for a figure that has a partner. The later of the two finishes the task.
fn Beach.heave(edit self, index: Size) {
  var grip = @figures[index].grip else return
  partner = @partner_of(index, grip.site)
  grip.beats_shared = if partner is none { 0 } else { grip.beats_shared + 1 }
  if partner is some(other)
      and other < index
      and @figures[other].grip is some(theirs)
      and min(grip.beats_shared, theirs.beats_shared) >= beats_per_task {
    grip.is_done = true
    @figures[other].grip = grip
    @ground.finish(grip.task, grip.site)
    @feats.push(Feat { task: grip.task, first: other, second: index })
  }

  @figures[index].grip = grip
}

fn Beach.partner_of(self, index: Size, site: Spot) -> Size? {
  for other, figure in @figures {
    if other != index and figure.grip?.site == site { return other }
  }

  none
}

// Names a figure's partner in each task that it has finished.
pub fn Beach.past_partners(self, index: Size) -> List<Text> {
  var partners = List<Text>()
  for feat in @feats {
    if feat.first == index { partners.push(@figures[feat.second].name) }
    if feat.second == index { partners.push(@figures[feat.first].name) }
  }

  partners
}

fn Figure.attempt(edit self, action: Action, edit ground: Ground, held: [Spot]) {
  if @grip is some(grip) and grip.is_done { @grip = none }
  @did = action
  @refusal = none
  @act(action, edit ground, held) catch refusal {
    @did = :rest
    @refusal = refusal
  }
}

fn Figure.act(edit self, action: Action, edit ground: Ground, held: [Spot]) {
  match action {
    :rest | :gesture(_) => {}
    :step(direction) => {
      next = @at.plus(direction.offset)
      if not next.is_on_sand(ground.stretches) { fail Refusal.edge }
      @at = next
      @grip = none
    }
    :gather | :stack | :take_hold(_) if @grip is not none => fail Refusal.holding
    :take_hold(task) => @grip = Grip { task, site: ground.site_for(task, @at, held) }
    :gather => {
      if @shells == max_shells { fail Refusal.hands_full }
      ground.gather(@at)
      @shells += 1
    }
    :stack => {
      if @shells == 0 { fail Refusal.hands_empty }
      ground.stack(@at)
      @shells -= 1
      @stacked += 1
    }
  }
}
