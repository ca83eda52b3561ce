// The beach during one tide, and the rules for what a figure can do on it. Nothing here knows which
// figures are copies, so the rules can't treat them differently. The claims' terms and lemmas are
// in beach_proofs.stet.
part beach_proofs

import random
import ./actions { Action, Refusal, Task }
import ./ground { Ground, is_in_reach, needed_for }
import ./names { Batch }
import ./sand { Spot, Stretches }

pub const max_shells = 3

// This is long enough to back away from a partner that you don't trust.
pub const beats_per_task = 5

// ## What a figure can do

// A figure's hold on a boulder or a capstone. Once the task is done, it lasts until the next beat.
pub data Grip { task: Task, site: Spot, beats_shared: Int = 0, is_done: Bool = false }

pub data Figure {
  name: Text,
  at: Spot,
  shells: Int = 0,   // in its hands
  stacked: Int = 0,  // shells that it has added to cairns
  grip: Grip? = none,
  did: Action = :rest,       // in the latest beat
  refusal: Refusal? = none,  // why it rested, if it tried to do something else
}

// Fails with a Refusal if the rules don't allow this. `held` has a spot once for each figure that
// has hold of it.
fn Figure.act(edit self, action: Action, edit ground: Ground, held: [Spot]) {
  match action {
    :rest | :gesture(_) => {}
    :step(direction) => {
      next = @at.plus(direction.offset)
      if not next.is_on_sand(ground.stretches) { fail Refusal.edge }
      @at = next
      @grip = none
    }
    :gather | :stack | :take_hold(_) if @grip is not none => fail Refusal.holding
    :take_hold(task) => @grip = Grip { task, site: ground.site_for(task, @at, held) }
    :gather => {
      if @shells == max_shells { fail Refusal.hands_full }
      ground.gather(@at)
      @shells += 1
    }
    :stack => {
      if @shells == 0 { fail Refusal.hands_empty }
      ground.stack(@at)
      @shells -= 1
      @stacked += 1
    }
  }
}

// A figure that's refused is seen to rest.
fn Figure.attempt(edit self, action: Action, edit ground: Ground, held: [Spot]) {
  claim ground.stretches == old ground.stretches
  claim has_obeyed(old self, self, action, ground.stretches) and has_true_hands(old self, self, 0)
  claim if needs_hands(action) {
    (@refusal is none) == any spot: Spot {
      can_handle(old self, action, old ground, spot, held.count_of(spot))
    }
  }

  claim @grip?.is_done != true
  claim if @did is :take_hold(task) {
    ((old @grip)?.is_done else true) and every site: Spot {
      if (old ground).offers(needed_for(task), @at, site) and held.count_of(site) == 1 {
        @grip is some(grip) and held.count_of(grip.site) == 1
      }
    }
  }

  claim every spot: Spot {
    if (old ground).at(spot) is some(:boulder) | some(:cairn) {
      ground.at(spot) == (old ground).at(spot)
    }
  }

  // Only hands change the ground or take hold of it, and only in reach.
  claim every spot: Spot {
    if not (needs_hands(action) and is_in_reach(old @at, spot)) {
      ground.at(spot) == (old ground).at(spot)
        and (@grip?.site != spot or (old @grip)?.site == spot)
    }
  }

  if @grip is some(grip) and grip.is_done { @grip = none }
  @did = action
  @refusal = none
  @act(action, edit ground, held) catch refusal {
    @did = :rest
    @refusal = refusal
  }
}

// ## The beach

// A finished task, and the two figures that did it.
pub data Feat { task: Task, first: Size, second: Size }

pub type Beach {
  pub readonly ground: Ground,
  pub readonly figures: List<Figure>,
  pub readonly feats: List<Feat> = [],
  pub readonly beat: Int = 0,  // how many have been played
}
  // **Movement.** Nobody is ever off the sand.
  claim every figure in @figures { sand.covers(@ground.stretches, figure.at.x, figure.at.y) }

  // **Names.** No two figures have the same one.
  claim have_distinct_names(@figures)

  // **Tasks.** Nobody finishes one alone.
  claim every feat in @feats { feat.first < feat.second < @figures.size }

pub fn Beach.new(stretches: Stretches, batch: Batch, seed: u64) -> Beach {
  claim result.figures.size == stretches * 8 and result.feats.is_empty()
  claim every figure in result.figures {
    figure.grip is none and figure.shells == 0 and figure.stacked == 0
  }

  claim every figure in result.figures { names.is_in_batch(figure.name, batch) }

  var rng = random.new(seed), figures = List<Figure>()
  dealt = names.deal(stretches, batch, edit rng)
  for placed, name in dealt {
    invariant figures.size == placed
      and every index in 0..placed { figures[index].name == dealt[index] }

    figures.push(Figure { name, at: sand.any_spot(rng.below(stretches), edit rng) })
  }

  Beach.arranged(Ground(stretches, rng.next()), figures)
}

pub fn Beach.arranged(take ground: Ground, take figures: List<Figure>) -> Beach {
  require figures.all(figure => figure.at.is_on_sand(ground.stretches))
  proved require have_distinct_names(figures)

  Beach { ground, figures }
}

// Plays one beat, in which each figure tries one action. They go in the order of their names.
pub fn Beach.advance(edit self, attempts: [Action]) {
  require attempts.size == @figures.size

  // **Movement.** Nobody moves more than a step in a beat.
  claim @figures.size == (old @figures).size
  claim every index, figure in @figures {
    is_within_a_step((old @figures)[index].at, figure.at) and has_tried(figure, attempts[index])
  }

  // **Actions.** Everyone walks, rests and gestures as they choose.
  claim @ground.stretches == old @ground.stretches
  claim every index, figure in @figures {
    has_obeyed((old @figures)[index], figure, attempts[index], @ground.stretches)
  }

  // Nor is a shell, a cairn or a hold refused, unless someone else may have got there first.
  claim every index, figure in @figures { is_refused_fairly(figure, index, old self, attempts) }

  // **Joining.** Nobody takes a free boulder or cairn, if they can reach one that's held alone.
  claim every index, figure in @figures { has_joined(figure, index, old self, @figures) }

  // **Tasks.** A hold counts at most one beat at a time, and starts again whenever it's alone.
  claim every index, figure in @figures { has_true_hands((old @figures)[index], figure, 1) }
  claim every index, figure in @figures {
    if figure.grip is some(grip) and grip.beats_shared > 0 {
      has_company(index, grip.site, @figures)
    }
  }

  // No finished task is forgotten, and each new one was earned.
  claim (old @feats).is_prefix_of(@feats)
  claim every feat in @feats[(old @feats).size..] { is_earned(feat, @figures) }

  @beat += 1
  @take_turns(attempts)
  spec acted = @figures
  for turn in 0..@figures.size {
    // Heaving only counts beats and finishes tasks. It doesn't change who holds what.
    invariant every index, figure in @figures {
      figure.grip?.site == acted[index].grip?.site
        and figure == Figure { ..acted[index], grip: figure.grip }
    }

    invariant every index in turn..@figures.size { @figures[index] == acted[index] }
    invariant every index in 0..turn {
      if @figures[index].grip is some(grip) and grip.beats_shared > 0 {
        has_company(index, grip.site, acted)
      }
    }

    // A task is finished on the turn of the later of its two figures.
    invariant every feat in @feats[(old @feats).size..] {
      feat.second < turn and is_earned(feat, @figures)
    }

    @heave(turn)
  }

  @ground.wash(@beat)
}

fn Beach.take_turns(edit self, attempts: [Action]) {
  require attempts.size == @figures.size
  claim @figures.size == attempts.size and @ground.stretches == old @ground.stretches
  claim every index, figure in @figures {
    has_obeyed((old @figures)[index], figure, attempts[index], @ground.stretches)
  }

  claim every index, figure in @figures { is_refused_fairly(figure, index, old self, attempts) }
  claim every index, figure in @figures { has_joined(figure, index, old self, @figures) }

  claim every index, figure in @figures { has_true_hands((old @figures)[index], figure, 0) }

  for turn, action in attempts {
    // A spot that nobody has reached for yet is as free as when the beat began.
    invariant every spot: Spot {
      if not is_contested(spot, old @figures, attempts, turn) {
        @ground.at(spot) == (old @ground).at(spot)
          and holders_of(spot, @figures) <= holders_of(spot, old @figures)
      }
    }

    invariant every spot: Spot {
      if (old @ground).at(spot) is some(:boulder) | some(:cairn) {
        @ground.at(spot) == (old @ground).at(spot)
      }
    }

    // Those whose turn is still to come are as they were when the beat began.
    invariant every index in turn..@figures.size { @figures[index] == (old @figures)[index] }

    spec waiting = @figures
    held = held_sites(@figures)
    @figures[turn].attempt(action, edit @ground, held)
    prove every index in 0..turn { has_joined(@figures[index], index, old self, @figures) } by {
      earlier_holds_decide(index, old @figures, waiting, @figures)
    }

    prove if @figures[turn].did is :take_hold(_) {
      has_joined(@figures[turn], turn, old self, @figures)
    } by {
      holders_are_current(turn, old @figures, waiting)
    }
  }
}

// A finished grip holds nothing, even if a new boulder has washed up at its site.
fn held_sites(figures: [Figure]) -> List<Spot> {
  claim every site: Spot { result.count_of(site) == holders_of(site, figures) }

  figures.filter_map(figure => {
    grip = try figure.grip
    if grip.is_done { none } else { grip.site }
  })
}

// Counts a beat of work for a figure that has a partner. The later of the two finishes the task.
fn Beach.heave(edit self, index: Size) {
  var grip = @figures[index].grip else return
  partner = @other_holder(index, grip.site)
  grip.beats_shared = if partner is none { 0 } else { grip.beats_shared + 1 }
  if partner is some(other)
      and other < index
      and @figures[other].grip is some(theirs)
      and min(grip.beats_shared, theirs.beats_shared) >= beats_per_task {
    grip.is_done = true
    @figures[other].grip = Grip { ..theirs, is_done: true }
    @ground.finish(grip.task, grip.site)
    @feats.push(Feat { task: grip.task, first: other, second: index })
  }

  @figures[index].grip = grip
}

fn Beach.other_holder(self, index: Size, site: Spot) -> Size? {
  for other, figure in @figures {
    if other != index and figure.grip?.site == site { return other }
  }

  none
}

// Names a figure's partner in each task that it has finished.
pub fn Beach.past_partners(self, index: Size) -> List<Text> {
  claim @are_names_of(result, @workmates(index))

  var partners = List<Text>()
  for feat in @feats {
    if feat.first == index { partners.push(@figures[feat.second].name) }
    if feat.second == index { partners.push(@figures[feat.first].name) }
  }

  partners
}
