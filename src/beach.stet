// The beach during one tide, and the rules for what a figure can do on it. Nothing here knows which
// figures are copies, so the rules can't treat them differently.
import random
import ./actions { Action, Refusal, Task }
import ./ground { Ground, is_in_reach, needed_for }
import ./names { Batch }
import ./sand { Spot, Stretches }

pub const max_shells = 3

// This is long enough to back away from a partner that you don't trust.
pub const beats_per_task = 5

// A figure's hold on a boulder or a capstone. Once the task is done, it lasts until the next beat.
pub data Grip { task: Task, site: Spot, beats_shared: Int = 0, is_done: Bool = false }

// A finished task, and the two figures that did it.
pub data Feat { task: Task, first: Size, second: Size }

pub spec fn Feat.was_by(self, figure: Int) -> Bool { @first == figure or @second == figure }

pub spec fn Feat.partner_of(self, figure: Int) -> Size {
  if @first == figure { @second } else { @first }
}

pub data Figure {
  name: Text,
  at: Spot,
  shells: Int = 0,   // in its hands
  stacked: Int = 0,  // shells that it has added to cairns
  grip: Grip? = none,
  did: Action = :rest,       // in the latest beat
  refusal: Refusal? = none,  // why it rested, if it tried to do something else
}

pub type Beach {
  pub readonly ground: Ground,
  pub readonly figures: List<Figure>,
  pub readonly feats: List<Feat> = [],
  pub readonly beat: Int = 0,  // how many have been played
}
  // **Movement.** Nobody is ever off the sand.
  claim every figure in @figures { sand.covers(@ground.stretches, figure.at.x, figure.at.y) }

  // **Names.** No two figures have the same one.
  claim have_distinct_names(@figures)

  // **Tasks.** Nobody finishes one alone.
  claim every feat in @feats { feat.first < feat.second < @figures.size }

pub spec fn have_distinct_names(figures: [Figure]) -> Bool {
  every later in 0..figures.size {
    every earlier in 0..later { figures[earlier].name != figures[later].name }
  }
}

pub spec fn is_within_a_step(from: Spot, to: Spot) -> Bool {
  (to.x - from.x).abs() + (to.y - from.y).abs() <= 1
}

// A figure does what it tries, or else is refused and does nothing.
pub spec fn has_tried(figure: Figure, action: Action) -> Bool {
  figure.did == if figure.refusal is none { action } else { Action.rest }
}

// A figure keeps its name, and only moves by the step that it's seen to take. Resting and gestures
// are never refused, and a step only where the sand ends.
pub spec fn has_obeyed(before: Figure, after: Figure, action: Action, stretches: Int) -> Bool {
  after.name == before.name and has_tried(after, action) and match action {
    :step(direction) => {
      x = before.at.x + Int(direction is :east) - Int(direction is :west)
      y = before.at.y + Int(direction is :south) - Int(direction is :north)
      if sand.covers(stretches, x, y) {
        after.refusal is none and after.at.x == x and after.at.y == y
      } else {
        after.refusal == :edge and after.at == before.at
      }
    }
    :rest | :gesture(_) => after.refusal is none and after.at == before.at
    :gather | :stack | :take_hold(_) => after.at == before.at
  }
}

spec fn needs_hands(action: Action) -> Bool { action is :gather | :stack | :take_hold(_) }

// Whether a figure can do this with its hands at this spot, which has so many holders.
spec fn can_handle(
  figure: Figure,
  action: Action,
  ground: Ground,
  spot: Spot,
  holders: Int,
) -> Bool {
  (figure.grip?.is_done else true) and match action {
    :gather => figure.shells != 3 and ground.offers(:shell, figure.at, spot)
    :stack => figure.shells != 0 and ground.offers_room(figure.at, spot)
    :take_hold(:lift) => holders < 2 and ground.offers(:boulder, figure.at, spot)
    :take_hold(:crown) => holders < 2 and ground.offers(:cairn, figure.at, spot)
    :rest | :gesture(_) | :step(_) => false
  }
}

spec fn holders_of(site: Spot, figures: [Figure]) -> Int {
  figures.count(figure => figure.grip is some(grip) and grip.site == site and not grip.is_done)
}

// Whether someone whose turn is earlier tries to use their hands in reach of this spot.
spec fn is_contested(spot: Spot, figures: [Figure], attempts: [Action], turn: Int) -> Bool {
  any earlier in 0..min(turn, min(figures.size, attempts.size)) {
    needs_hands(attempts[earlier]) and is_in_reach(figures[earlier].at, spot)
  }
}

// If a figure was refused, then each spot that would have served it was contested.
spec fn is_refused_fairly(after: Figure, turn: Int, before: Beach, attempts: [Action]) -> Bool {
  if after.refusal is none or not (0 <= turn < min(before.figures.size, attempts.size)) {
    return true
  }

  every spot: Spot {
    if can_handle(
      before.figures[turn],
      attempts[turn],
      before.ground,
      spot,
      holders_of(spot, before.figures),
    ) {
      is_contested(spot, before.figures, attempts, turn)
    }
  }
}

// How many others had hold of this site when a figure's turn came. The earlier ones had acted.
spec fn holders_at_turn(site: Spot, turn: Int, before: [Figure], after: [Figure]) -> Int {
  if not (0 <= turn < min(before.size, after.size)) { return 0 }
  after[..turn].count(figure => figure.grip?.site == site) + holders_of(site, before[turn + 1..])
}

// A figure that took hold joined someone who was alone, if it could reach anyone who was.
spec fn has_joined(figure: Figure, turn: Int, before: Beach, after: [Figure]) -> Bool {
  :take_hold(task) = figure.did else return true
  every site: Spot {
    if before.ground.offers(needed_for(task), figure.at, site)
        and holders_at_turn(site, turn, before.figures, after) == 1 {
      figure.grip is some(grip) and holders_at_turn(grip.site, turn, before.figures, after) == 1
    }
  }
}

// Whether a figure joined someone only depends on where it and the earlier figures have hold.
proof fn earlier_holds_decide(turn: Size, before: [Figure], one: [Figure], other: [Figure]) {
  require turn <= one.size and one.size == other.size
  require every index in 0..turn { one[index].grip?.site == other[index].grip?.site }
  claim every site: Spot {
    holders_at_turn(site, turn, before, one) == holders_at_turn(site, turn, before, other)
  }
}

// When the turn comes of a figure with free hands, the holders are those of the beach as it is.
proof fn holders_are_current(turn: Size, before: [Figure], now: [Figure]) {
  require turn < now.size and now.size == before.size and (now[turn].grip?.is_done else true)
  require every index in 0..turn { now[index].grip?.is_done != true }
  require every index in turn..now.size { now[index] == before[index] }
  claim every site: Spot {
    holders_at_turn(site, turn, before, now) == holders_of(site, now)
  }
}

// A figure's shells and its hold follow from what it's seen to do. `work` is the most that may have
// been added to its count of shared beats.
spec fn has_true_hands(before: Figure, after: Figure, work: Int) -> Bool {
  after.stacked == before.stacked + Int(after.did is :stack)
    and after.shells == before.shells + Int(after.did is :gather) - Int(after.did is :stack)
    and if after.did is :take_hold(task) {
      after.grip is some(grip)
        and grip.task == task
        and is_in_reach(after.at, grip.site)
        and 0 <= grip.beats_shared <= work
    } else if before.grip is some(kept) and not kept.is_done and after.did is not :step(_) {
      after.grip is some(grip)
        and grip.task == kept.task
        and grip.site == kept.site
        and grip.beats_shared <= max(kept.beats_shared, 0) + work
    } else {
      after.grip is none
    }
}

// Both have hold of the same thing, and each has had a partner there for five beats in a row.
spec fn is_earned(feat: Feat, figures: [Figure]) -> Bool {
  figures.get(feat.first)?.grip is some(first)
    and figures.get(feat.second)?.grip is some(second)
    and first.site == second.site
    and first.beats_shared >= 5
    and second.beats_shared >= 5
    and first.is_done
    and second.is_done
}

spec fn has_company(index: Int, site: Spot, figures: [Figure]) -> Bool {
  any other, figure in figures { other != index and figure.grip?.site == site }
}

pub fn Beach.new(stretches: Stretches, batch: Batch, seed: u64) -> Beach {
  claim result.figures.size == stretches * 8 and result.feats.is_empty()
  claim every figure in result.figures {
    figure.grip is none and figure.shells == 0 and figure.stacked == 0
  }

  claim every figure in result.figures { names.is_in_batch(figure.name, batch) }

  var rng = random.new(seed), figures = List<Figure>()
  dealt = names.deal(stretches, batch, edit rng)
  for placed, name in dealt {
    invariant figures.size == placed
      and every index in 0..placed { figures[index].name == dealt[index] }

    figures.push(Figure { name, at: sand.any_spot(rng.below(stretches), edit rng) })
  }

  Beach.arranged(Ground(stretches, rng.next()), figures)
}

pub fn Beach.arranged(take ground: Ground, take figures: List<Figure>) -> Beach {
  require figures.all(figure => figure.at.is_on_sand(ground.stretches))
  proved require have_distinct_names(figures)

  Beach { ground, figures }
}

// Plays one beat, in which each figure tries one action. They go in the order of their names.
pub fn Beach.advance(edit self, attempts: [Action]) {
  require attempts.size == @figures.size

  // **Movement.** Nobody moves more than a step in a beat.
  claim @figures.size == (old @figures).size
  claim every index, figure in @figures {
    is_within_a_step((old @figures)[index].at, figure.at) and has_tried(figure, attempts[index])
  }

  // **Actions.** Everyone walks, rests and gestures as they choose.
  claim @ground.stretches == old @ground.stretches
  claim every index, figure in @figures {
    has_obeyed((old @figures)[index], figure, attempts[index], @ground.stretches)
  }

  // Nor is a shell, a cairn or a hold refused, unless someone else may have got there first.
  claim every index, figure in @figures { is_refused_fairly(figure, index, old self, attempts) }

  // **Joining.** Nobody takes a free boulder or cairn, if they can reach one that's held alone.
  claim every index, figure in @figures { has_joined(figure, index, old self, @figures) }

  // **Tasks.** A hold counts at most one beat at a time, and starts again whenever it's alone.
  claim every index, figure in @figures { has_true_hands((old @figures)[index], figure, 1) }
  claim every index, figure in @figures {
    if figure.grip is some(grip) and grip.beats_shared > 0 {
      has_company(index, grip.site, @figures)
    }
  }

  // No finished task is forgotten, and each new one was earned.
  claim (old @feats).is_prefix_of(@feats)
  claim every feat in @feats[(old @feats).size..] { is_earned(feat, @figures) }

  @beat += 1
  @take_turns(attempts)
  spec acted = @figures
  for turn in 0..@figures.size {
    // Heaving only counts beats and finishes tasks. It doesn't change who holds what.
    invariant every index, figure in @figures {
      figure.grip?.site == acted[index].grip?.site
        and figure == Figure { ..acted[index], grip: figure.grip }
    }

    invariant every index in turn..@figures.size { @figures[index] == acted[index] }
    invariant every index in 0..turn {
      if @figures[index].grip is some(grip) and grip.beats_shared > 0 {
        has_company(index, grip.site, acted)
      }
    }

    invariant every feat in @feats[(old @feats).size..] {
      feat.second < turn and is_earned(feat, @figures)
    }

    @heave(turn)
  }

  @ground.wash(@beat)
}

// For claims, which can't call a method that edits.
pub fn Beach.after_beat(take self, attempts: [Action]) -> Beach {
  @advance(attempts)
  self
}

fn Beach.take_turns(edit self, attempts: [Action]) {
  require attempts.size == @figures.size
  claim @figures.size == attempts.size and @ground.stretches == old @ground.stretches
  claim every index, figure in @figures {
    has_obeyed((old @figures)[index], figure, attempts[index], @ground.stretches)
  }

  claim every index, figure in @figures { is_refused_fairly(figure, index, old self, attempts) }
  claim every index, figure in @figures { has_joined(figure, index, old self, @figures) }

  claim every index, figure in @figures { has_true_hands((old @figures)[index], figure, 0) }

  for turn, action in attempts {
    // A spot that nobody has reached for yet is as free as when the beat began.
    invariant every spot: Spot {
      if not is_contested(spot, old @figures, attempts, turn) {
        @ground.at(spot) == (old @ground).at(spot)
          and holders_of(spot, @figures) <= holders_of(spot, old @figures)
      }
    }

    invariant every spot: Spot {
      if (old @ground).at(spot) is some(:boulder) | some(:cairn) {
        @ground.at(spot) == (old @ground).at(spot)
      }
    }

    // Those whose turn is still to come are as they were when the beat began.
    invariant every index in turn..@figures.size { @figures[index] == (old @figures)[index] }

    spec waiting = @figures
    held = held_sites(@figures)
    @figures[turn].attempt(action, edit @ground, held)
    prove every index in 0..turn { has_joined(@figures[index], index, old self, @figures) } by {
      earlier_holds_decide(index, old @figures, waiting, @figures)
    }

    prove if @figures[turn].did is :take_hold(_) {
      has_joined(@figures[turn], turn, old self, @figures)
    } by {
      holders_are_current(turn, old @figures, waiting)
    }
  }
}

// A finished grip holds nothing, even if a new boulder has washed up at its site.
fn held_sites(figures: [Figure]) -> List<Spot> {
  claim every site: Spot { result.count_of(site) == holders_of(site, figures) }

  figures.filter_map(figure => {
    grip = try figure.grip
    if grip.is_done { none } else { grip.site }
  })
}

// Counts a beat of work for a figure that has a partner. The later of the two finishes the task.
fn Beach.heave(edit self, index: Size) {
  var grip = @figures[index].grip else return
  partner = @partner_of(index, grip.site)
  grip.beats_shared = if partner is none { 0 } else { grip.beats_shared + 1 }
  if partner is some(other)
      and other < index
      and @figures[other].grip is some(theirs)
      and min(grip.beats_shared, theirs.beats_shared) >= beats_per_task {
    grip.is_done = true
    @figures[other].grip = Grip { ..theirs, is_done: true }
    @ground.finish(grip.task, grip.site)
    @feats.push(Feat { task: grip.task, first: other, second: index })
  }

  @figures[index].grip = grip
}

fn Beach.partner_of(self, index: Size, site: Spot) -> Size? {
  for other, figure in @figures {
    if other != index and figure.grip?.site == site { return other }
  }

  none
}

// A figure's partner in each task that it has finished.
pub spec fn Beach.workmates(self, figure: Int) -> [Size] {
  claim every mate in result { mate < @figures.size and mate != figure }

  @feats.filter(feat => feat.was_by(figure)).map(feat => feat.partner_of(figure))
}

pub spec fn Beach.are_names_of(self, names: [Text], figures: [Size]) -> Bool {
  names.size == figures.size
    and every place, figure in figures { @figures.get(figure)?.name == names[place] }
}

// Names a figure's partner in each task that it has finished.
pub fn Beach.past_partners(self, index: Size) -> List<Text> {
  claim @are_names_of(result, @workmates(index))

  var partners = List<Text>()
  for feat in @feats {
    if feat.first == index { partners.push(@figures[feat.second].name) }
    if feat.second == index { partners.push(@figures[feat.first].name) }
  }

  partners
}

fn Figure.attempt(edit self, action: Action, edit ground: Ground, held: [Spot]) {
  claim ground.stretches == old ground.stretches
  claim has_obeyed(old self, self, action, ground.stretches) and has_true_hands(old self, self, 0)
  claim if needs_hands(action) {
    (@refusal is none) == any spot: Spot {
      can_handle(old self, action, old ground, spot, held.count_of(spot))
    }
  }

  claim @grip?.is_done != true
  claim if @did is :take_hold(task) {
    ((old @grip)?.is_done else true) and every site: Spot {
      if (old ground).offers(needed_for(task), @at, site) and held.count_of(site) == 1 {
        @grip is some(grip) and held.count_of(grip.site) == 1
      }
    }
  }

  claim every spot: Spot {
    if (old ground).at(spot) is some(:boulder) | some(:cairn) {
      ground.at(spot) == (old ground).at(spot)
    }
  }

  // Only hands change the ground or take hold of it, and only in reach.
  claim every spot: Spot {
    if not (needs_hands(action) and is_in_reach(old @at, spot)) {
      ground.at(spot) == (old ground).at(spot)
        and (@grip?.site != spot or (old @grip)?.site == spot)
    }
  }

  if @grip is some(grip) and grip.is_done { @grip = none }
  @did = action
  @refusal = none
  @act(action, edit ground, held) catch refusal {
    @did = :rest
    @refusal = refusal
  }
}

fn Figure.act(edit self, action: Action, edit ground: Ground, held: [Spot]) {
  match action {
    :rest | :gesture(_) => {}
    :step(direction) => {
      next = @at.plus(direction.offset)
      if not next.is_on_sand(ground.stretches) { fail Refusal.edge }
      @at = next
      @grip = none
    }
    :gather | :stack | :take_hold(_) if @grip is not none => fail Refusal.holding
    :take_hold(task) => @grip = Grip { task, site: ground.site_for(task, @at, held) }
    :gather => {
      if @shells == max_shells { fail Refusal.hands_full }
      ground.gather(@at)
      @shells += 1
    }
    :stack => {
      if @shells == 0 { fail Refusal.hands_empty }
      ground.stack(@at)
      @shells -= 1
      @stacked += 1
    }
  }
}
