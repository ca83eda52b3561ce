// The terms and lemmas for claims about the beach. None of this runs in a game.
part of beach

// For claims, which can't call a method that edits.
pub fn Beach.after_beat(take self, attempts: [Action]) -> Beach {
  @advance(attempts)
  self
}

// ## Names

pub spec fn have_distinct_names(figures: [Figure]) -> Bool {
  every later in 0..figures.size {
    every earlier in 0..later { figures[earlier].name != figures[later].name }
  }
}

// ## Movement and actions

pub spec fn is_within_a_step(from: Spot, to: Spot) -> Bool {
  (to.x - from.x).abs() + (to.y - from.y).abs() <= 1
}

// A figure does what it tries, or else is refused and does nothing.
pub spec fn has_tried(figure: Figure, action: Action) -> Bool {
  figure.did == if figure.refusal is none { action } else { Action.rest }
}

// A figure keeps its name, and only moves by the step that it's seen to take. Resting and gestures
// are never refused, and a step only where the sand ends.
pub spec fn has_obeyed(before: Figure, after: Figure, action: Action, stretches: Int) -> Bool {
  after.name == before.name and has_tried(after, action) and match action {
    :step(direction) => {
      x = before.at.x + Int(direction is :east) - Int(direction is :west)
      y = before.at.y + Int(direction is :south) - Int(direction is :north)
      if sand.covers(stretches, x, y) {
        after.refusal is none and after.at.x == x and after.at.y == y
      } else {
        after.refusal == :edge and after.at == before.at
      }
    }
    :rest | :gesture(_) => after.refusal is none and after.at == before.at
    :gather | :stack | :take_hold(_) => after.at == before.at
  }
}

spec fn needs_hands(action: Action) -> Bool { action is :gather | :stack | :take_hold(_) }

// Whether a figure can do this with its hands at this spot, which has so many holders.
spec fn can_handle(
  figure: Figure,
  action: Action,
  ground: Ground,
  spot: Spot,
  holders: Int,
) -> Bool {
  (figure.grip?.is_done else true) and match action {
    :gather => figure.shells != 3 and ground.offers(:shell, figure.at, spot)
    :stack => figure.shells != 0 and ground.offers_room(figure.at, spot)
    :take_hold(:lift) => holders < 2 and ground.offers(:boulder, figure.at, spot)
    :take_hold(:crown) => holders < 2 and ground.offers(:cairn, figure.at, spot)
    :rest | :gesture(_) | :step(_) => false
  }
}

spec fn holders_of(site: Spot, figures: [Figure]) -> Int {
  figures.count(figure => figure.grip is some(grip) and grip.site == site and not grip.is_done)
}

// Whether someone whose turn is earlier tries to use their hands in reach of this spot.
spec fn is_contested(spot: Spot, figures: [Figure], attempts: [Action], turn: Int) -> Bool {
  any earlier in 0..min(turn, min(figures.size, attempts.size)) {
    needs_hands(attempts[earlier]) and is_in_reach(figures[earlier].at, spot)
  }
}

// If a figure was refused, then each spot that would have served it was contested.
spec fn is_refused_fairly(after: Figure, turn: Int, before: Beach, attempts: [Action]) -> Bool {
  if after.refusal is none or not (0 <= turn < min(before.figures.size, attempts.size)) {
    return true
  }

  every spot: Spot {
    if can_handle(
      before.figures[turn],
      attempts[turn],
      before.ground,
      spot,
      holders_of(spot, before.figures),
    ) {
      is_contested(spot, before.figures, attempts, turn)
    }
  }
}

// ## Joining

// How many others had hold of this site when a figure's turn came. The earlier ones had acted.
spec fn holders_at_turn(site: Spot, turn: Int, before: [Figure], after: [Figure]) -> Int {
  if not (0 <= turn < min(before.size, after.size)) { return 0 }
  after[..turn].count(figure => figure.grip?.site == site) + holders_of(site, before[turn + 1..])
}

// A figure that took hold joined someone who was alone, if it could reach anyone who was.
spec fn has_joined(figure: Figure, turn: Int, before: Beach, after: [Figure]) -> Bool {
  :take_hold(task) = figure.did else return true
  every site: Spot {
    if before.ground.offers(needed_for(task), figure.at, site)
        and holders_at_turn(site, turn, before.figures, after) == 1 {
      figure.grip is some(grip) and holders_at_turn(grip.site, turn, before.figures, after) == 1
    }
  }
}

// Whether a figure joined someone only depends on where it and the earlier figures have hold.
proof fn earlier_holds_decide(turn: Size, before: [Figure], one: [Figure], other: [Figure]) {
  require turn <= one.size and one.size == other.size
  require every index in 0..turn { one[index].grip?.site == other[index].grip?.site }
  claim every site: Spot {
    holders_at_turn(site, turn, before, one) == holders_at_turn(site, turn, before, other)
  }
}

// When the turn comes of a figure with free hands, the holders are those of the beach as it is.
proof fn holders_are_current(turn: Size, before: [Figure], now: [Figure]) {
  require turn < now.size and now.size == before.size and (now[turn].grip?.is_done else true)
  require every index in 0..turn { now[index].grip?.is_done != true }
  require every index in turn..now.size { now[index] == before[index] }
  claim every site: Spot {
    holders_at_turn(site, turn, before, now) == holders_of(site, now)
  }
}

// ## Tasks

// A figure's shells and its hold follow from what it's seen to do. `work` is the most that may have
// been added to its count of shared beats.
spec fn has_true_hands(before: Figure, after: Figure, work: Int) -> Bool {
  after.stacked == before.stacked + Int(after.did is :stack)
    and after.shells == before.shells + Int(after.did is :gather) - Int(after.did is :stack)
    and if after.did is :take_hold(task) {
      after.grip is some(grip)
        and grip.task == task
        and is_in_reach(after.at, grip.site)
        and 0 <= grip.beats_shared <= work
    } else if before.grip is some(kept) and not kept.is_done and after.did is not :step(_) {
      after.grip is some(grip)
        and grip.task == kept.task
        and grip.site == kept.site
        and grip.beats_shared <= max(kept.beats_shared, 0) + work
    } else {
      after.grip is none
    }
}

// Both have hold of the same thing, and each has had a partner there for five beats in a row.
spec fn is_earned(feat: Feat, figures: [Figure]) -> Bool {
  figures.get(feat.first)?.grip is some(first)
    and figures.get(feat.second)?.grip is some(second)
    and first.site == second.site
    and first.beats_shared >= 5
    and second.beats_shared >= 5
    and first.is_done
    and second.is_done
}

spec fn has_company(index: Int, site: Spot, figures: [Figure]) -> Bool {
  any other, figure in figures { other != index and figure.grip?.site == site }
}

pub spec fn Feat.was_by(self, figure: Int) -> Bool { @first == figure or @second == figure }

pub spec fn Feat.partner_of(self, figure: Int) -> Size {
  if @first == figure { @second } else { @first }
}

// A figure's partner in each task that it has finished.
pub spec fn Beach.workmates(self, figure: Int) -> [Size] {
  claim every mate in result { mate < @figures.size and mate != figure }

  @feats.filter(feat => feat.was_by(figure)).map(feat => feat.partner_of(figure))
}

pub spec fn Beach.are_names_of(self, names: [Text], figures: [Size]) -> Bool {
  names.size == figures.size
    and every place, figure in figures { @figures.get(figure)?.name == names[place] }
}
