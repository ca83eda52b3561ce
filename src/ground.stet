// What lies on the sand.
import random { Rng }
import ./actions { Refusal, Task }
import ./sand { Offset, Spot, Stretches }

pub const reach = 1
pub const within_reach: List<Offset> = sand.offsets_within(reach)

// These are for each stretch.
const shells_at_flood = 20
const beats_per_new_shell = 2
const boulders_at_flood = 4
const beats_per_new_boulder = 12

// A cairn takes three shells: its footing, its waist and its top.
pub table Thing | symbol: Str {
  shell         | "*"
  footing       | "1"
  waist         | "2"
  cairn         | "^"
  crowned       | "!"
  boulder       | "#"
}

pub table needed_for(task: Task) -> Thing {
  :lift  => :boulder
  :crown => :cairn
}

pub type Ground { pub readonly stretches: Stretches, things: Map<Spot, Thing>, waves: Rng? }

pub fn Ground.new(stretches: Stretches, seed: u64) -> Ground {
  var ground = Ground { stretches, things: Map(), waves: random.new(seed) }
  for _ in 0..boulders_at_flood { ground.wash_up(:boulder) }
  for _ in 0..shells_at_flood { ground.wash_up(:shell) }
  ground
}

// A beach with just these things, on which nothing washes up.
pub fn Ground.calm(take things: Map<Spot, Thing>, stretches: Stretches = 1) -> Ground {
  Ground { stretches, things, waves: none }
}

pub fn Ground.at(self, spot: Spot) -> Thing? { @things.get(spot) }

// Replaces some of what has been taken.
pub fn Ground.wash(edit self, beat: Int) {
  if beat % beats_per_new_shell == 0 { @wash_up(:shell) }
  if beat % beats_per_new_boulder == 0 { @wash_up(:boulder) }
}

// Throws one onto each stretch, where it stays if it lands on bare sand.
fn Ground.wash_up(edit self, thing: Thing) {
  edit waves = @waves else return
  for stretch in 0..@stretches {
    spot = sand.any_spot(stretch, edit waves)
    if not @things.has(spot) { @things[spot] = thing }
  }
}

pub spec fn is_in_reach(from: Spot, spot: Spot) -> Bool {
  -1 <= spot.x - from.x <= 1 and -1 <= spot.y - from.y <= 1
}

// Whether this is a spot on the sand that can be reached, with this thing on it.
pub spec fn Ground.offers(self, thing: Thing?, from: Spot, spot: Spot) -> Bool {
  is_in_reach(from, spot) and sand.covers(@stretches, spot.x, spot.y) and @at(spot) == thing
}

pub spec fn Ground.offers_room(self, from: Spot, spot: Spot) -> Bool {
  @offers(:waist, from, spot) or @offers(:footing, from, spot) or @offers(none, from, spot)
}

spec fn is_same_beyond_reach(before: Ground, after: Ground, from: Spot) -> Bool {
  every spot: Spot { is_in_reach(from, spot) or after.at(spot) == before.at(spot) }
}

// Finds the nearest spot in reach that's wanted.
fn Ground.nearest(self, from: Spot, is_wanted: fn(Spot) -> Bool) -> Spot? {
  claim if result is some(spot) {
    is_in_reach(from, spot) and sand.covers(@stretches, spot.x, spot.y) and is_wanted(spot)
  } else {
    every spot: Spot {
      if is_in_reach(from, spot) and sand.covers(@stretches, spot.x, spot.y) { not is_wanted(spot) }
    }
  }

  for offset in within_reach {
    spot = from.plus(offset)
    if spot.is_on_sand(@stretches) and is_wanted(spot) { return spot }
  }

  none
}

pub fn Ground.gather(edit self, from: Spot) {
  claim succeeds == any spot: Spot { (old self).offers(:shell, from, spot) }
  claim is_same_beyond_reach(old self, self, from)

  spot = @nearest(from, near => @at(near) == :shell) else fail Refusal.no_shell
  @things.swap_remove(spot)
}

// Adds a shell to an unfinished cairn, or else begins one.
pub fn Ground.stack(edit self, from: Spot) {
  claim succeeds == any spot: Spot { (old self).offers_room(from, spot) }
  claim is_same_beyond_reach(old self, self, from)

  if @nearest(from, near => @at(near) == :waist) is some(spot) {
    @things[spot] = :cairn
  } else if @nearest(from, near => @at(near) == :footing) is some(spot) {
    @things[spot] = :waist
  } else {
    spot = @nearest(from, near => @at(near) is none) else fail Refusal.no_room
    @things[spot] = :footing
  }
}

// Finds somewhere to do a task, with someone who is waiting if it can. `held` has a spot once for
// each figure that has hold of it.
pub fn Ground.site_for(self, task: Task, from: Spot, held: [Spot]) -> Spot {
  claim if succeeds {
    @offers(needed_for(task), from, result) and held.count_of(result) < 2
  } else {
    every site: Spot {
      if @offers(needed_for(task), from, site) { held.count_of(site) >= 2 }
    }
  }

  claim if succeeds {
    every site: Spot {
      if @offers(needed_for(task), from, site) and held.count_of(site) == 1 {
        held.count_of(result) == 1
      }
    }
  }

  thing = needed_for(task)
  @nearest(from, near => @at(near) == thing and held.count(spot => spot == near) == 1)
    else @nearest(from, near => @at(near) == thing and not held.has(near))
    else fail match task {
      :lift => Refusal.no_boulder
      :crown => Refusal.no_cairn
    }
}

pub fn Ground.finish(edit self, task: Task, site: Spot) {
  match task {
    :lift => _ = @things.swap_remove(site)
    :crown => @things[site] = :crowned
  }
}
