// What one figure can see. A player's screen is written from a View, and a copy chooses from one.
part view_proofs

import ./actions { Action, Refusal, Task }
import ./beach { Beach, Figure }
import ./ground { Thing }
import ./sand { Direction, Offset, Spot, Stretches }

pub const sight = 3
const within_sight: List<Offset> = sand.offsets_within(sight)

// A figure's grip. Its site is left out, since that may be out of sight.
pub data Hold { task: Task, is_with_me: Bool, is_done: Bool }

// Another figure, as it looks from where I stand.
pub data Sighting { name: Text, offset: Offset, did: Action, hold: Hold? }

pub data Landmark { thing: Thing, offset: Offset }

// What I know of my own figure.
pub data Me { name: Text, shells: Int, did: Action, refusal: Refusal?, hold: Hold? }

// How many paces of sand I can see each way. The sea lies beyond the northern margin.
pub data Margins { north: Int, south: Int, east: Int, west: Int }

// Everything is placed from where I stand, since a player isn't told where on the beach that is.
pub data View {
  me: Me,
  margins: Margins,
  others: List<Sighting>,     // in the order of their names
  landmarks: List<Landmark>,  // nearest first
}

pub fn View.new(beach: Beach, figure: Size) -> View {
  spec own = beach.figures[figure]
  claim result.me.name == own.name and result.me.shells == own.shells
  claim result.me.did == own.did and result.me.refusal == own.refusal
  claim is_hold_of(result.me.hold, own, own)

  // **Sight.** I see just the others who are within three paces, each once and as they really are.
  spec here = own.at
  spec nearby = others_near(here, beach, figure, beach.figures.size)
  claim result.others.size == nearby.size
  claim every place, seen in result.others {
    is_sighting_of(seen, beach.figures[nearby[place]], own)
  }

  // Each thing that I see is really there, and within three paces.
  claim every landmark in result.landmarks {
    -3 <= landmark.offset.east <= 3
      and -3 <= landmark.offset.south <= 3
      and beach.ground.at(here.plus(landmark.offset)) == landmark.thing
  }

  // I see every thing that's within three paces.
  claim every spot: Spot {
    if is_within_three(here, spot) and beach.ground.at(spot) is some(thing) {
      result.landmarks.has(Landmark { thing, offset: here.offset_to(spot) })
    }
  }

  // Their order only goes by how they lie from me.
  claim result.landmarks == within_sight.filter_map(offset => landmark_at(beach, here, offset))

  // I see where the sand ends, if that's within three paces.
  spec margins = result.margins
  claim sand_in_sight(beach, here) == (margins.north, margins.south, margins.east, margins.west)
  claim every offset: Offset {
    result.is_sand(offset)
      == (is_in_sight(offset)
        and sand.covers(beach.ground.stretches, here.x + offset.east, here.y + offset.south))
  }

  me = beach.figures[figure]
  var others = List<Sighting>()
  for index, other in beach.figures {
    invariant others.size == others_near(here, beach, figure, index).size
    invariant every place, near in others_near(here, beach, figure, index) {
      is_sighting_of(others[place], beach.figures[near], own)
    }

    offset = me.at.offset_to(other.at)
    if index != figure and offset.paces() <= sight {
      others.push(Sighting { name: other.name, offset, did: other.did, hold: hold_of(other, me) })
    }
  }

  View {
    me: Me {
      name: me.name,
      shells: me.shells,
      did: me.did,
      refusal: me.refusal,
      hold: hold_of(me, me),
    },
    margins: margins_around(me.at, beach.ground.stretches),
    others,
    landmarks: within_sight.filter_map(offset => landmark_at(beach, me.at, offset)),
  }
}

fn hold_of(figure: Figure, me: Figure) -> Hold? {
  grip = try figure.grip
  Hold { task: grip.task, is_with_me: me.grip?.site == grip.site, is_done: grip.is_done }
}

fn margins_around(here: Spot, stretches: Stretches) -> Margins {
  Margins {
    north: min(here.y, sight),
    south: min(sand.depth - 1 - here.y, sight),
    east: min(stretches * sand.stretch_width - 1 - here.x, sight),
    west: min(here.x, sight),
  }
}

fn landmark_at(beach: Beach, here: Spot, offset: Offset) -> Landmark? {
  Landmark { thing: try beach.ground.at(here.plus(offset)), offset }
}

// Returns the name of whoever is working on a task with me.
pub fn View.partner(self) -> Text? {
  @others.first_where(
    other => other.hold is some(hold) and hold.is_with_me and not hold.is_done
  )?.name
}

pub fn View.thing_at(self, offset: Offset) -> Thing? {
  @landmarks.first_where(landmark => landmark.offset == offset)?.thing
}

// Whether I can see sand there.
pub fn View.is_sand(self, offset: Offset) -> Bool {
  -@margins.west <= offset.east <= @margins.east
    and -@margins.north <= offset.south <= @margins.south
}

pub fn View.can_step(self, direction: Direction) -> Bool { @is_sand(direction.offset) }

// This is only a guess. The beach decides, and someone else may get there first.
pub fn View.seems_possible(self, action: Action) -> Bool {
  has_free_hands = @me.hold?.is_done else true
  match action {
    :rest | :gesture(_) => true
    :step(direction) => @can_step(direction)
    :gather => has_free_hands and @me.shells < beach.max_shells and @can_reach(:shell)
    :stack => has_free_hands and @me.shells > 0 and @has_room_to_stack()
    :take_hold(task) => has_free_hands and @can_reach(ground.needed_for(task))
  }
}

fn View.can_reach(self, thing: Thing) -> Bool {
  @landmarks.any(landmark => landmark.thing == thing and landmark.offset.paces() <= ground.reach)
}

fn View.has_room_to_stack(self) -> Bool {
  ground.within_reach.any(
    offset => @is_sand(offset) and @thing_at(offset) is none | some(:footing) | some(:waist)
  )
}
