// What one figure can see. A player's screen is written from a View, and a copy chooses from one.
import ./actions { Action, Refusal, Task }
import ./beach { Beach, Figure }
import ./ground { Thing }
import ./sand { Direction, Offset, Spot, Stretches }

pub const sight = 3
const within_sight: List<Offset> = sand.offsets_within(sight)

// A figure's grip. Its site is left out, since that may be out of sight.
pub data Hold { task: Task, is_with_me: Bool, is_done: Bool }

// Another figure, as it looks from where I stand.
pub data Sighting { name: Text, offset: Offset, did: Action, hold: Hold? }

pub data Landmark { thing: Thing, offset: Offset }

// What I know of my own figure.
pub data Me { name: Text, shells: Int, did: Action, refusal: Refusal?, hold: Hold? }

// How many paces of sand I can see each way. The sea lies beyond the northern margin.
pub data Margins { north: Int, south: Int, east: Int, west: Int }

// Everything is placed from where I stand, since a player isn't told where on the beach that is.
pub data View {
  me: Me,
  margins: Margins,
  others: List<Sighting>,     // in the order of their names
  landmarks: List<Landmark>,  // nearest first
}

pub spec fn is_within_three(a: Spot, b: Spot) -> Bool {
  -3 <= a.x - b.x <= 3 and -3 <= a.y - b.y <= 3
}

spec fn is_in_sight(offset: Offset) -> Bool { -3 <= offset.east <= 3 and -3 <= offset.south <= 3 }

// How far the sand goes north, south, east and west, up to three paces.
spec fn sand_in_sight(beach: Beach, here: Spot) -> (Int, Int, Int, Int) {
  last_x = beach.ground.stretches * sand.stretch_width - 1
  (min(here.y, 3), min(sand.depth - 1 - here.y, 3), min(last_x - here.x, 3), min(here.x, 3))
}

// The others who are within three paces of here, out of the first `count` figures.
pub spec fn others_near(here: Spot, beach: Beach, figure: Int, count: Int) -> [Int] {
  range_list(0, min(count, beach.figures.size))
    .filter(index => index != figure and is_within_three(here, beach.figures[index].at))
}

// A sighting gives a figure's true name, place, action and hold.
spec fn is_sighting_of(seen: Sighting, other: Figure, me: Figure) -> Bool {
  seen.name == other.name
    and seen.did == other.did
    and me.at.x + seen.offset.east == other.at.x
    and me.at.y + seen.offset.south == other.at.y
    and is_hold_of(seen.hold, other, me)
}

spec fn is_hold_of(seen: Hold?, other: Figure, me: Figure) -> Bool {
  theirs = other.grip else return seen is none
  seen is some(hold)
    and hold.task == theirs.task
    and hold.is_done == theirs.is_done
    and hold.is_with_me == (me.grip is some(mine) and mine.site == theirs.site)
}

pub fn View.new(beach: Beach, figure: Size) -> View {
  spec own = beach.figures[figure]
  claim result.me.name == own.name and result.me.shells == own.shells
  claim result.me.did == own.did and result.me.refusal == own.refusal
  claim is_hold_of(result.me.hold, own, own)

  // **Sight.** I see just the others who are within three paces, each once and as they really are.
  spec here = own.at
  spec nearby = others_near(here, beach, figure, beach.figures.size)
  claim result.others.size == nearby.size
  claim every place, seen in result.others {
    is_sighting_of(seen, beach.figures[nearby[place]], own)
  }

  // Each thing that I see is really there, and within three paces.
  claim every landmark in result.landmarks {
    -3 <= landmark.offset.east <= 3
      and -3 <= landmark.offset.south <= 3
      and beach.ground.at(here.plus(landmark.offset)) == landmark.thing
  }

  // I see every thing that's within three paces.
  claim every spot: Spot {
    if is_within_three(here, spot) and beach.ground.at(spot) is some(thing) {
      result.landmarks.has(Landmark { thing, offset: here.offset_to(spot) })
    }
  }

  // Their order only goes by how they lie from me.
  claim result.landmarks == within_sight.filter_map(offset => landmark_at(beach, here, offset))

  // I see where the sand ends, if that's within three paces.
  spec margins = result.margins
  claim sand_in_sight(beach, here) == (margins.north, margins.south, margins.east, margins.west)
  claim every offset: Offset {
    result.is_sand(offset)
      == (is_in_sight(offset)
        and sand.covers(beach.ground.stretches, here.x + offset.east, here.y + offset.south))
  }

  me = beach.figures[figure]
  var others = List<Sighting>()
  for index, other in beach.figures {
    invariant others.size == others_near(here, beach, figure, index).size
    invariant every place, near in others_near(here, beach, figure, index) {
      is_sighting_of(others[place], beach.figures[near], own)
    }

    offset = me.at.offset_to(other.at)
    if index != figure and offset.paces() <= sight {
      others.push(Sighting { name: other.name, offset, did: other.did, hold: hold_of(other, me) })
    }
  }

  View {
    me: Me {
      name: me.name,
      shells: me.shells,
      did: me.did,
      refusal: me.refusal,
      hold: hold_of(me, me),
    },
    margins: margins_around(me.at, beach.ground.stretches),
    others,
    landmarks: within_sight.filter_map(offset => landmark_at(beach, me.at, offset)),
  }
}

fn hold_of(figure: Figure, me: Figure) -> Hold? {
  grip = try figure.grip
  Hold { task: grip.task, is_with_me: me.grip?.site == grip.site, is_done: grip.is_done }
}

fn margins_around(here: Spot, stretches: Stretches) -> Margins {
  Margins {
    north: min(here.y, sight),
    south: min(sand.depth - 1 - here.y, sight),
    east: min(stretches * sand.stretch_width - 1 - here.x, sight),
    west: min(here.x, sight),
  }
}

fn landmark_at(beach: Beach, here: Spot, offset: Offset) -> Landmark? {
  Landmark { thing: try beach.ground.at(here.plus(offset)), offset }
}

// Whether `a` lies the same way from the first of these places as `b` does from the second.
spec fn lie_alike(a: Spot, b: Spot, from: (Spot, Spot)) -> Bool {
  a.x - from.0.x == b.x - from.1.x and a.y - from.0.y == b.y - from.1.y
}

spec fn stand_alike(a: Figure, b: Figure, from: (Spot, Spot)) -> Bool {
  a.name == b.name and a.did == b.did and lie_alike(a.at, b.at, from) and match (a.grip, b.grip) {
    (some(one), some(other)) => one.task == other.task
      and one.is_done == other.is_done
      and lie_alike(one.site, other.site, from)
    (none, none) => true
    else => false
  }
}

proof fn things_decide_landmarks(offsets: [Offset], a: Beach, b: Beach, from: (Spot, Spot)) {
  require from.0.is_on_sand(a.ground.stretches) and from.1.is_on_sand(b.ground.stretches)
  require every offset in offsets { is_in_sight(offset) }
  require every offset in offsets {
    landmark_at(a, from.0, offset) == landmark_at(b, from.1, offset)
  }

  claim offsets.filter_map(offset => landmark_at(a, from.0, offset))
    == offsets.filter_map(offset => landmark_at(b, from.1, offset))
}

// **Sight.** A view is the same in any two places, on beaches of any widths, that have the same
// sand, things and figures within three paces. So a copy can't go by where it is.
pub proof fn a_view_has_no_place(a: Beach, b: Beach, figure: (Size, Size)) {
  require figure.0 < a.figures.size and figure.1 < b.figures.size

  spec me = (a.figures[figure.0], b.figures[figure.1])
  spec from = (me.0.at, me.1.at)

  require stand_alike(me.0, me.1, from)
    and me.0.shells == me.1.shells
    and me.0.refusal == me.1.refusal

  spec nearby = (
    others_near(from.0, a, figure.0, a.figures.size),
    others_near(from.1, b, figure.1, b.figures.size),
  )

  require nearby.0.size == nearby.1.size
  require every place in 0..nearby.0.size {
    stand_alike(a.figures[nearby.0[place]], b.figures[nearby.1[place]], from)
  }

  require sand_in_sight(a, from.0) == sand_in_sight(b, from.1)
  require every offset: Offset {
    if is_in_sight(offset) {
      a.ground.at(from.0.plus(offset)) == b.ground.at(from.1.plus(offset))
    }
  }

  claim if View(a, figure.0) returns one and View(b, figure.1) returns other { one == other }

  if View(a, figure.0) returns one and View(b, figure.1) returns other {
    prove one.me == other.me
    prove one.margins == other.margins
    prove every place, seen in one.others { seen == other.others[place] }
    prove one.others == other.others
    prove every offset in within_sight {
      landmark_at(a, from.0, offset) == landmark_at(b, from.1, offset)
    }

    things_decide_landmarks(within_sight, a, b, from)
    prove one.landmarks == other.landmarks
  }
}

// Returns the name of whoever is working on a task with me.
pub fn View.partner(self) -> Text? {
  @others.first_where(
    other => other.hold is some(hold) and hold.is_with_me and not hold.is_done
  )?.name
}

pub fn View.thing_at(self, offset: Offset) -> Thing? {
  @landmarks.first_where(landmark => landmark.offset == offset)?.thing
}

// Whether I can see sand there.
pub fn View.is_sand(self, offset: Offset) -> Bool {
  -@margins.west <= offset.east <= @margins.east
    and -@margins.north <= offset.south <= @margins.south
}

pub fn View.can_step(self, direction: Direction) -> Bool { @is_sand(direction.offset) }

// This is only a guess. The beach decides, and someone else may get there first.
pub fn View.seems_possible(self, action: Action) -> Bool {
  has_free_hands = @me.hold?.is_done else true
  match action {
    :rest | :gesture(_) => true
    :step(direction) => @can_step(direction)
    :gather => has_free_hands and @me.shells < beach.max_shells and @can_reach(:shell)
    :stack => has_free_hands and @me.shells > 0 and @has_room_to_stack()
    :take_hold(task) => has_free_hands and @can_reach(ground.needed_for(task))
  }
}

fn View.can_reach(self, thing: Thing) -> Bool {
  @landmarks.any(landmark => landmark.thing == thing and landmark.offset.paces() <= ground.reach)
}

fn View.has_room_to_stack(self) -> Bool {
  ground.within_reach.any(
    offset => @is_sand(offset) and @thing_at(offset) is none | some(:footing) | some(:waist)
  )
}
