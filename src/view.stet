// What one figure can see. A player's screen is written from a View, and a copy chooses from one.
import ./actions { Action, Task }
import ./beach { Beach, Figure }
import ./ground { Thing }
import ./sand { Direction, Offset, Spot, Stretches }

pub const sight = 3
const within_sight: List<Offset> = sand.offsets_within(sight)

// Another figure's grip. Its site is left out, since that may be out of sight.
pub data Hold { task: Task, is_with_me: Bool, is_done: Bool }

// Another figure, as it looks from where I stand.
pub data Sighting { name: Text, offset: Offset, did: Action, hold: Hold? }

pub data Landmark { thing: Thing, offset: Offset }

pub data View {
  stretches: Stretches,
  me: Figure,
  others: List<Sighting>,     // in the order of their names
  landmarks: List<Landmark>,  // nearest first
}

spec fn is_within_three(a: Spot, b: Spot) -> Bool { -3 <= a.x - b.x <= 3 and -3 <= a.y - b.y <= 3 }

spec fn others_near(here: Spot, beach: Beach, figure: Int) -> [Int] {
  range_list(0, beach.figures.size)
    .filter(index => index != figure and is_within_three(here, beach.figures[index].at))
}

// A sighting gives a figure's true name, place, action and hold.
spec fn is_sighting_of(seen: Sighting, other: Figure, me: Figure) -> Bool {
  seen.name == other.name
    and seen.did == other.did
    and me.at.x + seen.offset.east == other.at.x
    and me.at.y + seen.offset.south == other.at.y
    and is_hold_of(seen.hold, other, me)
}

spec fn is_hold_of(seen: Hold?, other: Figure, me: Figure) -> Bool {
  theirs = other.grip else return seen is none
  seen is some(hold)
    and hold.task == theirs.task
    and hold.is_done == theirs.is_done
    and hold.is_with_me == (me.grip is some(mine) and mine.site == theirs.site)
}

pub fn View.new(beach: Beach, figure: Size) -> View {
  claim result.me == beach.figures[figure] and result.stretches == beach.ground.stretches

  // **Sight.** I see just the others who are within three paces, each once and as they really are.
  spec here = beach.figures[figure].at
  spec nearby = others_near(here, beach, figure)
  claim result.others.size == nearby.size
  claim every place, seen in result.others {
    is_sighting_of(seen, beach.figures[nearby[place]], result.me)
  }

  // Each thing that I see is really there, and within three paces.
  claim every landmark in result.landmarks {
    -3 <= landmark.offset.east <= 3
      and -3 <= landmark.offset.south <= 3
      and beach.ground.at(here.plus(landmark.offset)) == landmark.thing
  }

  // I see every thing that's within three paces.
  claim every spot: Spot {
    if is_within_three(here, spot) and beach.ground.at(spot) is some(thing) {
      result.landmarks.has(Landmark { thing, offset: here.offset_to(spot) })
    }
  }

  me = beach.figures[figure]
  var others = List<Sighting>()
  for index, other in beach.figures {
    offset = me.at.offset_to(other.at)
    if index != figure and offset.paces() <= sight {
      hold = other.grip.map(grip => Hold {
        task: grip.task,
        is_with_me: me.grip?.site == grip.site,
        is_done: grip.is_done,
      })

      others.push(Sighting { name: other.name, offset, did: other.did, hold })
    }
  }

  landmarks = within_sight.filter_map(offset => Landmark {
    thing: try beach.ground.at(me.at.plus(offset)),
    offset,
  })

  View { stretches: beach.ground.stretches, me, others, landmarks }
}

// Whether `a` lies the same way from the first of these places as `b` does from the second.
spec fn lie_alike(a: Spot, b: Spot, from: (Spot, Spot)) -> Bool {
  a.x - from.0.x == b.x - from.1.x and a.y - from.0.y == b.y - from.1.y
}

spec fn stand_alike(a: Figure, b: Figure, from: (Spot, Spot)) -> Bool {
  a.name == b.name and a.did == b.did and lie_alike(a.at, b.at, from) and match (a.grip, b.grip) {
    (some(one), some(other)) => one.task == other.task
      and one.is_done == other.is_done
      and lie_alike(one.site, other.site, from)
    (none, none) => true
    else => false
  }
}

// **Sight.** A view is the same in any two places, on beaches of any widths, that have the same
// sand, things and figures within three paces. So a copy can't go by where it is.
pub proof fn a_view_has_no_place(a: Beach, b: Beach, figure: (Size, Size)) {
  require figure.0 < a.figures.size and figure.1 < b.figures.size

  spec me = (a.figures[figure.0], b.figures[figure.1])
  spec from = (me.0.at, me.1.at)

  require stand_alike(me.0, me.1, from)
    and me.0.shells == me.1.shells
    and me.0.refusal == me.1.refusal

  spec nearby = (others_near(from.0, a, figure.0), others_near(from.1, b, figure.1))

  require nearby.0.size == nearby.1.size
  require every place in 0..nearby.0.size {
    stand_alike(a.figures[nearby.0[place]], b.figures[nearby.1[place]], from)
  }

  require every east in -3..=3 {
    every south in -3..=3 {
      sand.covers(a.ground.stretches, from.0.x + east, from.0.y + south)
        == sand.covers(b.ground.stretches, from.1.x + east, from.1.y + south)
    }
  }

  require every one: Spot {
    every other: Spot {
      if is_within_three(from.0, one) and lie_alike(one, other, from) {
        a.ground.at(one) == b.ground.at(other)
      }
    }
  }

  claim View(a, figure.0) == View(b, figure.1)
}

// Returns the name of whoever is working on a task with me.
pub fn View.partner(self) -> Text? {
  @others.first_where(
    other => other.hold is some(hold) and hold.is_with_me and not hold.is_done
  )?.name
}

pub fn View.thing_at(self, offset: Offset) -> Thing? {
  @landmarks.first_where(landmark => landmark.offset == offset)?.thing
}

fn View.is_sand(self, offset: Offset) -> Bool { @me.at.plus(offset).is_on_sand(@stretches) }

pub fn View.can_step(self, direction: Direction) -> Bool { @is_sand(direction.offset) }

// This is only a guess. The beach decides, and someone else may get there first.
pub fn View.seems_possible(self, action: Action) -> Bool {
  has_free_hands = @me.grip?.is_done else true
  match action {
    :rest | :gesture(_) => true
    :step(direction) => @can_step(direction)
    :gather => has_free_hands and @me.shells < beach.max_shells and @can_reach(:shell)
    :stack => has_free_hands and @me.shells > 0 and @has_room_to_stack()
    :take_hold(task) => has_free_hands and @can_reach(ground.needed_for(task))
  }
}

fn View.can_reach(self, thing: Thing) -> Bool {
  @landmarks.any(landmark => landmark.thing == thing and landmark.offset.paces() <= ground.reach)
}

fn View.has_room_to_stack(self) -> Bool {
  ground.within_reach.any(
    offset => @is_sand(offset) and @thing_at(offset) is none | some(:footing) | some(:waist)
  )
}
