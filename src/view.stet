// What one figure can see. A player's screen is written from a View, and a copy chooses from one.
import ./actions { Action, Task }
import ./beach { Beach, Figure }
import ./ground { Thing }
import ./sand { Direction, Offset, Spot, Stretches }

pub const sight = 3
const within_sight: List<Offset> = sand.offsets_within(sight)

// Another figure's grip. Its site is left out, since that may be out of sight.
pub data Hold { task: Task, is_with_me: Bool, is_done: Bool }

// Another figure, as it looks from where I stand.
pub data Sighting { name: Text, offset: Offset, did: Action, hold: Hold? }

pub data Landmark { thing: Thing, offset: Offset }

pub data View {
  stretches: Stretches,
  me: Figure,
  others: List<Sighting>,     // in the order of their names
  landmarks: List<Landmark>,  // nearest first
}

spec fn is_within_three(a: Spot, b: Spot) -> Bool { -3 <= a.x - b.x <= 3 and -3 <= a.y - b.y <= 3 }

pub fn View.new(beach: Beach, figure: Size) -> View {
  // **Sight.** Everyone that I see is really there, and within three paces.
  spec here = beach.figures[figure].at
  claim every seen in result.others {
    any other in beach.figures {
      other.name == seen.name and other.did == seen.did and is_within_three(here, other.at)
    }
  }

  // I see everyone else who is within three paces.
  claim every index, other in beach.figures {
    if index != figure and is_within_three(here, other.at) {
      any seen in result.others { seen.name == other.name }
    }
  }

  // The same goes for things on the ground.
  claim every landmark in result.landmarks {
    -3 <= landmark.offset.east <= 3
      and -3 <= landmark.offset.south <= 3
      and beach.ground.at(here.plus(landmark.offset)) == landmark.thing
  }

  me = beach.figures[figure]
  var others = List<Sighting>()
  for index, other in beach.figures {
    offset = me.at.offset_to(other.at)
    if index != figure and offset.paces() <= sight {
      hold = other.grip.map(grip => Hold {
        task: grip.task,
        is_with_me: me.grip?.site == grip.site,
        is_done: grip.is_done,
      })

      others.push(Sighting { name: other.name, offset, did: other.did, hold })
    }
  }

  landmarks = within_sight.filter_map(offset => Landmark {
    thing: try beach.ground.at(me.at.plus(offset)),
    offset,
  })

  View { stretches: beach.ground.stretches, me, others, landmarks }
}

// Returns the name of whoever is working on a task with me.
pub fn View.partner(self) -> Text? {
  @others.first_where(
    other => other.hold is some(hold) and hold.is_with_me and not hold.is_done
  )?.name
}

pub fn View.can_step(self, direction: Direction) -> Bool {
  @me.at.plus(direction.offset).is_on_sand(@stretches)
}

// This is only a guess. The beach decides, and someone else may get there first.
pub fn View.seems_possible(self, action: Action) -> Bool {
  has_free_hands = @me.grip?.is_done else true
  match action {
    :rest | :gesture(_) => true
    :step(direction) => @can_step(direction)
    :gather => has_free_hands and @me.shells < beach.max_shells and @can_reach(:shell)
    :stack => has_free_hands and @me.shells > 0
    :take_hold(task) => has_free_hands and @can_reach(ground.needed_for(task))
  }
}

fn View.can_reach(self, thing: Thing) -> Bool {
  @landmarks.any(landmark => landmark.thing == thing and landmark.offset.paces() <= ground.reach)
}
