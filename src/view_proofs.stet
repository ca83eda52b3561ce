// The terms for claims about a view, and the proof that a view doesn't say where it's from.
part of view

// ## What's in sight

pub spec fn is_within_three(a: Spot, b: Spot) -> Bool {
  -3 <= a.x - b.x <= 3 and -3 <= a.y - b.y <= 3
}

spec fn is_in_sight(offset: Offset) -> Bool { -3 <= offset.east <= 3 and -3 <= offset.south <= 3 }

// How far the sand goes north, south, east and west, up to three paces.
spec fn sand_in_sight(beach: Beach, here: Spot) -> (Int, Int, Int, Int) {
  last_x = beach.ground.stretches * sand.stretch_width - 1
  (min(here.y, 3), min(sand.depth - 1 - here.y, 3), min(last_x - here.x, 3), min(here.x, 3))
}

// The others who are within three paces of here, out of the first `count` figures.
pub spec fn others_near(here: Spot, beach: Beach, figure: Int, count: Int) -> [Int] {
  range_list(0, min(count, beach.figures.size))
    .filter(index => index != figure and is_within_three(here, beach.figures[index].at))
}

// A sighting gives a figure's true name, place, action and hold.
spec fn is_sighting_of(seen: Sighting, other: Figure, me: Figure) -> Bool {
  seen.name == other.name
    and seen.did == other.did
    and me.at.x + seen.offset.east == other.at.x
    and me.at.y + seen.offset.south == other.at.y
    and is_hold_of(seen.hold, other, me)
}

spec fn is_hold_of(seen: Hold?, other: Figure, me: Figure) -> Bool {
  theirs = other.grip else return seen is none
  seen is some(hold)
    and hold.task == theirs.task
    and hold.is_done == theirs.is_done
    and hold.is_with_me == (me.grip is some(mine) and mine.site == theirs.site)
}

// ## A view has no place

// Whether `a` lies the same way from the first of these places as `b` does from the second.
spec fn lie_alike(a: Spot, b: Spot, from: (Spot, Spot)) -> Bool {
  a.x - from.0.x == b.x - from.1.x and a.y - from.0.y == b.y - from.1.y
}

spec fn stand_alike(a: Figure, b: Figure, from: (Spot, Spot)) -> Bool {
  a.name == b.name and a.did == b.did and lie_alike(a.at, b.at, from) and match (a.grip, b.grip) {
    (some(one), some(other)) => one.task == other.task
      and one.is_done == other.is_done
      and lie_alike(one.site, other.site, from)
    (none, none) => true
    else => false
  }
}

proof fn things_decide_landmarks(offsets: [Offset], a: Beach, b: Beach, from: (Spot, Spot)) {
  require from.0.is_on_sand(a.ground.stretches) and from.1.is_on_sand(b.ground.stretches)
  require every offset in offsets { is_in_sight(offset) }
  require every offset in offsets {
    landmark_at(a, from.0, offset) == landmark_at(b, from.1, offset)
  }

  claim offsets.filter_map(offset => landmark_at(a, from.0, offset))
    == offsets.filter_map(offset => landmark_at(b, from.1, offset))
}

// **Sight.** A view is the same in any two places, on beaches of any widths, that have the same
// sand, things and figures within three paces. So a copy can't go by where it is.
pub proof fn a_view_has_no_place(a: Beach, b: Beach, figure: (Size, Size)) {
  require figure.0 < a.figures.size and figure.1 < b.figures.size

  spec me = (a.figures[figure.0], b.figures[figure.1])
  spec from = (me.0.at, me.1.at)

  require stand_alike(me.0, me.1, from)
    and me.0.shells == me.1.shells
    and me.0.refusal == me.1.refusal

  spec nearby = (
    others_near(from.0, a, figure.0, a.figures.size),
    others_near(from.1, b, figure.1, b.figures.size),
  )

  require nearby.0.size == nearby.1.size
  require every place in 0..nearby.0.size {
    stand_alike(a.figures[nearby.0[place]], b.figures[nearby.1[place]], from)
  }

  require sand_in_sight(a, from.0) == sand_in_sight(b, from.1)
  require every offset: Offset {
    if is_in_sight(offset) {
      a.ground.at(from.0.plus(offset)) == b.ground.at(from.1.plus(offset))
    }
  }

  claim if View(a, figure.0) returns one and View(b, figure.1) returns other { one == other }

  if View(a, figure.0) returns one and View(b, figure.1) returns other {
    prove one.me == other.me
    prove one.margins == other.margins
    prove every place, seen in one.others { seen == other.others[place] }
    prove one.others == other.others
    prove every offset in within_sight {
      landmark_at(a, from.0, offset) == landmark_at(b, from.1, offset)
    }

    things_decide_landmarks(within_sight, a, b, from)
    prove one.landmarks == other.landmarks
  }
}
