// The figures that a player has met in a tide, and where to look for them. This only goes by the
// player's own views, so it can't follow anyone into the mist.
import ./actions { Action }
import ./beach { Beach }
import ./names
import ./sand { Offset, Spot }
import ./view { View }

pub type Acquaintances {
  // Where each was last seen, from where I stand now. They're in the order that I met them.
  pub readonly last_seen: Map<Text, Offset> = Map(),
}

// Each figure in sight is placed just as the view has it, given that no other has its name.
pub spec fn Acquaintances.agrees_with(self, seen: View) -> Bool {
  every place, other in seen.others {
    if every index, namesake in seen.others { index == place or namesake.name != other.name } {
      @last_seen.get(other.name) == other.offset
    }
  }
}

pub fn Acquaintances.new(seen: View) -> Acquaintances {
  claim result.agrees_with(seen)
  claim every name: Text {
    result.last_seen.has(name) == seen.others.any(other => other.name == name)
  }

  var met = Acquaintances {}
  met.note(seen)
  met
}

// This needs each beat's view exactly once, since it counts my steps.
pub fn Acquaintances.note(edit self, seen: View) {
  claim @agrees_with(seen)

  // Of anyone who is out of sight, only my own step changes what I know.
  spec walked = if seen.me.did is :step(way) { way.offset } else { Offset { east: 0, south: 0 } }
  claim every name: Text {
    if every other in seen.others { other.name != name } {
      if (old @last_seen).get(name) is some(was) {
        @last_seen.get(name) is some(now)
          and now.east + walked.east == was.east
          and now.south + walked.south == was.south
      } else {
        not @last_seen.has(name)
      }
    }
  }

  if seen.me.did is :step(direction) {
    for _, edit offset in @last_seen { offset = offset.minus(direction.offset) }
  }

  for other in seen.others { @last_seen.set(other.name, other.offset) }
}

pub fn Acquaintances.names(self) -> List<Text> { @last_seen.keys() }

// Only those who've been met can be named, so no command can be used to probe for names.
pub fn Acquaintances.find(self, typed: Str) -> Text? {
  @last_seen.key_at(try names.find(typed, @names()))
}

// ## For claims

spec fn leads_to(offset: Offset?, from: Spot, to: Spot) -> Bool {
  offset is some(way) and from.x + way.east == to.x and from.y + way.south == to.y
}

// **Where.** After a beat, I'm pointed to a figure's true spot if it's within three paces. If it
// isn't, I'm pointed to the same spot as before, or to none, wherever either of us has gone.
pub fn i_am_pointed_to_where_they_were_last_seen(
  edit met: Acquaintances,
  edit beach: Beach,
  attempts: [Action],
  me: Size,
  other: Size,
) {
  require me < beach.figures.size and other < beach.figures.size and me != other

  spec name = (old beach).figures[other].name
  spec from = (old beach).figures[me].at
  claim if view.is_within_three(beach.figures[me].at, beach.figures[other].at) {
    leads_to(met.last_seen.get(name), beach.figures[me].at, beach.figures[other].at)
  } else {
    met.last_seen.has(name) == (old met).last_seen.has(name) and every spot: Spot {
      leads_to(met.last_seen.get(name), beach.figures[me].at, spot)
        == leads_to((old met).last_seen.get(name), from, spot)
    }
  }

  beach.advance(attempts)
  seen = View(beach, me)

  // No other sighting has this figure's name.
  spec (here, there) = (beach.figures[me].at, beach.figures[other].at)
  spec nearby = view.others_near(here, beach, me, beach.figures.size)
  prove range_list(0, beach.figures.size)[other] == other
  prove nearby.has(other) == view.is_within_three(here, there)
  prove every place, sighting in seen.others { (sighting.name == name) == (nearby[place] == other) }
  prove every later in 0..nearby.size {
    every earlier in 0..later { nearby[earlier] < nearby[later] }
  }

  met.note(seen)
}
