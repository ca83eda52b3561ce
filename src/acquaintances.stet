// The figures that a player has met in a tide, and where to look for them. This only goes by the
// player's own views, so it can't follow anyone into the mist.
import ./names
import ./sand { Offset }
import ./view { View }

pub type Acquaintances {
  // Where each was last seen, from where I stand now. They're in the order that I met them.
  pub readonly last_seen: Map<Text, Offset> = Map(),
}

pub fn Acquaintances.new(seen: View) -> Acquaintances {
  var met = Acquaintances {}
  met.note(seen)
  met
}

// This needs each beat's view exactly once, since it counts my steps.
pub fn Acquaintances.note(edit self, seen: View) {
  if seen.me.did is :step(direction) {
    for _, edit offset in @last_seen { offset = offset.minus(direction.offset) }
  }

  for other in seen.others { @last_seen.set(other.name, other.offset) }
}

pub fn Acquaintances.names(self) -> List<Text> { @last_seen.keys() }

// Only those who've been met can be named, so no command can be used to probe for names.
pub fn Acquaintances.find(self, typed: Str) -> Text? {
  @last_seen.key_at(try names.find(typed, @names()))
}
