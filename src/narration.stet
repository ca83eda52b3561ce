// Puts a View into words and a small map.
import ./actions { Action, Task }
import ./sand { Offset }
import ./view { Hold, sight, Sighting, View }

table burden(task: Task) -> Str {
  :lift  => "a boulder"
  :crown => "a capstone"
}

// ## What's there

// Returns a map of all that's in sight, with a line beside it for each figure.
pub fn picture(seen: View) -> Text {
  var captions: List<Text> = [own_caption(seen)]
  for other in seen.others { captions.push(caption(seen, other)) }

  var lines = List<Text>()
  for south in -sight..=sight {
    var row = " "
    for east in -sight..=sight { row.add(" {symbol(seen, Offset { east, south })}") }
    lines.push(row)
  }

  lines.grow_to(captions.size, " ".repeat(lines[0].size))
  for index, text in captions { lines[index].add("    {text}") }
  lines.join("\n")
}

fn symbol(seen: View, offset: Offset) -> Text {
  if offset.paces() == 0 { return "@" }
  if seen.others.first_where(other => other.offset == offset) is some(other) {
    return other.name.first_bytes(1)
  }

  if offset.south < -seen.margins.north { return "~" }
  if not seen.is_sand(offset) { return "\"" }
  seen.thing_at(offset)?.symbol else "."
}

fn own_caption(seen: View) -> Text {
  shells = seen.me.shells.with_noun("shell", "shells")
  here = Offset { east: 0, south: 0 }
  "@ you, {seen.me.name}, with {shells}{holding(seen.me.hold)}{underfoot(seen, here)}"
}

fn caption(seen: View, other: Sighting) -> Text {
  place = "{bearing(other.offset)}{underfoot(seen, other.offset)}"
  "{other.name.first_bytes(1)} {other.name}, {place}{holding(other.hold)}"
}

fn holding(hold: Hold?) -> Text {
  if hold is some(held) and not held.is_done { ", holding {burden(held.task)}" } else { "" }
}

// Names what a figure hides on the map.
fn underfoot(seen: View, offset: Offset) -> Text {
  thing = seen.thing_at(offset) else return ""
  ", on {thing.symbol}"
}

// `offset` is where the figure was last seen, which it may have left if it's out of sight.
pub fn directions(seen: View, name: Str, offset: Offset) -> Text {
  if seen.others.any(other => other.name == name) {
    "Look for {name} {bearing(offset)}."
  } else {
    "You last saw {name} {bearing(offset)}."
  }
}

fn bearing(offset: Offset) -> Text {
  var parts = List<Text>()
  if offset.south < 0 { parts.push("{-offset.south} north") }
  if offset.south > 0 { parts.push("{offset.south} south") }
  if offset.east < 0 { parts.push("{-offset.east} west") }
  if offset.east > 0 { parts.push("{offset.east} east") }
  if parts.is_empty() { "right here" } else { parts.join(" ") }
}

// ## What has just happened

// Tells one beat in one line, which is empty if there was nothing to see.
pub fn news(before: View, after: View) -> Text {
  var sentences = List<Text>()
  if own_deed(after) is some(sentence) { sentences.push(sentence) }
  for other in after.others {
    is_new = not before.others.any(known => known.name == other.name)
    if is_new {
      sentences.push("{other.name} comes into sight, {bearing(other.offset)}.")
    }

    if is_new and other.did is :step(_) { continue }
    if deed(other.did, "s") is some(words) { sentences.push("{other.name} {words}.") }
    if feat(other) is some(sentence) { sentences.push(sentence) }
  }

  for known in before.others {
    if not after.others.any(other => other.name == known.name) {
      sentences.push("{known.name} is lost in the mist.")
    }
  }

  if after.partner() is some(name) and before.partner() != name {
    sentences.push("{name} has the other side. Stay to finish, or step away.")
  }

  sentences.join(" ")
}

fn own_deed(seen: View) -> Text? {
  if seen.me.refusal is some(refusal) { return refusal.message }
  "You {try deed(seen.me.did, "")}."
}

fn feat(other: Sighting) -> Text? {
  hold = try other.hold
  if not hold.is_done { return none }
  match (hold.task, hold.is_with_me) {
    (:lift, true) => "You and {other.name} roll the boulder away, and find a pearl each!"
    (:crown, true) => "You and {other.name} crown the cairn!"
    (:lift, false) => "{other.name} finds a pearl."
    (:crown, false) => "{other.name} helps to crown a cairn."
  }
}

// `ending` goes on the verb, and is "s" for someone else's deed.
fn deed(action: Action, ending: Str) -> Text? {
  match action {
    :rest => none
    :step(direction) => "walk{ending} {direction.name}"
    :gather => "pick{ending} up a shell"
    :stack => "stack{ending} a shell"
    :gesture(gesture) => "{gesture.name}{ending}"
    :take_hold(task) => "take{ending} hold of {burden(task)}"
  }
}
