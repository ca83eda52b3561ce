import random
import ./actions { Action }
import ./beach { Beach }
import ./sand { Direction, Spot }
import ./shore { Rig }
import ./staging { cast, stage }
import ./tide { beats_per_tide }

fn any_action(edit rng: random.Rng) -> Action {
  if rng.below(4) == 0 { return actions.all[rng.below(actions.all.size)] }
  :step(Direction.all[rng.below(4)])
}

// The model reads true spots off the beach, and never counts a step.
test "over a whole tide, each figure is placed where it last was within three paces" (seed: u64) {
  var beach = Beach(1, 1, seed), rng = random.new(seed), spots = Map<Text, Spot>()
  var met = Acquaintances(View(beach, 0))
  for _ in 0..=80 {
    here = beach.figures[0].at
    for other in beach.figures[1..] {
      if here.offset_to(other.at).paces() <= 3 { spots[other.name] = other.at }
    }

    expect met.names() == spots.keys()
    expect met.last_seen.values() == spots.map((_, spot) => here.offset_to(spot))

    beach.advance(beach.figures.map(_ => any_action(edit rng)))
    met.note(View(beach, 0))
  }
}

test "where follows someone who's in sight" {
  var rig = Rig(stage(["B..", "..A", "..V"]), people: 2)
  expect rig.reply("Ann", each("where bob", "WHERE B")) == "Look for Bob 1 north 2 west."
  expect rig.reply("Bob", "where ann") == "Look for Ann 1 south 2 east."

  _ = rig.reply("Bob", "s e 2")
  _ = rig.pass(1)
  expect rig.reply("Ann", "where bob") == "Look for Bob 2 west."
  _ = rig.pass(2)
  expect rig.reply("Ann", "where bob") == "Look for Bob right here."
}

test "where counts from where I stand, and my plan goes on" {
  var rig = Rig(stage(["B..", "..A", "..V"]), people: 2)
  _ = rig.reply("Ann", "e 4 s")
  _ = rig.pass(1)
  expect rig.reply("Ann", "where bob") == "Look for Bob 1 north 3 west."
  expect not rig.pass(1)["Ann"].contains("@ you")
  expect rig.reply("Ann", "where bob") == "You last saw Bob 1 north 4 west."
  expect not rig.pass(2)["Ann"].contains("@ you")
  expect rig.pass(1)["Ann"].contains("@ you")
  expect rig.reply("Ann", "where bob") == "You last saw Bob 2 north 6 west."
}

test "where doesn't follow anyone into the mist" {
  var rig = Rig(stage(["A..B"]), people: 2)
  _ = rig.reply("Ann", "pledge bob")
  _ = rig.reply("Bob", "e 4 s 2")
  _ = rig.pass(6)
  question = each("where bob", "where")
  expect rig.reply("Ann", question) == "You last saw Bob 3 east."

  _ = rig.reply("Ann", "e 4")
  _ = rig.pass(3)
  expect rig.reply("Ann", question) == "You last saw Bob right here."
  expect rig.pass(1)["Ann"].contains("B Bob, 2 south 3 east\n")
  expect rig.reply("Ann", question) == "Look for Bob 2 south 3 east."
}

test "where says that someone was last seen, until they're in sight again, person or copy" {
  (name, rows) = each<(Text, List<Str>)>(("Bob", ["A..B"]), ("Vera", ["A..V", "B"]))
  var rig = Rig(stage(rows), people: 2)
  _ = rig.reply("Ann", "pledge {name}")
  if name == "Bob" { _ = rig.reply("Bob", "e 4") }
  _ = rig.pass(4, copies: :step(:east))
  expect rig.reply("Ann", "where") == "You last saw {name} 3 east."

  _ = rig.reply("Ann", "e 4")
  _ = rig.pass(3)
  expect rig.reply("Ann", "where") == "You last saw {name} right here."
  _ = rig.pass(1)
  expect rig.reply("Ann", "where") == "Look for {name} 3 east."
}

test "where counts the step that loses someone, but not one that's refused" {
  var rig = Rig(stage([".A..B"]), people: 2)
  _ = rig.reply("Ann", "w 2")
  _ = rig.reply("Bob", "s")
  expect rig.pass(2)["Ann"].contains("Bob is lost in the mist.\nThe sand ends there.\n")
  expect rig.reply("Ann", "where bob") == "You last saw Bob 4 east."
}

test "where alone asks about the figure that I'm pledged to" {
  var rig = Rig(stage(["AB", "", "", "V"]), people: 2)
  expect rig.reply("Ann", "where") == "You're pledged to nobody. Type where NAME."
  for (line, answer) in [
    ("pledge v", "Look for Vera 3 south."),
    ("pledge b", "Look for Bob 1 east."),
    ("doubt b", "You're pledged to nobody. Type where NAME."),
  ] {
    _ = rig.reply("Ann", line)
    expect rig.reply("Ann", "where") == answer
  }
}

test "asking where on every beat of a task changes nothing for either of us" {
  var asking = Rig(stage(["A#B", "V"]), people: 2), silent = Rig(stage(["A#B", "V"]), people: 2)
  for name in cast[..2] {
    expect asking.reply(name, "lift") == silent.reply(name, "lift")
  }

  for _ in 0..5 {
    expect asking.reply("Ann", "where bob") == "Look for Bob 2 east."
    expect asking.pass(1) == silent.pass(1)
  }

  expect asking.beach.feats.size == 1
}

test "where agrees with each line beside the map, and asking changes nothing" (
  beats: List<(Action, Action)>,
) {
  rows: List<Str> = ["*A#B", "^..V"]
  var asking = Rig(stage(rows), people: 2), silent = Rig(stage(rows), people: 2)
  for (ann, bob) in beats.first_items(beats_per_tide) {
    for (name, action) in [("Ann", ann), ("Bob", bob)] {
      expect asking.reply(name, action.word()) == silent.reply(name, action.word())
      for other in ["Ann", "Bob", "Vera"] {
        answer = asking.reply(name, "where {other}")
        picture = asking.reply(name, "look")
        if picture.cut_text("{other.first_bytes(1)} {other}, ").1 is some(caption) {
          expect answer == "Look for {other} {caption.cut('\n').0.cut(',').0}."
        } else if other != name {
          expect answer.starts_with("You last saw {other} ")
        }
      }
    }

    expect asking.pass(1) == silent.pass(1)
  }
}
