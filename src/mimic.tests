// How convincing a copy is on a new beach. Ann is a person, and Bob is a copy.
import ./beach { Beach, Figure }
import ./ground { Ground, Thing }
import ./narration { news, picture }
import ./sand { Offset, Spot }
import ./staging { longest_pause, longest_pause_in, memory_of, moved, seeded, stage }

const trials = 100

// Ann stands by a boulder, with Bob and a few shells scattered near her.
fn scene(edit rng: Rng) -> Beach {
  ann = Spot { x: 8, y: 4 }
  var things = Map<Spot, Thing>()
  for _ in 0..3 { things[near(ann, 3, edit rng)] = :shell }
  things[near(ann, 1, edit rng)] = :boulder
  bob = Figure { name: "Bob", at: near(ann, 2, edit rng), shells: rng.below(3) }
  Beach.arranged(Ground.calm(things), [Figure { name: "Ann", at: ann }, bob])
}

fn near(spot: Spot, paces: Int, edit rng: Rng) -> Spot {
  Spot { x: spot.x + rng.between(-paces, paces), y: spot.y + rng.between(-paces, paces) }
}

// Counts the trials in which `goal` is reached while Ann follows her plan.
fn successes(plan: [Action], goal: fn(Beach) -> Bool) -> Int {
  memory = seeded()
  var count = 0, rng = random.new(1)
  for trial in 0..trials {
    var beach = scene(edit rng)
    var bob = Mimic(random.new(trial))
    for action in plan {
      beach.advance([action, bob.choose(View(beach, 1), memory)])
      if goal(beach) {
        count += 1
        break
      }
    }
  }

  count
}

test "a copy usually answers a gesture" {
  plan = [Action.gesture(each(actions.Gesture.all))] + List.filled(6, Action.rest)
  expect successes(plan, beach => beach.figures[1].did is :gesture(_)) > trials / 2
}

test "a copy usually sees a task through, when it's asked to" {
  asking: List<Action> = [:take_hold(:lift), :gesture(:beckon)]
  plan = asking + List.filled(16, Action.rest)
  expect successes(plan, beach => beach.feats.size == 1) > trials / 2
}

// Lists what a copy is seen to do in a tide, on a beach where it's the only figure.
fn left_alone(take beach: Beach, memory: Memory, seed: u64) -> List<Action> {
  var mimic = Mimic(random.new(seed)), done = List<Action>()
  for _ in 0..80 {
    beach.advance([mimic.choose(View(beach, 0), memory)])
    done.push(beach.figures[0].did)
  }

  done
}

test "a copy that holds a boulder alone waits no longer than any seeded example did" {
  memory = seeded()
  var beach = stage(["A#"])
  beach.advance([:take_hold(:lift)])
  for trial in 0..20 {
    expect longest_pause(left_alone(beach, memory, u64(trial))) <= longest_pause_in(memory)
  }
}

test "a copy doesn't go round the same few waits" {
  // Eve was alone when she paused, as the copy is, and in company when she did anything.
  in_company = Situation { company: Offset { east: 1, south: 0 }, cue: :wave }
  done: List<Action> = [:gesture(:wave), :rest, :rest, :rest, :step(:east)]
  memory =
    memory_of(done.map(action => (if action is :rest { Situation {} } else { in_company }, action)))
  for beat, action in left_alone(stage(["A"]), memory, 1) {
    expect (action is :rest) == (beat % 4 != 3)
  }
}

// To everyone else, being refused looks like standing still.
test "a copy with no room for its shells doesn't stand there trying to stack them" {
  memory = seeded()
  ann = Figure { name: "Ann", at: Spot { x: 0, y: 0 }, shells: 3 }
  beach = Beach.arranged(stage(each(["**", "**"], ["!*", "!!"], ["^*", "*#"])).ground, [ann])
  for trial in 0..10 {
    expect longest_pause(left_alone(beach, memory, u64(trial))) <= longest_pause_in(memory)
  }
}

test "a refusal doesn't let a copy begin its pause again" (seed: u64) {
  memory = memory_of([(Situation {}, :rest), (Situation {}, :step(:north))])
  var beach = stage(["A"]), ann = Mimic(random.new(seed))
  for expected in [Action.rest, :step(:north), :step(:north)] {
    expect ann.choose(View(beach, 0), memory) == expected
    beach.advance([expected])
  }
}

type Shells = Int where 0 <= it <= 3

// Otherwise it could go on being refused for as long as nothing changed.
test "a copy that's alone knows just which actions would be refused" (
  things: [Thing?; 9],
  shells: Shells,
  earlier: Action,
) {
  at = Spot { x: each(0, 8, 17), y: each(0, 4, 7) }
  var lying = Map<Spot, Thing>()
  for index, offset in sand.offsets_within(1) {
    spot = at.plus(offset)
    if things[index] is some(thing) and spot.is_on_sand(1) { lying[spot] = thing }
  }

  beach =
    Beach.arranged(Ground.calm(lying), [Figure { name: "Ann", at, shells }]).after_beat([earlier])
  for action in actions.all {
    expect View(beach, 0).seems_possible(action)
      == (beach.after_beat([action]).figures[0].refusal is none)
  }
}

// Ann is 5 paces from the west end, with one shell 2 east of her.
const by_a_shell: List<Str> = ["", "", "....B", ".....A.*", "", "......C"]

// Plays a beat in which Ann is a copy, and returns what a person in her place would be shown.
fn shown(edit beach: Beach, edit ann: Mimic, memory: Memory, others: [Action]) -> Text {
  before = View(beach, 0)
  beach.advance([ann.choose(before, memory)] + others)
  news(before, View(beach, 0)) + picture(View(beach, 0))
}

test "copies in different places choose the same moments, while they'd be shown the same" {
  memory = seeded()
  (x, stretches) = each((12, 1), (25, 2))
  var rng = random.new(1), shells_fetched = 0
  for luck in 0..20 {
    var here = stage(by_a_shell), there = moved(stage(by_a_shell), x - 5, stretches)
    var one = Mimic(random.new(luck)), other = Mimic(random.new(luck))
    for _ in 0..40 {
      others = List.filled_by(2, _ => if rng.chance(0.9) {
        Action.rest
      } else {
        actions.all[rng.below(actions.all.size)]
      })

      is_alike =
        shown(edit here, edit one, memory, others) == shown(edit there, edit other, memory, others)
      expect one.trail == other.trail
      if not is_alike { break }
      if here.figures[0].did is :gather { shells_fetched += 1 }
    }
  }

  expect shells_fetched > 10
}

test "a view is the same wherever the map is, even with a hold" {
  var here = stage(["", ".....A#B"])
  (x, stretches) = each((3, 1), (12, 1), (14, 1), (5, 2), (25, 2))
  var there = moved(here, x - 5, stretches)
  for _ in 0..6 {
    expect picture(View(here, 0)) == picture(View(there, 0))
    expect View(here, 0) == View(there, 0)
    here.advance([:take_hold(:lift), :take_hold(:lift)])
    there.advance([:take_hold(:lift), :take_hold(:lift)])
  }
}
