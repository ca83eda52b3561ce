// How convincing a copy is on a new beach. Ann is a person, and Bob is a copy.
import ./beach { Beach, Figure }
import ./ground { Ground, Thing }
import ./sand { Spot }
import ./staging { seeded, stage }

const trials = 100

// Ann stands by a boulder, with Bob and a few shells scattered near her.
fn scene(edit rng: Rng) -> Beach {
  ann = Spot { x: 8, y: 4 }
  var things = Map<Spot, Thing>()
  for _ in 0..3 { things[near(ann, 3, edit rng)] = :shell }
  things[near(ann, 1, edit rng)] = :boulder
  bob = Figure { name: "Bob", at: near(ann, 2, edit rng), shells: rng.below(3) }
  Beach.arranged(Ground.calm(things), [Figure { name: "Ann", at: ann }, bob])
}

fn near(spot: Spot, paces: Int, edit rng: Rng) -> Spot {
  Spot { x: spot.x + rng.between(-paces, paces), y: spot.y + rng.between(-paces, paces) }
}

// Counts the trials in which `goal` is reached while Ann follows her plan.
fn successes(plan: [Action], goal: fn(Beach) -> Bool) -> Int {
  memory = seeded()
  var count = 0, rng = random.new(1)
  for trial in 0..trials {
    var beach = scene(edit rng)
    var bob = Mimic(random.new(trial))
    for action in plan {
      beach.advance([action, bob.choose(View(beach, 1), memory)])
      if goal(beach) {
        count += 1
        break
      }
    }
  }

  count
}

test "a copy usually answers a gesture" {
  plan = [Action.gesture(each(actions.Gesture.all))] + List.filled(6, Action.rest)
  expect successes(plan, beach => beach.figures[1].did is :gesture(_)) > trials / 2
}

test "a copy usually sees a task through, when it's asked to" {
  asking: List<Action> = [:take_hold(:lift), :gesture(:beckon)]
  plan = asking + List.filled(16, Action.rest)
  expect successes(plan, beach => beach.feats.size == 1) > trials / 2
}
