// How convincing a copy is on a new beach. Ann is a person, and Bob is a copy.
import ./beach { Beach }
import ./staging { seeded, stage }

const trials = 40

// Counts the trials in which `goal` is reached while Ann follows her plan.
fn successes(plan: [Action], goal: fn(Beach) -> Bool) -> Int {
  memory = seeded()
  var count = 0
  for trial in 0..trials {
    var beach = stage(["", "..*", "......#", "....A.B", "", ".........*"])
    var bob = Mimic(random.new(trial))
    for action in plan {
      beach.advance([action, bob.choose(View(beach, 1), memory)])
      if goal(beach) {
        count += 1
        break
      }
    }
  }

  count
}

test "a copy usually answers a gesture" {
  plan = [Action.gesture(each(actions.Gesture.all))] + List.filled(6, Action.rest)
  expect successes(plan, beach => beach.figures[1].did is :gesture(_)) > trials / 2
}

test "a copy usually sees a task through, when it's asked to" {
  asking: List<Action> = [:step(:east), :take_hold(:lift), :gesture(:beckon)]
  plan = asking + List.filled(15, Action.rest)
  expect successes(plan, beach => beach.feats.size == 1) > trials / 2
}
