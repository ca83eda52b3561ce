import ./ground { Thing }
import ./narration
import ./sand { Direction }
import ./staging { stage }
import ./view { View }

test "a figure walks until the sand ends" {
  var beach = Beach(1, 1, 1)
  for direction in [Direction.north, Direction.west] {
    for _ in 0..20 { beach.advance(List.filled(8, Action.step(direction))) }
  }

  for figure in beach.figures {
    expect figure.at == Spot { x: 0, y: 0 } and figure.did == :rest and figure.refusal == :edge
  }

  for direction in [Direction.south, Direction.east] {
    for _ in 0..20 { beach.advance(List.filled(8, Action.step(direction))) }
  }

  expect beach.figures.all(figure => figure.at == Spot { x: 17, y: 7 })
}

test "nobody takes more than a step in a beat" (seed: u64, beats: List<[Action; 8]>) {
  var beach = Beach(1, 1, seed)
  for attempts in beats {
    before = beach.figures
    beach.advance(attempts)
    for index, figure in beach.figures {
      expect before[index].at.offset_to(figure.at).steps() <= 1 and figure.at.is_on_sand(1)
    }
  }
}

test "only one figure gets a shell, and only from next to it" {
  var beach = stage(["A*B.*"])
  beach.advance([:gather, :gather])
  expect beach.figures.map(figure => figure.shells) == [1, 0]
  expect beach.figures[1].refusal == :no_shell
}

test "two hands hold three shells, which make a cairn" {
  var beach = stage(["*A*", "**."])
  for _ in 0..4 { beach.advance([:gather]) }
  expect beach.figures[0].shells == 3 and beach.figures[0].refusal == :hands_full

  for _ in 0..4 { beach.advance([:stack]) }
  expect beach.figures[0].stacked == 3 and beach.figures[0].refusal == :hands_empty
  expect beach.ground.at(Spot { x: 1, y: 0 }) == :cairn
}

test "a shell is kept if there's no room to stack it" {
  var beach = stage(["^^A*", "^^"])
  for action in [Action.gather, :step(:west), :step(:west), :stack] { beach.advance([action]) }
  expect beach.figures[0].shells == 1 and beach.figures[0].refusal == :no_room
}

const lift = Action.take_hold(:lift)

fn Beach.pause(edit self, beats: Int) {
  for _ in 0..beats { @advance(List.filled(@figures.size, Action.rest)) }
}

test "a task takes two figures five beats" {
  (task, row, after) = each<(Task, Text, Thing?)>((:lift, "A#B", none), (:crown, "A^B", :crowned))
  var beach = stage([row])
  beach.advance([:take_hold(task), :rest])
  beach.pause(20)
  beach.advance([:gesture(:nod), :take_hold(task)])
  beach.pause(3)
  expect beach.feats == []

  beach.pause(1)
  expect beach.feats == [Feat { task, first: 0, second: 1 }]
  expect beach.ground.at(Spot { x: 1, y: 0 }) == after

  beach.advance([:take_hold(task), :take_hold(task)])
  beach.pause(20)
  expect beach.feats.size == 1
}

test "stepping away calls a task off, and the next partner starts afresh" {
  var beach = stage(["A#B", ".C"])
  beach.advance([lift, lift, lift])
  expect beach.figures[2].refusal == :no_boulder

  beach.pause(3)
  beach.advance([:rest, :step(:east), lift])
  beach.pause(3)
  expect beach.feats == []

  beach.pause(1)
  expect beach.feats == [Feat { task: :lift, first: 0, second: 2 }]
  expect beach.past_partners(0) == ["Cat"] and beach.past_partners(2) == ["Ann"]
  expect beach.past_partners(1) == []
}

test "two figures at different boulders lift neither" {
  var beach = stage(["#AB#"])
  beach.advance([lift, lift])
  beach.pause(20)
  expect beach.feats == []
}

// Stages a beach where each # is what the task needs.
fn stage_for(task: Task, rows: [Str]) -> Beach {
  picture = rows.join("\n").replace("#", ground.needed_for(task).symbol)
  stage(picture.lines())
}

fn Beach.sites(self) -> List<Spot?> { @figures.map(figure => figure.grip?.site) }

const northern = Spot { x: 0, y: 0 }

test "I join someone who holds a thing alone, though a free one is nearer" {
  task = each(Task.all)
  var beach = stage_for(task, ["#", "A", ".#B"])
  beach.advance([:rest, :take_hold(task)])
  before = View(beach, 0)
  beach.advance([:take_hold(task), :rest])
  expect narration.news(before, View(beach, 0))
    .ends_with(". Bob has the other side. Stay to finish, or step away.")

  beach.pause(3)
  expect beach.feats == []
  beach.pause(1)
  expect beach.feats == [Feat { task, first: 0, second: 1 }]
  expect beach.ground.at(Spot { x: 1, y: 2 }) != ground.needed_for(task)
  expect beach.ground.at(northern) == ground.needed_for(task)
}

test "I take a free thing if the other has two holders, or is out of reach" {
  task = each(Task.all)
  var beach = stage_for(task, each<List<Str>>(["#", "A", "C#B"], ["#", "A", ".", "#B"]))
  others = beach.figures.size - 1
  beach.advance([Action.rest] + List.filled(others, Action.take_hold(task)))
  beach.advance([Action.take_hold(task)] + List.filled(others, Action.rest))
  expect beach.sites()[0] == northern
}

test "I join a hold that was taken earlier in the same beat, but can't foresee a later one" {
  task = each(Task.all)
  var beach = stage_for(task, ["A#", "..B", "..#"])
  beach.advance([:take_hold(task), :take_hold(task)])
  expect beach.sites() == [Spot { x: 1, y: 0 }, Spot { x: 1, y: 0 }]

  var swapped = stage_for(task, ["B#", "..A", "..#"])
  swapped.advance([:take_hold(task), :take_hold(task)])
  expect swapped.sites() == [Spot { x: 2, y: 2 }, Spot { x: 1, y: 0 }]
}

test "I join someone at a cairn that was only finished in the same beat" {
  staged = stage(["A2.", "B.C", "..^"])
  var beach =
    Beach.arranged(staged.ground, staged.figures.map(figure => Figure { ..figure, shells: 1 }))
  beach.advance([:stack, :take_hold(:crown), :take_hold(:crown)])
  expect beach.sites()[2] == Spot { x: 1, y: 0 }
}

// A plain model of which thing a figure takes hold of. `held` has what each figure holds now.
fn site_by_the_rules(at: Spot, candidates: [Spot], held: [Spot?]) -> Spot? {
  in_reach = candidates.filter(site => (site.x - at.x).abs() <= 1 and (site.y - at.y).abs() <= 1)
  held_alone = in_reach.filter(site => held.count(hold => hold == site) == 1)
  free = in_reach.filter(site => not held.has(site))
  wanted = if held_alone.is_empty() { free } else { held_alone }
  wanted.min_by(site => ((site.x - at.x).abs() + (site.y - at.y).abs(), site.y, site.x))
}

test "in a crowd, each figure takes hold of what a plain model says" (seed: u64) {
  var rng = random.new(seed), things = Map<Spot, Thing>()
  for thing in [Thing.boulder, :boulder, :boulder, :cairn, :cairn, :cairn] {
    things[Spot { x: rng.below(3), y: rng.below(3) }] = thing
  }

  var figures = List.filled_by(6, index => Figure {
    name: "{index}",
    at: Spot { x: rng.below(3), y: rng.below(3) },
  })

  choices: List<Action> = [lift, lift, :take_hold(:crown), :take_hold(:crown), :rest, :rest]
  for _ in 0..30 {
    // What's finished is replaced at once, as when a boulder washes up where one has just been.
    var beach = Beach.arranged(Ground.calm(things), figures)
    attempts = figures.map(_ => if rng.chance(0.1) {
      Action.step(Direction.all[rng.below(4)])
    } else {
      choices[rng.below(choices.size)]
    })

    beach.advance(attempts)
    var held: List<Spot?> =
      figures.map(figure => if figure.grip?.is_done == false { figure.grip?.site } else { none })
    for turn, figure in figures {
      if beach.figures[turn].at != figure.at { held[turn] = none }
      if attempts[turn] is :take_hold(task) and held[turn] is none {
        candidates = things.keys().filter(site => things[site] == ground.needed_for(task))
        held[turn] = site_by_the_rules(figure.at, candidates, held)
      }
    }

    expect beach.sites() == held
    figures = beach.figures
  }
}
