import ./ground { Thing }
import ./sand { Direction }
import ./staging { stage }

test "a figure walks until the sand ends" {
  var beach = Beach(1, 1, 1)
  for direction in [Direction.north, Direction.west] {
    for _ in 0..20 { beach.advance(List.filled(8, Action.step(direction))) }
  }

  for figure in beach.figures {
    expect figure.at == Spot { x: 0, y: 0 } and figure.did == :rest and figure.refusal == :edge
  }

  for direction in [Direction.south, Direction.east] {
    for _ in 0..20 { beach.advance(List.filled(8, Action.step(direction))) }
  }

  expect beach.figures.all(figure => figure.at == Spot { x: 17, y: 7 })
}

test "nobody takes more than a step in a beat" (seed: u64, beats: List<[Action; 8]>) {
  var beach = Beach(1, 1, seed)
  for attempts in beats {
    before = beach.figures
    beach.advance(attempts)
    for index, figure in beach.figures {
      expect before[index].at.offset_to(figure.at).steps() <= 1 and figure.at.is_on_sand(1)
    }
  }
}

test "only one figure gets a shell, and only from next to it" {
  var beach = stage(["A*B.*"])
  beach.advance([:gather, :gather])
  expect beach.figures.map(figure => figure.shells) == [1, 0]
  expect beach.figures[1].refusal == :no_shell
}

test "two hands hold three shells, which make a cairn" {
  var beach = stage(["*A*", "**."])
  for _ in 0..4 { beach.advance([:gather]) }
  expect beach.figures[0].shells == 3 and beach.figures[0].refusal == :hands_full

  for _ in 0..4 { beach.advance([:stack]) }
  expect beach.figures[0].stacked == 3 and beach.figures[0].refusal == :hands_empty
  expect beach.ground.at(Spot { x: 1, y: 0 }) == :cairn
}

test "a shell is kept if there's no room to stack it" {
  var beach = stage(["^^A*", "^^"])
  for action in [Action.gather, :step(:west), :step(:west), :stack] { beach.advance([action]) }
  expect beach.figures[0].shells == 1 and beach.figures[0].refusal == :no_room
}

const lift = Action.take_hold(:lift)

fn Beach.pause(edit self, beats: Int) {
  for _ in 0..beats { @advance(List.filled(@figures.size, Action.rest)) }
}

test "a task takes two figures five beats" {
  (task, row, after) = each<(Task, Text, Thing?)>((:lift, "A#B", none), (:crown, "A^B", :crowned))
  var beach = stage([row])
  beach.advance([:take_hold(task), :rest])
  beach.pause(20)
  beach.advance([:gesture(:nod), :take_hold(task)])
  beach.pause(3)
  expect beach.feats == []

  beach.pause(1)
  expect beach.feats == [Feat { task, first: 0, second: 1 }]
  expect beach.ground.at(Spot { x: 1, y: 0 }) == after

  beach.advance([:take_hold(task), :take_hold(task)])
  beach.pause(20)
  expect beach.feats.size == 1
}

test "stepping away calls a task off, and the next partner starts afresh" {
  var beach = stage(["A#B", ".C"])
  beach.advance([lift, lift, lift])
  expect beach.figures[2].refusal == :no_boulder

  beach.pause(3)
  beach.advance([:rest, :step(:east), lift])
  beach.pause(3)
  expect beach.feats == []

  beach.pause(1)
  expect beach.feats == [Feat { task: :lift, first: 0, second: 2 }]
  expect beach.past_partners(0) == ["Cat"] and beach.past_partners(2) == ["Ann"]
  expect beach.past_partners(1) == []
}

test "two figures at different boulders lift neither" {
  var beach = stage(["#AB#"])
  beach.advance([lift, lift])
  beach.pause(20)
  expect beach.feats == []
}
