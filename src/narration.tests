import ./beach { Beach, Figure }
import ./sand { Spot }
import ./shore { Rig }
import ./staging { cast, huddle, stage }

// Plays a beat, and returns what Ann is told.
fn told(edit beach: Beach, attempts: [Action]) -> Text {
  before = View(beach, 0)
  beach.advance(attempts)
  news(before, View(beach, 0))
}

test "the map shows three paces each way" {
  beach = stage(["....B.", ".A...C"])
  expect picture(View(beach, 0)).lines() == [
    `  ~ ~ ~ ~ ~ ~ ~    @ you, Ann, with 0 shells`,
    `  ~ ~ ~ ~ ~ ~ ~    B Bob, 1 north 3 east`,
    `  " " . . . . B`,
    `  " " . @ . . .`,
    `  " " . . . . .`,
    `  " " . . . . .`,
    `  " " . . . . .`,
  ]
}

test "the map shows each figure and thing in sight, in its place" (seed: u64) {
  beach = Beach(1, 1, seed)
  me = beach.figures[0].at
  for row, line in picture(View(beach, 0)).lines().first_items(7) {
    for column in 0..7 {
      spot = Spot { x: me.x + column - 3, y: me.y + row - 3 }
      expect line[2 + 2 * column]
        == if spot == me {
          '@'
        } else if beach.figures.first_where(figure => figure.at == spot) is some(figure) {
          figure.name[0]
        } else if beach.ground.at(spot) is some(thing) {
          thing.symbol[0]
        } else if spot.y < 0 {
          '~'
        } else if spot.is_on_sand(1) {
          '.'
        } else {
          '"'
        }
    }
  }
}

test "the figures' lines go on below the map, if there are more than it has rows" {
  var rig = Rig(huddle(cast), people: 1)
  expect rig.reply("Ann", "look").lines() == [
    `  ~ ~ ~ ~ ~ ~ ~    @ you, Ann, with 0 shells`,
    `  ~ ~ ~ ~ ~ ~ ~    B Bob, right here`,
    `  ~ ~ ~ ~ ~ ~ ~    C Cat, right here`,
    `  " " " @ . . .    D Dan, right here`,
    `  " " " . . . .    E Eve, right here`,
    `  " " " . . . .    U Una, right here`,
    `  " " " . . . .    V Vera, right here`,
    `                   W Wyn, right here`,
  ]
}

test "what happens out of sight isn't told" {
  var beach = stage(["A....B"])
  expect told(edit beach, [:rest, :step(:west)]) == ""
  expect told(edit beach, [:rest, :step(:west)]) == "Bob comes into sight, 3 east."
  expect told(edit beach, [:step(:north), :step(:south)]) == "The sand ends there. Bob walks south."
  expect told(edit beach, [:step(:south), :step(:east)])
    == "You walk south. Bob is lost in the mist."
}

test "someone else's mistake looks like standing still" {
  var beach = stage(["AB"])
  expect told(edit beach, [:rest, :step(:north)]) == ""
}

test "the map shows shells and cairns, and says what's under a figure" {
  var beach = stage(["A*2^*", "B"])
  expect told(edit beach, [:gather, :rest]) == "You pick up a shell."
  expect told(edit beach, [:stack, :rest]) == "You stack a shell."
  lines = picture(View(beach, 0)).lines()
  expect lines[0].ends_with("@ you, Ann, with 0 shells, on 1")
  expect lines[3] == `  " " " @ . 2 ^`
}

test "a gesture carries only as far as sight" {
  var beach = stage(["A..BC"])
  expect told(edit beach, [:gesture(:bow), :gesture(:wave), :gesture(:dance)])
    == "You bow. Bob waves."
}

test "a player is told who joins a task, in time to back out" {
  var beach = stage(["A#B"])
  expect told(edit beach, [:take_hold(:lift), :rest]) == "You take hold of a boulder."
  expect told(edit beach, [:rest, :take_hold(:lift)])
    == "Bob takes hold of a boulder. Bob has the other side. Stay to finish, or step away."
  for _ in 0..3 { expect told(edit beach, [:rest, :rest]) == "" }
  expect told(edit beach, [:rest, :rest])
    == "You and Bob roll the boulder away, and find a pearl each!"
  expect told(edit beach, [:rest, :rest]) == ""
}

test "a player who joins a task is told whose it is" {
  var beach = stage(["A^B"])
  _ = told(edit beach, [:rest, :take_hold(:crown)])
  expect told(edit beach, [:take_hold(:crown), :rest])
    == "You take hold of a capstone. Bob has the other side. Stay to finish, or step away."
}

fn captions_for_ann(edit rig: Rig) -> List<Text> {
  rig.reply("Ann", "look").lines().filter(line => line.size > 19).map(line => line[19..])
}

test "the map says who holds a boulder, and a refused take doesn't delay the task" {
  var rig = Rig(stage(["A#B", "C"]), people: 3)
  for name in ["Ann", "Bob"] { rig.obey(name, ["lift"]) }
  _ = rig.pass(1)
  expect captions_for_ann(edit rig) == [
    "@ you, Ann, with 0 shells, holding a boulder",
    "B Bob, 2 east, holding a boulder",
    "C Cat, 1 south",
  ]

  rig.obey("Ann", ["take"])
  expect rig.pass(1)["Ann"]
    .starts_with("You already have hold of something. Step away to let go.\n")
  expect rig.pass(2)["Cat"] == ""
  expect rig.pass(1)["Cat"] == "Ann finds a pearl. Bob finds a pearl.\n"
}

test "two who stand on a cairn can crown it, and the map says what they hold and stand on" {
  cairn = Spot { x: 0, y: 0 }
  figures: List<Figure> = [
    Figure { name: "Ann", at: cairn },
    Figure { name: "Bob", at: cairn },
    Figure { name: "Cat", at: Spot { x: 2, y: 0 } },
  ]
  var rig = Rig(Beach.arranged(stage(["^"]).ground, figures), people: 3)
  for name in ["Ann", "Bob"] { rig.obey(name, ["crown"]) }
  _ = rig.pass(1)
  expect captions_for_ann(edit rig) == [
    "@ you, Ann, with 0 shells, holding a capstone, on ^",
    "B Bob, right here, on ^, holding a capstone",
    "C Cat, 2 east",
  ]

  expect rig.pass(3).values().all(text => text.is_empty())
  fifth = rig.pass(1)
  expect fifth["Ann"] == "You and Bob crown the cairn!\n"
  expect fifth["Cat"] == "Ann helps to crown a cairn. Bob helps to crown a cairn.\n"
  expect captions_for_ann(edit rig)[0] == "@ you, Ann, with 0 shells, on !"
}
