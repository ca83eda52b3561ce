import ./beach { Beach }
import ./sand { Spot }
import ./staging { stage }

// Plays a beat, and returns what Ann is told.
fn told(edit beach: Beach, attempts: [Action]) -> Text {
  before = View(beach, 0)
  beach.advance(attempts)
  news(before, View(beach, 0))
}

test "the map shows three paces each way" {
  beach = stage(["....B.", ".A...C"])
  expect picture(View(beach, 0)).lines() == [
    `  ~ ~ ~ ~ ~ ~ ~    @ you, Ann, with 0 shells`,
    `  ~ ~ ~ ~ ~ ~ ~    B Bob, 1 north 3 east`,
    `  " " . . . . B`,
    `  " " . @ . . .`,
    `  " " . . . . .`,
    `  " " . . . . .`,
    `  " " . . . . .`,
  ]
}

test "the map shows each figure and thing in sight, in its place" (seed: u64) {
  beach = Beach(1, 1, seed)
  me = beach.figures[0].at
  for row, line in picture(View(beach, 0)).lines().first_items(7) {
    for column in 0..7 {
      spot = Spot { x: me.x + column - 3, y: me.y + row - 3 }
      expect line[2 + 2 * column]
        == if spot == me {
          '@'
        } else if beach.figures.first_where(figure => figure.at == spot) is some(figure) {
          figure.name[0]
        } else if beach.ground.at(spot) is some(thing) {
          thing.symbol[0]
        } else if spot.y < 0 {
          '~'
        } else if spot.is_on_sand(1) {
          '.'
        } else {
          '"'
        }
    }
  }
}

test "what happens out of sight isn't told" {
  var beach = stage(["A....B"])
  expect told(edit beach, [:rest, :step(:west)]) == ""
  expect told(edit beach, [:rest, :step(:west)]) == "Bob comes into sight, 3 east."
  expect told(edit beach, [:step(:north), :step(:south)]) == "The sand ends there. Bob walks south."
  expect told(edit beach, [:step(:south), :step(:east)])
    == "You walk south. Bob is lost in the mist."
}

test "someone else's mistake looks like standing still" {
  var beach = stage(["AB"])
  expect told(edit beach, [:rest, :step(:north)]) == ""
}

test "the map shows shells and cairns, and says what's under a figure" {
  var beach = stage(["A*2^*", "B"])
  expect told(edit beach, [:gather, :rest]) == "You pick up a shell."
  expect told(edit beach, [:stack, :rest]) == "You stack a shell."
  lines = picture(View(beach, 0)).lines()
  expect lines[0].ends_with("@ you, Ann, with 0 shells, on 1")
  expect lines[3] == `  " " " @ . 2 ^`
}

test "a gesture carries only as far as sight" {
  var beach = stage(["A..BC"])
  expect told(edit beach, [:gesture(:bow), :gesture(:wave), :gesture(:dance)])
    == "You bow. Bob waves."
}

test "a player is told who joins a task, in time to back out" {
  var beach = stage(["A#B"])
  expect told(edit beach, [:take_hold(:lift), :rest]) == "You take hold of a boulder."
  expect told(edit beach, [:rest, :take_hold(:lift)])
    == "Bob takes hold of a boulder. Bob has the other side. Stay to finish, or step away."
  for _ in 0..3 { expect told(edit beach, [:rest, :rest]) == "" }
  expect told(edit beach, [:rest, :rest])
    == "You and Bob roll the boulder away, and find a pearl each!"
  expect told(edit beach, [:rest, :rest]) == ""
}

test "a player who joins a task is told whose it is" {
  var beach = stage(["A^B"])
  _ = told(edit beach, [:rest, :take_hold(:crown)])
  expect told(edit beach, [:take_hold(:crown), :rest])
    == "You take hold of a capstone. Bob has the other side. Stay to finish, or step away."
}
