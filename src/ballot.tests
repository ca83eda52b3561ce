// What comes of guesses and pledges, from typing them to reading the ebb.
import ./shore { Rig }
import ./staging { cast, huddle }

test "the ebb says what each person finally made of me, and not of anyone else" {
  var rig = Rig(huddle(cast), people: 5)
  rig.obey("Bob", ["doubt ann", "pledge ann"])
  rig.obey("Cat", ["pledge ann", "pledge bob"])
  rig.obey("Dan", ["pledge ann", "doubt ann"])
  rig.obey("Eve", ["pledge bob"])
  if each(false, true) {
    for name in cast[1..5] { rig.leave(name) }
  }

  expect rig.ebb_staged()["Ann"].lines()[2..7] == [
    "Bob was a person, and pledged to you.",
    "Cat was a person, and trusted you.",
    "Dan was a person, and doubted you.",
    "Eve was a person.",
    "Una was a copy.",
  ]
}

test "a copy fools those who end up trusting it" {
  var rig = Rig(huddle(cast), people: 3)
  rig.obey("Ann", ["pledge vera"])
  rig.obey("Bob", ["trust vera"])
  rig.obey("Cat", ["trust vera", "doubt vera"])
  told = rig.ebb_staged()
  expect told[each("Ann", "Bob", "Cat")].contains("\nVera was a copy, and fooled 2.\n")
  expect told["Ann"].contains(
    "\n   -3  You were wrong about Vera.\n   -5  You pledged yourself to Vera, a copy.\n"
  )
  expect told["Ann"].contains("\nBest of the tide: Cat 2, Bob -3, YOU -8. You came 3 of 3.\n")
}

test "two who pledge to each other are both paid, on top of their trust" {
  var rig = Rig(huddle(cast), people: 2)
  rig.figures[0].stacked = 2
  rig.figures[0].partners = ["Bob"]
  rig.figures[1].partners = ["Ann"]
  rig.obey("Bob", ["pledge ann"])
  rig.obey("Ann", ["pledge bob", "doubt una", "doubt vera", "doubt wyn"])

  told = rig.ebb_staged()
  expect told["Bob"].contains("Your score is 33,")
  expect told["Ann"].contains("\nBob was a person, and pledged to you.\n")
  expect told["Ann"].contains("""
    Your score is 38, which makes 38 since you arrived.
       +2  You stacked 2 shells.
      +10  The sea spares what you did with Bob.
      +11  You were right about Bob, Una, Vera, Wyn.
      +15  You and Bob pledged to each other.
    Best of the tide: YOU 38, Bob 33. You came 1 of 2.
    """)

  rig.flood_staged(huddle(cast), rig.seated)
  expect rig.ebb_staged()["Ann"].contains("Your score is 0, which makes 38 since")
}

test "a pledge that's withdrawn pays nobody, and only the ebb lets on" {
  var rig = Rig(huddle(cast), people: 2), silent = Rig(huddle(cast), people: 2)
  silent.obey("Bob", ["pledge ann", "who", "look"])
  rig.obey("Bob", ["pledge ann"])
  rig.obey("Ann", ["pledge v", "pledge b", "trust b", "who"])
  rig.obey("Bob", ["who", "look"])
  rig.obey("Ann", ["doubt b"])
  expect rig.sent_to("Bob") == silent.sent_to("Bob")

  told = rig.ebb_staged()
  expect told["Ann"].contains("\nVera was a copy, and fooled 1.\n")
  expect told["Ann"].cut_text("Your score is -11,").1 is some(lines)
    and not lines.contains("pledge")
  expect told["Bob"].contains("\nAnn was a person, and doubted you.\n")
  expect told["Bob"].contains("Your score is 8,")
  expect told["Bob"].contains("\n    0  Ann didn't return your pledge.\n")
}

test "those who have left count in the odds, and those on the dunes don't" {
  names = cast + ["Fay", "Gil", "Hal", "Ida", "Jon", "Kit", "Lou", "Max"]
  people = cast[..5] + ["Fay"]
  var rig = Rig.empty()
  for name in people { rig.arrive(name) }
  rig.leave("Fay")  // She's in the party, but has gone before the flood is announced.
  rig.flood_staged(huddle(names), people)
  for name in cast[2..5] { rig.leave(name) }
  rig.arrive("newcomer")
  rig.obey("Ann", ["trust fay", "trust una"])
  rig.obey("Bob", ["doubt cat", "doubt una"])

  told = rig.ebb_staged()
  expect told["Ann"].contains("+6  You were right about Fay.\n   -4  You were wrong about Una.")
  expect told["Bob"].contains("+3  You were right about Una.\n   -7  You were wrong about Cat.")
  expect told["Bob"].contains("\nBest of the tide: Ann 2, Cat 0, Dan 0. You came 6 of 6.\n")
}

test "a tide that's called off scores nothing, and its guesses and pledges are forgotten" {
  var rig = Rig(huddle(cast), people: 2)
  rig.obey("Ann", ["trust vera", "pledge bob"])
  rig.obey("Bob", ["trust vera", "pledge ann"])
  rig.leave("Bob")
  rig.call_off()

  rig.arrive("Bob")
  rig.flood_staged(huddle(cast), rig.seated)
  var fresh = Rig(huddle(cast), people: 2)
  expect rig.ebb_staged() == fresh.ebb_staged()
}

test "the standing lists the best three of this tide, and equal scores share a place" {
  var rig = Rig(huddle(cast), people: 5)
  rig.figures[0].stacked = 30
  _ = rig.ebb_staged()

  rig.flood_staged(huddle(cast), rig.seated)
  for figure, shells in [1, 4, 4, 6, 4] { rig.figures[figure].stacked = shells }
  told = rig.ebb_staged()
  expect told["Cat"].contains("\nBest of the tide: Dan 6, Bob 4, YOU 4. You came 2 of 5.\n")
  expect told["Eve"].contains("\nBest of the tide: Dan 6, Bob 4, Cat 4. You came 2 of 5.\n")
  expect told["Ann"].contains("\nBest of the tide: Dan 6, Bob 4, Cat 4. You came 5 of 5.\n")
}

test "someone who's alone comes first" {
  var rig = Rig(huddle(cast), people: 1)
  expect rig.ebb_staged()["Ann"].contains("\nBest of the tide: YOU 0. You came 1 of 1.\n")
}

type Person = Int where 0 <= it < 5
type Member = Int where 0 <= it < 8
type Verb = trust | doubt | pledge
type Move = say(Person, Verb, Member) | pair_off(Person, Person) | leave(Person)

// A plain model of a tide's guesses and pledges, by each figure's place in the cast.
type Model {
  people: Int,
  trusts: Map<(Int, Int), Bool> = Map(),  // false for a doubt
  pledges: Map<Int, Int> = Map(),
  gone: Set<Int> = Set(),
}

fn Model.points(self, person: Int) -> Int {
  (people, copies) = (@people - 1, 8 - @people)
  var points = 0
  for figure in 0..8 {
    is_trusted = @trusts.get((person, figure)) else continue
    points += match (is_trusted, figure < @people) {
      (true, true) => 10 * copies / 7
      (true, false) => -max((10 * people).ceil_div(7), 1)
      (false, false) => 10 * people / 7
      (false, true) => -max((10 * copies).ceil_div(7), 1)
    }
  }

  chosen = @pledges.get(person) else return points
  points + if chosen >= @people { -5 } else if @pledges.get(chosen) == person { 15 } else { 0 }
}

fn say(edit rig: Rig, edit model: Model, person: Int, verb: Verb, figure: Int) {
  if person >= model.people or model.gone.has(person) { return }
  rig.obey(cast[person], ["{verb.name} {cast[figure]}"])
  if figure == person { return }

  model.trusts[(person, figure)] = verb is not :doubt
  if verb is :pledge { model.pledges[person] = figure }
  if verb is :doubt and model.pledges.get(person) == figure { model.pledges.swap_remove(person) }
}

test "every ebb agrees with a model on the scores and the standing" (
  last: Person,
  moves: List<Move>,
) {
  var rig = Rig(huddle(cast), people: last + 1), model = Model { people: last + 1 }
  for move in moves {
    match move {
      :say(person, verb, figure) => say(edit rig, edit model, person, verb, figure)
      :pair_off(first, second) => {
        say(edit rig, edit model, first, :pledge, second)
        say(edit rig, edit model, second, :pledge, first)
      }
      :leave(person) => if person <= last and model.gone.add(person) { rig.leave(cast[person]) }
    }
  }

  told = rig.ebb_staged()
  ranked = List.filled_by(model.people, person => person).sorted_by(person => -model.points(person))
  for reader in ranked.filter(person => not model.gone.has(person)) {
    text = told[cast[reader]]
    best = ranked.first_items(3).map(person => {
      if person == reader {
        "YOU {model.points(person)}"
      } else {
        "{cast[person]} {model.points(person)}"
      }
    })

    place = ranked.count(person => model.points(person) > model.points(reader)) + 1
    expect text.contains("\nYour score is {model.points(reader)},")
    expect text.contains("tide: {best.join(", ")}. You came {place} of {model.people}.\n")
    for figure in model.people..8 {
      fooled = ranked.count(person => model.trusts.get((person, figure)) == true)
      ending = if fooled == 0 { "." } else { ", and fooled {fooled}." }
      expect text.contains("\n{cast[figure]} was a copy{ending}\n")
    }
  }
}
