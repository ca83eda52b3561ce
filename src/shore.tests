import random { Rng }
import ./beach { Beach }
import ./ebb { Unmasked }
import ./memory { Memory }
import ./names
import ./sand { Spot }
import ./staging { cast, huddle, memory_of_only, seeded, stage }
import ./tide { Luck, Tide }

// A shore, for which a test plays the parts of the connections and the moon. Visitors go by names
// that the test gives them. It can host a real Tide, or a staged beach, on which each visitor plays
// the figure that has their name and the other figures are copies.
pub type Rig {
  shore: Shore = Shore { beat: 1s },
  ids: Map<Text, VisitorId> = Map(),
  seated: List<Text> = [],

  beach: Beach = huddle([]),     // the staged one
  figures: List<Unmasked> = [],  // for its ebb. A test may credit them with shells or tasks.
}

// Starts a tide on a staged beach, on which the first few of the cast are people.
pub fn Rig.new(beach: Beach, people: Size) -> Rig {
  var rig = Rig {}
  seated = cast[..people].reversed()  // The seats aren't in the order of the figures.
  for name in seated { rig.arrive(name) }
  rig.flood_staged(beach, seated)
  _ = rig.sent_to_party()
  rig
}

// ## The rig's connections

pub fn Rig.arrive(edit self, name: Text) { @ids[name] = @shore.arrive() }

pub fn Rig.leave(edit self, name: Text) { @shore.leave(@ids[name]) }

pub fn Rig.is_here(self, name: Text) -> Bool { @shore.visitors.has(@ids[name]) }

pub fn Rig.obey(edit self, name: Text, lines: [Text]) {
  for line in lines { @shore.obey(@ids[name], line) }
}

// Empties a visitor's outbox.
pub fn Rig.sent_to(edit self, name: Text) -> Text {
  outbox = @shore.take_outbox(@ids[name])
  expect not outbox.is_last
  outbox.text
}

pub fn Rig.reply(edit self, name: Text, line: Text) -> Text {
  @obey(name, [line])
  @sent_to(name).trim_end()
}

fn Rig.sent_to_party(edit self) -> Map<Text, Text> {
  here = @seated.filter(name => @is_here(name))
  Map.of(here, name => (name, @sent_to(name)))
}

// ## The rig's tides

fn Rig.party(self) -> Party { @seated.map(name => @ids[name]) }

pub fn Rig.flood(edit self, number: Int, seated: [Text], views: [View]) {
  var tx = Tx.for_test()
  @seated = seated
  @shore.flood(edit tx, number, @party(), views)
}

fn Rig.show(edit self, views: [View], beats_left: Int) {
  var tx = Tx.for_test()
  @shore.show(edit tx, @party(), views, beats_left)
}

// Plays all the beats of a real tide.
pub fn Rig.host(edit self, edit current: Tide, before_beat: fn(edit Rig, Tide)) {
  while current.beats_left > 0 {
    before_beat(edit self, current)
    current.advance(@shore.take_choices(@party()))
    @show(current.views(), current.beats_left)
  }
}

// Returns what the ebb tells each of the party who is still here.
pub fn Rig.ebb(edit self, revealed: Ebb) -> Map<Text, Text> {
  var tx = Tx.for_test()
  _ = @sent_to_party()
  @shore.ebb(edit tx, @party(), Frozen.of(revealed))
  expect @shore.left_behind.is_empty()
  @sent_to_party()
}

pub fn Rig.call_off(edit self) {
  var tx = Tx.for_test()
  @shore.call_off(edit tx, @party())
  expect @shore.left_behind.is_empty()
}

// ## The rig's staged beach

pub fn Rig.flood_staged(edit self, beach: Beach, seated: [Text]) {
  @beach = beach
  @figures = beach.figures.map(figure => Unmasked {
    name: figure.name,
    truth: if seated.has(figure.name) { :person } else { :mimic([]) },
  })

  @flood(1, seated, views_of(seated, beach))
}

fn views_of(names: [Text], beach: Beach) -> List<View> {
  names.map(name => {
    index = beach.figures.find_where(figure => figure.name == name) else panic("no such figure")
    View(beach, index)
  })
}

// Returns what each person is sent in these beats, in which any copy does as `copies` says.
pub fn Rig.pass(edit self, beats: Int, copies: Action = :rest) -> Map<Text, Text> {
  for _ in 0..beats {
    choices = @shore.take_choices(@party())
    attempts = @beach.figures.map(figure => {
      seat = @seated.find(figure.name) else return copies
      choices[seat] else :rest
    })

    @beach.advance(attempts)
    @show(views_of(@seated, @beach), beats_per_tide - @beach.beat)
  }

  @sent_to_party()
}

pub fn Rig.ebb_staged(edit self) -> Map<Text, Text> { @ebb(Ebb { tide: 1, figures: @figures }) }

// ## Secrecy

// What each figure tries on each beat, by its name.
type Script = Map<Text, List<Action>>

type Session {
  transcript: Text = "",  // all that I was sent, but for the ebbs
  tried: Script = Map(),
}

// I play two tides. If there's a script, the other people act it out, and others come and go.
fn play(people: tide.Headcount, seed: Int, memory: Memory, script: Script?) -> Session {
  var rig = Rig {}, rng = random.new(seed), session = Session {}
  if script is not none {
    rig.arrive("passer-by")
    rig.leave("passer-by")
  }

  rig.arrive("me")
  for number in 1..=2 {
    others = List.filled_by(people - 1, index => "player {index}")
    for other in others { rig.arrive(other) }
    while rig.shore.count_down() is none { rig.obey("me", ["look"]) }

    luck = Luck { scenery: rng.next(), secrets: rng.next() }
    var current = Tide(people, names.batch_for(1, number), memory, luck)
    rig.flood(number, ["me"] + others, current.views())
    rig.host(edit current, (host, now) => {
      if script is some(parts) { bustle(edit host, now, others, parts) }
      session.transcript.add(probe(edit host, now, actions.all[rng.below(actions.all.size)]))
    })

    session.transcript.add(probe(edit rig, current, :rest))
    (revealed, _) = current.ebb(number)
    expect revealed.figures.count(figure => figure.truth is :person) == people
    expect rig.ebb(revealed)["me"].starts_with("\nTHE EBB")
    for figure in revealed.figures { session.tried[figure.name] = part_of(figure) }
  }

  session
}

// Without a script, the other people stand still.
fn part_of(figure: Unmasked) -> List<Action> {
  match figure.truth {
    :mimic(borrowings) => borrowings.map(loan => loan.fragment.action)
    :person => List.filled(beats_per_tide, Action.rest)
  }
}

// I type an action, and then everything that gets a reply. Returns all that I've been sent.
fn probe(edit rig: Rig, current: Tide, action: Action) -> Text {
  rig.obey("me", ["stop", action.word(), "look", "who", "where", "hlep", "n 80"])
  for figure in current.beach.figures {
    for verb in ["trust", "doubt", "pledge", "where", "trace"] {
      rig.obey("me", ["{verb} {figure.name}"])
    }
  }

  rig.sent_to("me")
}

// `others` have the seats after mine.
fn bustle(edit rig: Rig, current: Tide, others: [Text], script: Script) {
  (beat, views) = (current.beach.beat, current.views())
  rig.arrive("onlooker")
  rig.obey("onlooker", ["wave"])
  if beat % 10 != 0 { rig.leave("onlooker") }

  // They type a beat at a time, since one refused action would end a longer plan. At some point,
  // each leaves if there's only standing still left to do.
  for index, other in others {
    if not rig.is_here(other) { continue }
    seat = index + 1
    part = script[views[seat].me.name]
    verb = ["doubt", "trust", "pledge"][(beat + seat) % 3]
    rig.obey(other, [part[beat].word(), "{verb} {views[0].me.name}"])
    if beat >= 8 * seat and part[beat..].all(action => action is :rest) { rig.leave(other) }
  }
}

test "a player is sent the same bytes whether it's copies or people who do the same things" {
  set_time_limit(120s)
  seed = each(0..10)
  (few, many) = each((1, 5), (6, 10))

  // Copies that never stir are like people who have left.
  memory = if each(false, true) { memory_of_only(:rest) } else { seeded() }
  quiet = play(few, seed, memory, none)
  busy = play(many, seed, memory, quiet.tried)
  expect quiet.transcript == busy.transcript
  expect quiet.transcript.count("The tide is turning. It ebbs in 15 seconds.") == 2
}

// ## Whole tides

test "a tide that's called off sends its party back to wait for the next" {
  var rig = Rig(stage(["A"]), people: 1)
  rig.call_off()
  rig.obey("Ann", ["look"])
  expect rig.sent_to("Ann").ends_with("waiting for the tide.\n")

  for _ in 1..ebb_beats { expect rig.shore.count_down() is none }
  expect rig.shore.count_down() is some(party) and party == [rig.ids["Ann"]]
}

fn first_boulder(current: Tide) -> Spot {
  for x in 0..sand.stretch_width {
    for y in 0..sand.depth {
      if current.beach.ground.at(Spot { x, y }) == :boulder { return Spot { x, y } }
    }
  }

  panic("there's no boulder")
}

fn route(from: Spot, to: Spot) -> Text {
  across = if to.x > from.x { "e " } else { "w " }
  down = if to.y > from.y { "s " } else { "n " }
  across.repeat((to.x - from.x).abs()) + down.repeat((to.y - from.y).abs())
}

test "two people who find each other are paid at each ebb" {
  var rig = Rig {}
  players: List<Text> = ["truster", "doubter"]
  for player in players { rig.arrive(player) }
  for number in 1..=2 {
    luck = Luck { scenery: u64(number), secrets: 1 }
    var current = Tide(2, names.batch_for(1, number), memory_of_only(:rest), luck)
    rig.flood(number, players, current.views())
    given = current.views().map(seen => seen.me.name)
    for seat, player in players {
      me = current.beach.figures.first_where(figure => figure.name == given[seat])
        else panic("each seat has a figure")
      rig.obey(player, [route(me.at, first_boulder(current)) + "lift"])
    }

    rig.host(edit current, (_, _) => {})
    rig.obey("truster", ["trust {given[1]}"])
    rig.obey("doubter", ["doubt {given[0]}"])
    told = rig.ebb(current.ebb(number).0)
    expect told["truster"].contains("score is 18, which makes {18 * number} ")
    expect told["doubter"].contains("score is 1, which makes {number} ")
  }
}

// ## Guesses and pledges

test "the ebb says what each person finally made of me, and not of anyone else" {
  var rig = Rig(huddle(cast), people: 5)
  rig.obey("Bob", ["doubt ann", "pledge ann"])
  rig.obey("Cat", ["pledge ann", "pledge bob"])
  rig.obey("Dan", ["pledge ann", "doubt ann"])
  rig.obey("Eve", ["pledge bob"])
  if each(false, true) {
    for name in cast[1..5] { rig.leave(name) }
  }

  expect rig.ebb_staged()["Ann"].lines()[2..7] == [
    "Bob was a person, and pledged to you.",
    "Cat was a person, and trusted you.",
    "Dan was a person, and doubted you.",
    "Eve was a person.",
    "Una was a copy.",
  ]
}

test "a copy fools those who end up trusting it" {
  var rig = Rig(huddle(cast), people: 3)
  rig.obey("Ann", ["pledge vera"])
  rig.obey("Bob", ["trust vera"])
  rig.obey("Cat", ["trust vera", "doubt vera"])
  told = rig.ebb_staged()
  expect told[each("Ann", "Bob", "Cat")].contains("\nVera was a copy, and fooled 2.\n")
  expect told["Ann"].contains(
    "\n   -3  You were wrong about Vera.\n   -5  You pledged yourself to Vera, a copy.\n"
  )
  expect told["Ann"].contains("\nBest of the tide: Cat 2, Bob -3, YOU -8. You came 3 of 3.\n")
}

test "two who pledge to each other are both paid, on top of their trust" {
  var rig = Rig(huddle(cast), people: 2)
  rig.figures[0].stacked = 2
  rig.figures[0].partners = ["Bob"]
  rig.figures[1].partners = ["Ann"]
  rig.obey("Bob", ["pledge ann"])
  rig.obey("Ann", ["pledge bob", "doubt una", "doubt vera", "doubt wyn"])

  told = rig.ebb_staged()
  expect told["Bob"].contains("Your score is 33,")
  expect told["Ann"].contains("\nBob was a person, and pledged to you.\n")
  expect told["Ann"].contains("""
    Your score is 38, which makes 38 since you arrived.
       +2  You stacked 2 shells.
      +10  The sea spares what you did with Bob.
      +11  You were right about Bob, Una, Vera, Wyn.
      +15  You and Bob pledged to each other.
    Best of the tide: YOU 38, Bob 33. You came 1 of 2.
    """)

  rig.flood_staged(huddle(cast), rig.seated)
  expect rig.ebb_staged()["Ann"].contains("Your score is 0, which makes 38 since")
}

test "a pledge that's withdrawn pays nobody, and only the ebb lets on" {
  var rig = Rig(huddle(cast), people: 2), silent = Rig(huddle(cast), people: 2)
  silent.obey("Bob", ["pledge ann", "who", "look"])
  rig.obey("Bob", ["pledge ann"])
  rig.obey("Ann", ["pledge v", "pledge b", "trust b", "who"])
  rig.obey("Bob", ["who", "look"])
  rig.obey("Ann", ["doubt b"])
  expect rig.sent_to("Bob") == silent.sent_to("Bob")

  told = rig.ebb_staged()
  expect told["Ann"].contains("\nVera was a copy, and fooled 1.\n")
  expect told["Ann"].cut_text("Your score is -11,").1 is some(lines)
    and not lines.contains("pledge")
  expect told["Bob"].contains("\nAnn was a person, and doubted you.\n")
  expect told["Bob"].contains("Your score is 8,")
  expect told["Bob"].contains("\n    0  Ann didn't return your pledge.\n")
}

test "those who have left count in the odds, and those on the dunes don't" {
  names = cast + ["Fay", "Gil", "Hal", "Ida", "Jon", "Kit", "Lou", "Max"]
  people = cast[..5] + ["Fay"]
  var rig = Rig {}
  for name in people { rig.arrive(name) }
  rig.leave("Fay")  // She's in the party, but has gone before the flood is announced.
  rig.flood_staged(huddle(names), people)
  for name in cast[2..5] { rig.leave(name) }
  rig.arrive("newcomer")
  rig.obey("Ann", ["trust fay", "trust una"])
  rig.obey("Bob", ["doubt cat", "doubt una"])

  told = rig.ebb_staged()
  expect told["Ann"].contains("+6  You were right about Fay.\n   -4  You were wrong about Una.")
  expect told["Bob"].contains("+3  You were right about Una.\n   -7  You were wrong about Cat.")
  expect told["Bob"].contains("\nBest of the tide: Ann 2, Cat 0, Dan 0. You came 6 of 6.\n")
}

test "a tide that's called off scores nothing, and its guesses and pledges are forgotten" {
  var rig = Rig(huddle(cast), people: 2)
  rig.obey("Ann", ["trust vera", "pledge bob"])
  rig.obey("Bob", ["trust vera", "pledge ann"])
  rig.leave("Bob")
  rig.call_off()

  rig.arrive("Bob")
  rig.flood_staged(huddle(cast), rig.seated)
  var fresh = Rig(huddle(cast), people: 2)
  expect rig.ebb_staged() == fresh.ebb_staged()
}

test "the standing lists the best three of this tide, and equal scores share a place" {
  var rig = Rig(huddle(cast), people: 5)
  rig.figures[0].stacked = 30
  _ = rig.ebb_staged()

  rig.flood_staged(huddle(cast), rig.seated)
  for figure, shells in [1, 4, 4, 6, 4] { rig.figures[figure].stacked = shells }
  told = rig.ebb_staged()
  expect told["Cat"].contains("\nBest of the tide: Dan 6, Bob 4, YOU 4. You came 2 of 5.\n")
  expect told["Eve"].contains("\nBest of the tide: Dan 6, Bob 4, Cat 4. You came 2 of 5.\n")
  expect told["Ann"].contains("\nBest of the tide: Dan 6, Bob 4, Cat 4. You came 5 of 5.\n")
}

test "someone who's alone comes first" {
  var rig = Rig(huddle(cast), people: 1)
  expect rig.ebb_staged()["Ann"].contains("\nBest of the tide: YOU 0. You came 1 of 1.\n")
}

type Person = Int where 0 <= it < 5
type Member = Int where 0 <= it < 8
type Verb = trust | doubt | pledge
type Move = say(Person, Verb, Member) | pair_off(Person, Person) | leave(Person)

// A plain model of a tide's guesses and pledges, by each figure's place in the cast.
type Model {
  people: Int,
  trusts: Map<(Int, Int), Bool> = Map(),  // false for a doubt
  pledges: Map<Int, Int> = Map(),
  gone: Set<Int> = Set(),
}

fn Model.points(self, person: Int) -> Int {
  (people, copies) = (@people - 1, 8 - @people)
  var points = 0
  for figure in 0..8 {
    is_trusted = @trusts.get((person, figure)) else continue
    points += match (is_trusted, figure < @people) {
      (true, true) => 10 * copies / 7
      (true, false) => -max((10 * people).ceil_div(7), 1)
      (false, false) => 10 * people / 7
      (false, true) => -max((10 * copies).ceil_div(7), 1)
    }
  }

  chosen = @pledges.get(person) else return points
  points + if chosen >= @people { -5 } else if @pledges.get(chosen) == person { 15 } else { 0 }
}

fn say(edit rig: Rig, edit model: Model, person: Int, verb: Verb, figure: Int) {
  if person >= model.people or model.gone.has(person) { return }
  rig.obey(cast[person], ["{verb.name} {cast[figure]}"])
  if figure == person { return }

  model.trusts[(person, figure)] = verb is not :doubt
  if verb is :pledge { model.pledges[person] = figure }
  if verb is :doubt and model.pledges.get(person) == figure { model.pledges.swap_remove(person) }
}

test "every ebb agrees with a model on the scores and the standing" (
  last: Person,
  moves: List<Move>,
) {
  var rig = Rig(huddle(cast), people: last + 1), model = Model { people: last + 1 }
  for move in moves {
    match move {
      :say(person, verb, figure) => say(edit rig, edit model, person, verb, figure)
      :pair_off(first, second) => {
        say(edit rig, edit model, first, :pledge, second)
        say(edit rig, edit model, second, :pledge, first)
      }
      :leave(person) => if person <= last and model.gone.add(person) { rig.leave(cast[person]) }
    }
  }

  told = rig.ebb_staged()
  ranked = List.filled_by(model.people, person => person).sorted_by(person => -model.points(person))
  for reader in ranked.filter(person => not model.gone.has(person)) {
    text = told[cast[reader]]
    best = ranked.first_items(3).map(person => {
      if person == reader {
        "YOU {model.points(person)}"
      } else {
        "{cast[person]} {model.points(person)}"
      }
    })

    place = ranked.count(person => model.points(person) > model.points(reader)) + 1
    expect text.contains("\nYour score is {model.points(reader)},")
    expect text.contains("tide: {best.join(", ")}. You came {place} of {model.people}.\n")
    for figure in model.people..8 {
      fooled = ranked.count(person => model.trusts.get((person, figure)) == true)
      ending = if fooled == 0 { "." } else { ", and fooled {fooled}." }
      expect text.contains("\n{cast[figure]} was a copy{ending}\n")
    }
  }
}

// ## Finding someone again

test "where follows someone who's in sight" {
  var rig = Rig(stage(["B..", "..A", "..V"]), people: 2)
  expect rig.reply("Ann", each("where bob", "WHERE B")) == "Look for Bob 1 north 2 west."
  expect rig.reply("Bob", "where ann") == "Look for Ann 1 south 2 east."

  _ = rig.reply("Bob", "s e 2")
  _ = rig.pass(1)
  expect rig.reply("Ann", "where bob") == "Look for Bob 2 west."
  _ = rig.pass(2)
  expect rig.reply("Ann", "where bob") == "Look for Bob right here."
}

test "where counts from where I stand, and my plan goes on" {
  var rig = Rig(stage(["B..", "..A", "..V"]), people: 2)
  _ = rig.reply("Ann", "e 4 s")
  _ = rig.pass(1)
  expect rig.reply("Ann", "where bob") == "Look for Bob 1 north 3 west."
  expect not rig.pass(1)["Ann"].contains("@ you")
  expect rig.reply("Ann", "where bob") == "You last saw Bob 1 north 4 west."
  expect not rig.pass(2)["Ann"].contains("@ you")
  expect rig.pass(1)["Ann"].contains("@ you")
  expect rig.reply("Ann", "where bob") == "You last saw Bob 2 north 6 west."
}

test "where doesn't follow anyone into the mist" {
  var rig = Rig(stage(["A..B"]), people: 2)
  _ = rig.reply("Ann", "pledge bob")
  _ = rig.reply("Bob", "e 4 s 2")
  _ = rig.pass(6)
  question = each("where bob", "where")
  expect rig.reply("Ann", question) == "You last saw Bob 3 east."

  _ = rig.reply("Ann", "e 4")
  _ = rig.pass(3)
  expect rig.reply("Ann", question) == "You last saw Bob right here."
  expect rig.pass(1)["Ann"].contains("B Bob, 2 south 3 east\n")
  expect rig.reply("Ann", question) == "Look for Bob 2 south 3 east."
}

test "where says that someone was last seen, until they're in sight again, person or copy" {
  (name, rows) = each<(Text, List<Str>)>(("Bob", ["A..B"]), ("Vera", ["A..V", "B"]))
  var rig = Rig(stage(rows), people: 2)
  _ = rig.reply("Ann", "pledge {name}")
  if name == "Bob" { _ = rig.reply("Bob", "e 4") }
  _ = rig.pass(4, copies: :step(:east))
  expect rig.reply("Ann", "where") == "You last saw {name} 3 east."

  _ = rig.reply("Ann", "e 4")
  _ = rig.pass(3)
  expect rig.reply("Ann", "where") == "You last saw {name} right here."
  _ = rig.pass(1)
  expect rig.reply("Ann", "where") == "Look for {name} 3 east."
}

test "where counts the step that loses someone, but not one that's refused" {
  var rig = Rig(stage([".A..B"]), people: 2)
  _ = rig.reply("Ann", "w 2")
  _ = rig.reply("Bob", "s")
  expect rig.pass(2)["Ann"].contains("Bob is lost in the mist.\nThe sand ends there.\n")
  expect rig.reply("Ann", "where bob") == "You last saw Bob 4 east."
}

test "where alone asks about the figure that I'm pledged to" {
  var rig = Rig(stage(["AB", "", "", "V"]), people: 2)
  expect rig.reply("Ann", "where") == "You're pledged to nobody. Type where NAME."
  for (line, answer) in [
    ("pledge v", "Look for Vera 3 south."),
    ("pledge b", "Look for Bob 1 east."),
    ("doubt b", "You're pledged to nobody. Type where NAME."),
  ] {
    _ = rig.reply("Ann", line)
    expect rig.reply("Ann", "where") == answer
  }
}

test "asking where on every beat of a task changes nothing for either of us" {
  var asking = Rig(stage(["A#B", "V"]), people: 2), silent = Rig(stage(["A#B", "V"]), people: 2)
  for name in cast[..2] {
    expect asking.reply(name, "lift") == silent.reply(name, "lift")
  }

  for _ in 0..5 {
    expect asking.reply("Ann", "where bob") == "Look for Bob 2 east."
    expect asking.pass(1) == silent.pass(1)
  }

  expect asking.beach.feats.size == 1
}

test "where agrees with each line beside the map, and asking changes nothing" (
  beats: List<(Action, Action)>,
) {
  rows: List<Str> = ["*A#B", "^..V"]
  var asking = Rig(stage(rows), people: 2), silent = Rig(stage(rows), people: 2)
  for (ann, bob) in beats.first_items(beats_per_tide) {
    for (name, action) in [("Ann", ann), ("Bob", bob)] {
      expect asking.reply(name, action.word()) == silent.reply(name, action.word())
      for other in ["Ann", "Bob", "Vera"] {
        answer = asking.reply(name, "where {other}")
        picture = asking.reply(name, "look")
        if picture.cut_text("{other.first_bytes(1)} {other}, ").1 is some(caption) {
          expect answer == "Look for {other} {caption.cut('\n').0.cut(',').0}."
        } else if other != name {
          expect answer.starts_with("You last saw {other} ")
        }
      }
    }

    expect asking.pass(1) == silent.pass(1)
  }
}
