import random { Rng }
import ./beach { Beach }
import ./ebb { Unmasked }
import ./memory { Memory }
import ./sand { Spot }
import ./staging { huddle, memory_of_only, seeded, stage }
import ./tide { Luck, Tide }

// What each figure tries on each beat, by its name.
type Script = Map<Text, List<Action>>

// A shore as I find it. If there's a script, the other people act it out, and others come and go.
type Game {
  shore: Shore,
  me: VisitorId,
  script: Script?,
  transcript: Text = "",  // all that I was sent, but for the ebbs
  tried: Script = Map(),
  names: List<Text> = [],
}

fn play(people: tide.Headcount, seed: Int, memory: Memory, script: Script?) -> Game {
  var shore = Shore { beat: 1s }, rng = random.new(seed)
  if script is not none { shore.leave(shore.arrive()) }
  me = shore.arrive()

  var game = Game { shore, me, script }
  for number in 1..=2 { game.play_tide(number, people, memory, edit rng) }
  game
}

fn Game.play_tide(edit self, number: Int, people: tide.Headcount, memory: Memory, edit rng: Rng) {
  var tx = Tx.for_test()
  party: Party = [@me] + List.filled_by(people - 1, _ => @shore.arrive())
  while @shore.count_down() is none { @shore.obey(@me, "look") }

  var current = Tide(people, number, memory, Luck { scenery: rng.next(), secrets: rng.next() })
  @names = current.beach.figures.map(figure => figure.name)
  @shore.flood(edit tx, number, party, current.views())
  for beat in 0..beats_per_tide {
    @bustle(beat, party, current.views())
    @probe(actions.all[rng.below(actions.all.size)])
    current.advance(@shore.take_choices(party))
    @shore.show(edit tx, party, current.views(), current.beats_left)
  }

  @probe(:rest)
  (revealed, _) = current.ebb(number)
  expect revealed.figures.count(figure => figure.truth is :person) == people
  for figure in revealed.figures {
    @tried[figure.name] = match figure.truth {
      :mimic(borrowings) => borrowings.map(loan => loan.fragment.action)
      :person => List.filled(beats_per_tide, Action.rest)
    }
  }

  @shore.ebb(edit tx, party, Frozen.of(revealed))
  expect @shore.take_outbox(@me).text.starts_with("\nTHE EBB")
}

// I type an action, and then everything that gets a reply.
fn Game.probe(edit self, action: Action) {
  for line in ["stop", action.word(), "look", "who", "where", "hlep", "n 80"] {
    @shore.obey(@me, line)
  }

  for name in @names {
    for verb in ["trust", "doubt", "pledge", "where", "trace"] { @shore.obey(@me, "{verb} {name}") }
  }

  outbox = @shore.take_outbox(@me)
  expect not outbox.is_last
  @transcript.add(outbox.text)
}

fn Game.bustle(edit self, beat: Size, party: Party, views: [View]) {
  script = @script else return
  onlooker = @shore.arrive()
  @shore.obey(onlooker, "wave")
  if beat % 10 != 0 { @shore.leave(onlooker) }

  // They type a beat at a time, since one refused action would end a longer plan. At some point,
  // each leaves if there's only standing still left to do.
  for seat in 1..party.size {
    if not @shore.visitors.has(party[seat]) { continue }
    part = script[views[seat].me.name]
    @shore.obey(party[seat], part[beat].word())
    verb = ["doubt", "trust", "pledge"][(beat + seat) % 3]
    @shore.obey(party[seat], "{verb} {views[0].me.name}")
    if beat >= 8 * seat and part[beat..].all(action => action is :rest) {
      @shore.leave(party[seat])
    }
  }
}

test "a player is sent the same bytes whether it's copies or people who do the same things" {
  set_time_limit(120s)
  seed = each(0..10)
  (few, many) = each((1, 5), (6, 10))

  // Copies that never stir are like people who have left.
  memory = if each(false, true) { memory_of_only(:rest) } else { seeded() }
  quiet = play(few, seed, memory, none)
  busy = play(many, seed, memory, quiet.tried)
  expect quiet.transcript == busy.transcript
  expect quiet.transcript.count("The tide is turning. It ebbs in 15 seconds.") == 2
}

test "a tide that's called off sends its party back to wait for the next" {
  var shore = Shore { beat: 1s }, tx = Tx.for_test()
  ann = shore.arrive()
  shore.flood(edit tx, 1, [ann], [View(stage(["A"]), 0)])
  shore.call_off(edit tx, [ann])
  shore.obey(ann, "look")
  expect shore.take_outbox(ann).text.ends_with("waiting for the tide.\n")

  for _ in 1..ebb_beats { expect shore.count_down() is none }
  expect shore.count_down() is some(party) and party == [ann]
}

fn first_boulder(current: Tide) -> Spot {
  for x in 0..sand.stretch_width {
    for y in 0..sand.depth {
      if current.beach.ground.at(Spot { x, y }) == :boulder { return Spot { x, y } }
    }
  }

  panic("there's no boulder")
}

fn route(from: Spot, to: Spot) -> Text {
  across = if to.x > from.x { "e " } else { "w " }
  down = if to.y > from.y { "s " } else { "n " }
  across.repeat((to.x - from.x).abs()) + down.repeat((to.y - from.y).abs())
}

test "two people who find each other are paid at each ebb" {
  var shore = Shore { beat: 1s }, tx = Tx.for_test()
  party = [shore.arrive(), shore.arrive()]
  for number in 1..=2 {
    var current = Tide(2, number, memory_of_only(:rest), Luck { scenery: u64(number), secrets: 1 })
    shore.flood(edit tx, number, party, current.views())
    for seat, seen in current.views() {
      me = current.beach.figures.first_where(figure => figure.name == seen.me.name)
        else panic("each seat has a figure")
      shore.obey(party[seat], route(me.at, first_boulder(current)) + "lift")
    }

    while current.beats_left > 0 {
      current.advance(shore.take_choices(party))
      shore.show(edit tx, party, current.views(), current.beats_left)
    }

    names = current.views().map(seen => seen.me.name)
    shore.obey(party[0], "trust {names[1]}")
    shore.obey(party[1], "doubt {names[0]}")
    shore.ebb(edit tx, party, Frozen.of(current.ebb(number).0))
    expect shore.take_outbox(party[0]).text.contains("score is 18, which makes {18 * number} ")
    expect shore.take_outbox(party[1]).text.contains("score is 1, which makes {number} ")
  }
}

// ## Guesses and pledges

const cast: List<Text> = ["Ann", "Bob", "Cat", "Dan", "Eve", "Una", "Vera", "Wyn"]

// A shore on which the whole cast meets at each flood. The first few are people, and a test may
// credit any figure with shells or tasks.
type Meeting {
  shore: Shore = Shore { beat: 1s },
  ids: Map<Text, VisitorId> = Map(),
  figures: List<Unmasked> = [],
}

fn Meeting.new(people: Size) -> Meeting {
  var meeting = Meeting {}

  // The seats aren't in the order of the names.
  for name in reverse cast[..people] { meeting.arrive(name) }
  meeting.flood()
  meeting
}

fn Meeting.arrive(edit self, name: Text) { @ids[name] = @shore.arrive() }

fn Meeting.flood(edit self, names: [Text] = cast) {
  @figures =
    names.map(name => Unmasked { name, truth: if @ids.has(name) { :person } else { :mimic([]) } })
  views = @ids.keys().map(name => View(huddle(names), names.find(name) else panic("no such name")))
  var tx = Tx.for_test()
  @shore.flood(edit tx, 1, @ids.values(), views)
}

fn Meeting.obey(edit self, name: Text, lines: [Str]) {
  for line in lines { @shore.obey(@ids[name], line) }
}

fn Meeting.leave(edit self, name: Text) { @shore.leave(@ids[name]) }

// Returns what the ebb tells each person who is still here.
fn Meeting.ebb(edit self) -> Map<Text, Text> {
  here = @ids.keys().filter(name => @shore.visitors.has(@ids[name]))
  for name in here { _ = @shore.take_outbox(@ids[name]) }

  var tx = Tx.for_test()
  @shore.ebb(edit tx, @ids.values(), Frozen.of(Ebb { tide: 1, figures: @figures }))
  expect @shore.left_behind.is_empty()
  Map.of(here, name => (name, @shore.take_outbox(@ids[name]).text))
}

test "the ebb says what each person finally made of me, and not of anyone else" {
  var meeting = Meeting(5)
  meeting.obey("Bob", ["doubt ann", "pledge ann"])
  meeting.obey("Cat", ["pledge ann", "pledge bob"])
  meeting.obey("Dan", ["pledge ann", "doubt ann"])
  meeting.obey("Eve", ["pledge bob"])
  if each(false, true) {
    for name in cast[1..5] { meeting.leave(name) }
  }

  expect meeting.ebb()["Ann"].lines()[2..7] == [
    "Bob was a person, and pledged to you.",
    "Cat was a person, and trusted you.",
    "Dan was a person, and doubted you.",
    "Eve was a person.",
    "Una was a copy.",
  ]
}

test "a copy fools those who end up trusting it" {
  var meeting = Meeting(3)
  meeting.obey("Ann", ["pledge vera"])
  meeting.obey("Bob", ["trust vera"])
  meeting.obey("Cat", ["trust vera", "doubt vera"])
  told = meeting.ebb()
  expect told[each("Ann", "Bob", "Cat")].contains("\nVera was a copy, and fooled 2.\n")
  expect told["Ann"].contains(
    "\n   -3  You were wrong about Vera.\n   -5  You pledged yourself to Vera, a copy.\n"
  )
  expect told["Ann"].contains("\nBest of the tide: Cat 2, Bob -3, YOU -8. You came 3 of 3.\n")
}

test "two who pledge to each other are both paid, on top of their trust" {
  var meeting = Meeting(2)
  meeting.figures[0].stacked = 2
  meeting.figures[0].partners = ["Bob"]
  meeting.figures[1].partners = ["Ann"]
  meeting.obey("Bob", ["pledge ann"])
  meeting.obey("Ann", ["pledge bob", "doubt una", "doubt vera", "doubt wyn"])

  told = meeting.ebb()
  expect told["Bob"].contains("Your score is 33,")
  expect told["Ann"].contains("\nBob was a person, and pledged to you.\n")
  expect told["Ann"].contains("""
    Your score is 38, which makes 38 since you arrived.
       +2  You stacked 2 shells.
      +10  The sea spares what you did with Bob.
      +11  You were right about Bob, Una, Vera, Wyn.
      +15  You and Bob pledged to each other.
    Best of the tide: YOU 38, Bob 33. You came 1 of 2.
    """)

  meeting.flood()
  expect meeting.ebb()["Ann"].contains("Your score is 0, which makes 38 since")
}

test "a pledge that's withdrawn pays nobody, and only the ebb lets on" {
  var meeting = Meeting(2), silent = Meeting(2)
  silent.obey("Bob", ["pledge ann", "who", "look"])
  meeting.obey("Bob", ["pledge ann"])
  meeting.obey("Ann", ["pledge v", "pledge b", "trust b", "who"])
  meeting.obey("Bob", ["who", "look"])
  meeting.obey("Ann", ["doubt b"])
  expect meeting.shore.take_outbox(meeting.ids["Bob"])
    == silent.shore.take_outbox(silent.ids["Bob"])

  told = meeting.ebb()
  expect told["Ann"].contains("\nVera was a copy, and fooled 1.\n")
  expect told["Ann"].cut_text("Your score is -11,").1 is some(lines)
    and not lines.contains("pledge")
  expect told["Bob"].contains("\nAnn was a person, and doubted you.\n")
  expect told["Bob"].contains("Your score is 8,")
  expect told["Bob"].contains("\n    0  Ann didn't return your pledge.\n")
}

test "those who have left count in the odds, and those on the dunes don't" {
  names = cast + ["Fay", "Gil", "Hal", "Ida", "Jon", "Kit", "Lou", "Max"]
  var meeting = Meeting {}
  for name in ["Ann", "Bob", "Cat", "Dan", "Eve", "Fay"] { meeting.arrive(name) }
  meeting.leave("Fay")  // She's in the party, but has gone before the flood is announced.
  meeting.flood(names)
  for name in cast[2..5] { meeting.leave(name) }
  _ = meeting.shore.arrive()
  meeting.obey("Ann", ["trust fay", "trust una"])
  meeting.obey("Bob", ["doubt cat", "doubt una"])

  told = meeting.ebb()
  expect told["Ann"].contains("+6  You were right about Fay.\n   -4  You were wrong about Una.")
  expect told["Bob"].contains("+3  You were right about Una.\n   -7  You were wrong about Cat.")
  expect told["Bob"].contains("\nBest of the tide: Ann 2, Cat 0, Dan 0. You came 6 of 6.\n")
}

test "a tide that's called off scores nothing, and its guesses and pledges are forgotten" {
  var meeting = Meeting(2), tx = Tx.for_test()
  meeting.obey("Ann", ["trust vera", "pledge bob"])
  meeting.obey("Bob", ["trust vera", "pledge ann"])
  meeting.leave("Bob")
  meeting.shore.call_off(edit tx, meeting.ids.values())
  expect meeting.shore.left_behind.is_empty()

  meeting.arrive("Bob")
  meeting.flood()
  var fresh = Meeting(2)
  expect meeting.ebb() == fresh.ebb()
}

test "the standing lists the best three of this tide, and equal scores share a place" {
  var meeting = Meeting(5)
  meeting.figures[0].stacked = 30
  _ = meeting.ebb()

  meeting.flood()
  for figure, shells in [1, 4, 4, 6, 4] { meeting.figures[figure].stacked = shells }
  told = meeting.ebb()
  expect told["Cat"].contains("\nBest of the tide: Dan 6, Bob 4, YOU 4. You came 2 of 5.\n")
  expect told["Eve"].contains("\nBest of the tide: Dan 6, Bob 4, Cat 4. You came 2 of 5.\n")
  expect told["Ann"].contains("\nBest of the tide: Dan 6, Bob 4, Cat 4. You came 5 of 5.\n")
}

test "someone who's alone comes first" {
  var meeting = Meeting(1)
  expect meeting.ebb()["Ann"].contains("\nBest of the tide: YOU 0. You came 1 of 1.\n")
}

type Person = Int where 0 <= it < 5
type Member = Int where 0 <= it < 8
type Verb = trust | doubt | pledge
type Move = say(Person, Verb, Member) | pair_off(Person, Person) | leave(Person)

// A plain model of a tide's guesses and pledges, by each figure's place in the cast.
type Model {
  people: Int,
  trusts: Map<(Int, Int), Bool> = Map(),  // false for a doubt
  pledges: Map<Int, Int> = Map(),
  gone: Set<Int> = Set(),
}

fn Model.points(self, person: Int) -> Int {
  (people, copies) = (@people - 1, 8 - @people)
  var points = 0
  for figure in 0..8 {
    is_trusted = @trusts.get((person, figure)) else continue
    points += match (is_trusted, figure < @people) {
      (true, true) => 10 * copies / 7
      (true, false) => -max((10 * people).ceil_div(7), 1)
      (false, false) => 10 * people / 7
      (false, true) => -max((10 * copies).ceil_div(7), 1)
    }
  }

  chosen = @pledges.get(person) else return points
  points + if chosen >= @people { -5 } else if @pledges.get(chosen) == person { 15 } else { 0 }
}

fn say(edit meeting: Meeting, edit model: Model, person: Int, verb: Verb, figure: Int) {
  if person >= model.people or model.gone.has(person) { return }
  meeting.obey(cast[person], ["{verb.name} {cast[figure]}"])
  if figure == person { return }

  model.trusts[(person, figure)] = verb is not :doubt
  if verb is :pledge { model.pledges[person] = figure }
  if verb is :doubt and model.pledges.get(person) == figure { model.pledges.swap_remove(person) }
}

test "every ebb agrees with a model on the scores and the standing" (
  last: Person,
  moves: List<Move>,
) {
  var meeting = Meeting(last + 1), model = Model { people: last + 1 }
  for move in moves {
    match move {
      :say(person, verb, figure) => say(edit meeting, edit model, person, verb, figure)
      :pair_off(first, second) => {
        say(edit meeting, edit model, first, :pledge, second)
        say(edit meeting, edit model, second, :pledge, first)
      }
      :leave(person) => if person <= last and model.gone.add(person) { meeting.leave(cast[person]) }
    }
  }

  told = meeting.ebb()
  ranked = List.filled_by(model.people, person => person).sorted_by(person => -model.points(person))
  for reader in ranked.filter(person => not model.gone.has(person)) {
    text = told[cast[reader]]
    best = ranked.first_items(3).map(person => {
      if person == reader {
        "YOU {model.points(person)}"
      } else {
        "{cast[person]} {model.points(person)}"
      }
    })

    place = ranked.count(person => model.points(person) > model.points(reader)) + 1
    expect text.contains("\nYour score is {model.points(reader)},")
    expect text.contains("tide: {best.join(", ")}. You came {place} of {model.people}.\n")
    for figure in model.people..8 {
      fooled = ranked.count(person => model.trusts.get((person, figure)) == true)
      ending = if fooled == 0 { "." } else { ", and fooled {fooled}." }
      expect text.contains("\n{cast[figure]} was a copy{ending}\n")
    }
  }
}

// ## Finding someone again

// Ann and Bob, who are people, on a staged beach. Any other figure is a copy.
type Stroll { shore: Shore, beach: Beach, ids: Map<Text, VisitorId> }

fn Stroll.new(rows: [Str]) -> Stroll {
  var shore = Shore { beat: 1s }, tx = Tx.for_test()
  ids = Map.of(cast[..2], name => (name, shore.arrive()))
  var stroll = Stroll { shore, beach: stage(rows), ids }
  stroll.shore.flood(edit tx, 1, ids.values(), stroll.views())
  for name in ids.keys() { _ = stroll.sent_to(name) }
  stroll
}

fn Stroll.views(self) -> List<View> { [View(@beach, 0), View(@beach, 1)] }

fn Stroll.sent_to(edit self, name: Text) -> Text { @shore.take_outbox(@ids[name]).text }

fn Stroll.reply(edit self, name: Text, line: Str) -> Text {
  @shore.obey(@ids[name], line)
  @sent_to(name).trim_end()
}

// Returns what Ann and Bob are each sent in these beats, in which any copy does as `copies` says.
fn Stroll.pass(edit self, beats: Int, copies: Action = :rest) -> List<Text> {
  var tx = Tx.for_test()
  for _ in 0..beats {
    var attempts = @shore.take_choices(@ids.values()).map(choice => choice else :rest)
    attempts.grow_to(@beach.figures.size, copies)
    @beach.advance(attempts)
    @shore.show(edit tx, @ids.values(), @views(), beats_per_tide - @beach.beat)
  }

  @ids.keys().map(name => @sent_to(name))
}

test "where follows someone who's in sight" {
  var stroll = Stroll(["B..", "..A", "..V"])
  expect stroll.reply("Ann", each("where bob", "WHERE B")) == "Look for Bob 1 north 2 west."
  expect stroll.reply("Bob", "where ann") == "Look for Ann 1 south 2 east."

  _ = stroll.reply("Bob", "s e 2")
  _ = stroll.pass(1)
  expect stroll.reply("Ann", "where bob") == "Look for Bob 2 west."
  _ = stroll.pass(2)
  expect stroll.reply("Ann", "where bob") == "Look for Bob right here."
}

test "where counts from where I stand, and my plan goes on" {
  var stroll = Stroll(["B..", "..A", "..V"])
  _ = stroll.reply("Ann", "e 4 s")
  _ = stroll.pass(1)
  expect stroll.reply("Ann", "where bob") == "Look for Bob 1 north 3 west."
  expect not stroll.pass(1)[0].contains("@ you")
  expect stroll.reply("Ann", "where bob") == "You last saw Bob 1 north 4 west."
  expect not stroll.pass(2)[0].contains("@ you")
  expect stroll.pass(1)[0].contains("@ you")
  expect stroll.reply("Ann", "where bob") == "You last saw Bob 2 north 6 west."
}

test "where doesn't follow anyone into the mist" {
  var stroll = Stroll(["A..B"])
  _ = stroll.reply("Ann", "pledge bob")
  _ = stroll.reply("Bob", "e 4 s 2")
  _ = stroll.pass(6)
  question = each("where bob", "where")
  expect stroll.reply("Ann", question) == "You last saw Bob 3 east."

  _ = stroll.reply("Ann", "e 4")
  _ = stroll.pass(3)
  expect stroll.reply("Ann", question) == "You last saw Bob right here."
  expect stroll.pass(1)[0].contains("B Bob, 2 south 3 east\n")
  expect stroll.reply("Ann", question) == "Look for Bob 2 south 3 east."
}

test "where says that someone was last seen, until they're in sight again, person or copy" {
  (name, rows) = each<(Text, List<Str>)>(("Bob", ["A..B"]), ("Vera", ["A..V", "B"]))
  var stroll = Stroll(rows)
  _ = stroll.reply("Ann", "pledge {name}")
  if name == "Bob" { _ = stroll.reply("Bob", "e 4") }
  _ = stroll.pass(4, copies: :step(:east))
  expect stroll.reply("Ann", "where") == "You last saw {name} 3 east."

  _ = stroll.reply("Ann", "e 4")
  _ = stroll.pass(3)
  expect stroll.reply("Ann", "where") == "You last saw {name} right here."
  _ = stroll.pass(1)
  expect stroll.reply("Ann", "where") == "Look for {name} 3 east."
}

test "where counts the step that loses someone, but not one that's refused" {
  var stroll = Stroll([".A..B"])
  _ = stroll.reply("Ann", "w 2")
  _ = stroll.reply("Bob", "s")
  expect stroll.pass(2)[0].contains("Bob is lost in the mist.\nThe sand ends there.\n")
  expect stroll.reply("Ann", "where bob") == "You last saw Bob 4 east."
}

test "where alone asks about the figure that I'm pledged to" {
  var stroll = Stroll(["AB", "", "", "V"])
  expect stroll.reply("Ann", "where") == "You're pledged to nobody. Type where NAME."
  for (line, answer) in [
    ("pledge v", "Look for Vera 3 south."),
    ("pledge b", "Look for Bob 1 east."),
    ("doubt b", "You're pledged to nobody. Type where NAME."),
  ] {
    _ = stroll.reply("Ann", line)
    expect stroll.reply("Ann", "where") == answer
  }
}

test "asking where on every beat of a task changes nothing for either of us" {
  var asking = Stroll(["A#B", "V"]), silent = Stroll(["A#B", "V"])
  for name in cast[..2] {
    expect asking.reply(name, "lift") == silent.reply(name, "lift")
  }

  for _ in 0..5 {
    expect asking.reply("Ann", "where bob") == "Look for Bob 2 east."
    expect asking.pass(1) == silent.pass(1)
  }

  expect asking.beach.feats.size == 1
}

test "where agrees with each line beside the map, and asking changes nothing" (
  beats: List<(Action, Action)>,
) {
  rows: List<Str> = ["*A#B", "^..V"]
  var asking = Stroll(rows), silent = Stroll(rows)
  for (ann, bob) in beats.first_items(beats_per_tide) {
    for (name, action) in [("Ann", ann), ("Bob", bob)] {
      expect asking.reply(name, action.word()) == silent.reply(name, action.word())
      for other in ["Ann", "Bob", "Vera"] {
        answer = asking.reply(name, "where {other}")
        picture = asking.reply(name, "look")
        if picture.cut_text("{other.first_bytes(1)} {other}, ").1 is some(caption) {
          expect answer == "Look for {other} {caption.cut('\n').0.cut(',').0}."
        } else if other != name {
          expect answer.starts_with("You last saw {other} ")
        }
      }
    }

    expect asking.pass(1) == silent.pass(1)
  }
}
