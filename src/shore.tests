import ./beach { Beach }
import ./ebb { Unmasked }
import ./sand { Spot }
import ./staging { cast, first_season, huddle, memory_of_only, stage }
import ./tide { Luck, Tide }

// A shore, for which a test plays the parts of the connections and the moon. Visitors go by names
// that the test gives them. It can host a real Tide, or a staged beach, on which each visitor plays
// the figure that has their name and the other figures are copies.
pub type Rig {
  shore: Shore = Shore { beat: 1s },
  ids: Map<Text, VisitorId> = Map(),
  pub readonly seated: List<Text> = [],

  pub readonly beach: Beach = huddle([]),  // the staged one
  pub figures: List<Unmasked> = [],        // for its ebb, where a test may add shells or tasks
}

pub fn Rig.empty() -> Rig { Rig {} }

// Starts a tide on a staged beach, on which the first few of the cast are people.
pub fn Rig.new(beach: Beach, people: Size) -> Rig {
  var rig = Rig.empty()
  seated = cast[..people].reversed()  // The seats aren't in the order of the figures.
  for name in seated { rig.arrive(name) }
  rig.flood_staged(beach, seated)
  _ = rig.sent_to_party()
  rig
}

// ## The rig's connections

pub fn Rig.arrive(edit self, name: Text) { @ids[name] = @shore.arrive() }

pub fn Rig.leave(edit self, name: Text) { @shore.leave(@ids[name]) }

pub fn Rig.is_here(self, name: Text) -> Bool { @shore.visitors.has(@ids[name]) }

pub fn Rig.obey(edit self, name: Text, lines: [Text]) {
  for line in lines { @shore.obey(@ids[name], line) }
}

// Empties a visitor's outbox.
pub fn Rig.sent_to(edit self, name: Text) -> Text {
  outbox = @shore.take_outbox(@ids[name])
  expect not outbox.is_last
  outbox.text
}

pub fn Rig.reply(edit self, name: Text, line: Text) -> Text {
  @obey(name, [line])
  @sent_to(name).trim_end()
}

fn Rig.sent_to_party(edit self) -> Map<Text, Text> {
  here = @seated.filter(name => @is_here(name))
  Map.of(here, name => (name, @sent_to(name)))
}

// ## The rig's tides

fn Rig.party(self) -> Party { @seated.map(name => @ids[name]) }

pub fn Rig.count_down(edit self) -> Bool { @shore.count_down() }

pub fn Rig.flood(edit self, number: Int, seated: [Text], views: [View]) {
  var tx = Tx.for_test()
  @seated = seated
  @shore.flood(edit tx, number, @party(), views)
}

fn Rig.show(edit self, views: [View], beats_left: Int) {
  var tx = Tx.for_test()
  @shore.show(edit tx, @party(), views, beats_left)
}

// Plays all the beats of a real tide.
pub fn Rig.host(edit self, edit current: Tide, before_beat: fn(edit Rig, Tide)) {
  while current.beats_left > 0 {
    before_beat(edit self, current)
    current.advance(@shore.take_choices(@party()))
    @show(current.views(), current.beats_left)
  }
}

// Returns what the ebb tells each of the party who is still here.
pub fn Rig.ebb(edit self, revealed: Ebb) -> Map<Text, Text> {
  var tx = Tx.for_test()
  _ = @sent_to_party()
  @shore.ebb(edit tx, @party(), Frozen.of(revealed))
  expect @shore.left_behind.is_empty()
  @sent_to_party()
}

pub fn Rig.call_off(edit self) {
  var tx = Tx.for_test()
  @shore.call_off(edit tx, @party())
  expect @shore.left_behind.is_empty()
}

// ## The rig's staged beach

pub fn Rig.flood_staged(edit self, beach: Beach, seated: [Text]) {
  @beach = beach
  @figures = beach.figures.map(figure => Unmasked {
    name: figure.name,
    truth: if seated.has(figure.name) { :person } else { :mimic([]) },
  })

  @flood(1, seated, views_of(seated, beach))
}

fn views_of(names: [Text], beach: Beach) -> List<View> {
  names.map(name => {
    index = beach.figures.find_where(figure => figure.name == name) else panic("no such figure")
    View(beach, index)
  })
}

// Returns what each person is sent in these beats, in which any copy does as `copies` says.
pub fn Rig.pass(edit self, beats: Int, copies: Action = :rest) -> Map<Text, Text> {
  for _ in 0..beats {
    choices = @shore.take_choices(@party())
    attempts = @beach.figures.map(figure => {
      seat = @seated.find(figure.name) else return copies
      choices[seat] else :rest
    })

    @beach.advance(attempts)
    @show(views_of(@seated, @beach), beats_per_tide - @beach.beat)
  }

  @sent_to_party()
}

pub fn Rig.ebb_staged(edit self) -> Map<Text, Text> { @ebb(Ebb { tide: 1, figures: @figures }) }

// ## Whole tides

test "a tide that's called off sends its party back to wait for the next" {
  var rig = Rig(stage(["A"]), people: 1)
  rig.call_off()
  rig.obey("Ann", ["look"])
  expect rig.sent_to("Ann").ends_with("waiting for the tide.\n")

  for _ in 1..ebb_beats { expect not rig.count_down() }
  expect rig.count_down() and rig.shore.everyone() == [rig.ids["Ann"]]
}

fn first_boulder(current: Tide) -> Spot {
  for x in 0..sand.stretch_width {
    for y in 0..sand.depth {
      if current.beach.ground.at(Spot { x, y }) == :boulder { return Spot { x, y } }
    }
  }

  panic("there's no boulder")
}

fn route(from: Spot, to: Spot) -> Text {
  across = if to.x > from.x { "e " } else { "w " }
  down = if to.y > from.y { "s " } else { "n " }
  across.repeat((to.x - from.x).abs()) + down.repeat((to.y - from.y).abs())
}

test "two people who find each other are paid at each ebb" {
  var rig = Rig.empty()
  players: List<Text> = ["truster", "doubter"]
  for player in players { rig.arrive(player) }
  for number in 1..=2 {
    luck = Luck { scenery: u64(number), secrets: 1 }
    var current = Tide(2, first_season.batch_for(number), memory_of_only(:rest), luck)
    rig.flood(number, players, current.views())
    given = current.views().map(seen => seen.me.name)
    for seat, player in players {
      me = current.beach.figures.first_where(figure => figure.name == given[seat])
        else panic("each seat has a figure")
      rig.obey(player, [route(me.at, first_boulder(current)) + "lift"])
    }

    rig.host(edit current, (_, _) => {})
    rig.obey("truster", ["trust {given[1]}"])
    rig.obey("doubter", ["doubt {given[0]}"])
    told = rig.ebb(current.ebb(number).0)
    expect told["truster"].contains("score is 18, which makes {18 * number} ")
    expect told["doubter"].contains("score is 1, which makes {number} ")
  }
}
