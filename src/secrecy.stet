// Proves that nothing I'm sent before the ebb depends on which of the others are copies, on who
// else is connected, or on their guesses and pledges. Nothing calls this code.
//
// It compares two worlds, which look alike to me and may differ in everything else. There's a
// function for each thing that talk.stet and moon.stet do to the shore, which shows that the worlds
// look alike afterward too. Add one here whenever you add one there.
import shared_state { Tx }
import ./ebb { Ebb }
import ./memory { Memory }
import ./names { Batch }
import ./shore { Party, Shore, VisitorId }
import ./tide { Headcount, Luck, Tide }
import ./view { View }

pub data World { shore: Shore, me: VisitorId }

// My visitor includes my outbox, which is all that I'm sent.
spec fn look_alike(a: World, b: World) -> Bool {
  keep_time(a.shore, b.shore)
    and identical(a.shore.visitor(a.me), b.shore.visitor(b.me))
    and a.shore.visitor(a.me) is not none
}

spec fn keep_time(a: Shore, b: Shore) -> Bool {
  a.beat == b.beat and a.beats_to_flood == b.beats_to_flood
}

// ## What connections do

pub fn my_welcome_is_the_same(take a: Shore, take b: Shore) -> ProofOnly<Bool> fails nothing {
  proved require keep_time(a, b)
  claim result

  (me_in_a, me_in_b) = (a.arrive(), b.arrive())
  proof_only(look_alike(World { shore: a, me: me_in_a }, World { shore: b, me: me_in_b }))
}

pub fn my_lines_get_the_same_replies(edit a: World, edit b: World, line: Str) fails nothing {
  proved require look_alike(a, b)
  claim look_alike(a, b)

  a.shore.obey(a.me, line)
  b.shore.obey(b.me, line)
}

pub fn i_am_sent_the_same(edit a: World, edit b: World) -> Bool fails nothing {
  proved require look_alike(a, b)
  claim result and look_alike(a, b)

  a.shore.has_output(a.me) == b.shore.has_output(b.me)
    and a.shore.take_outbox(a.me) == b.shore.take_outbox(b.me)
}

pub type Doing = arrive | leave | type_line(Text) | read_output

pub fn other_connections_go_unnoticed(edit world: World, other: VisitorId, doing: Doing)
    fails nothing {
  proved require other != world.me and world.shore.visitor(world.me) is not none
  claim look_alike(old world, world)

  match doing {
    :arrive => _ = world.shore.arrive()
    :leave => world.shore.leave(other)
    :type_line(line) => world.shore.obey(other, line)
    :read_output => _ = world.shore.take_outbox(other)
  }
}

// ## A tide that I play

pub fn my_tide_comes_at_the_same_beat(edit a: World, edit b: World) -> Bool fails nothing {
  proved require look_alike(a, b)
  claim result and look_alike(a, b)

  a.shore.count_down() == b.shore.count_down()
    and a.shore.everyone().has(a.me)
    and b.shore.everyone().has(b.me)
}

// The beach is the same for 1 to 5 people, for 6 to 10, and so on.
pub proof fn the_beach_is_the_same(
  people: (Headcount, Headcount),
  batch: Batch,
  memory: (Memory, Memory),
  luck: (Luck, Luck),
) {
  require (people.0 - 1) / 5 == (people.1 - 1) / 5 and luck.0.scenery == luck.1.scenery
  claim if Tide(people.0, batch, memory.0, luck.0) returns a
      and Tide(people.1, batch, memory.1, luck.1) returns b {
    identical(a.beach, b.beach) and a.beats_left == b.beats_left
  }
}

// A world in which a tide is in, and I have this seat.
pub data Game { world: World, tide: Tide, party: Party, seat: Size }

// I'm the same figure on the same beach. Any of the others may be a person in one and a copy in the
// other.
spec fn play_alike(a: Game, b: Game) -> Bool {
  look_alike(a.world, b.world)
    and identical(a.tide.beach, b.tide.beach)
    and a.tide.beats_left == b.tide.beats_left
    and a.party.get(a.seat) == a.world.me
    and b.party.get(b.seat) == b.world.me
    and a.tide.people().get(a.seat) is some(figure)
    and b.tide.people().get(b.seat) == figure
}

pub fn the_flood_looks_the_same(edit a: Game, edit b: Game, edit tx: Tx, number: Int)
    fails nothing {
  proved require play_alike(a, b)
  claim play_alike(a, b)

  a.world.shore.flood(edit tx, number, a.party, a.tide.views())
  b.world.shore.flood(edit tx, number, b.party, b.tide.views())
}

// **Secrecy.** If the figures try the same things, it makes no difference to me who is behind them.
pub fn each_beat_looks_the_same(edit a: Game, edit b: Game, edit tx: Tx) fails nothing {
  proved require play_alike(a, b)
  claim if a.tide.tried == b.tide.tried { play_alike(a, b) }

  a.play_beat(edit tx)
  b.play_beat(edit tx)

  // I'm shown the same view. Without this, the proof takes a long search.
  prove if a.tide.tried == b.tide.tried {
    identical(a.tide.beach, b.tide.beach)
      and a.world.shore.visitor(a.world.me)?.seen() == b.world.shore.visitor(b.world.me)?.seen()
  }
}

fn Game.play_beat(edit self, edit tx: Tx) {
  @tide.advance(@world.shore.take_choices(@party))
  @world.shore.show(edit tx, @party, @tide.views(), @tide.beats_left)
}

// ## A tide that I wait out

pub type Stage = low_water | hold_back | flood(number: Int) | beat(beats_left: Int) | ebb | call_off

// All that's hidden from someone on the dunes.
pub data Unseen { party: Party, views: List<View>, revealed: Frozen<Ebb> }

// This holds before I arrive too, so the forecast in my welcome doesn't say who has been playing.
pub fn the_wait_is_the_same(
  edit a: World,
  edit b: World,
  edit tx: Tx,
  stage: Stage,
  unseen: (Unseen, Unseen),
) fails nothing {
  proved require keep_time(a.shore, b.shore)
  proved require not unseen.0.party.has(a.me) and not unseen.1.party.has(b.me)
  claim keep_time(a.shore, b.shore)
  claim if look_alike(old a, old b) { look_alike(a, b) }

  pass(edit a.shore, edit tx, stage, unseen.0)
  pass(edit b.shore, edit tx, stage, unseen.1)
}

fn pass(edit shore: Shore, edit tx: Tx, stage: Stage, unseen: Unseen) {
  match stage {
    :low_water => _ = shore.count_down()
    :hold_back => shore.hold_back(edit tx)
    :flood(number) => shore.flood(edit tx, number, unseen.party, unseen.views)
    :beat(beats_left) => {
      _ = shore.take_choices(unseen.party)
      shore.show(edit tx, unseen.party, unseen.views, beats_left)
    }
    :ebb => shore.ebb(edit tx, unseen.party, unseen.revealed)
    :call_off => shore.call_off(edit tx, unseen.party)
  }
}
