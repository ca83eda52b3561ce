// The state that all connections share.
import shared_state { SharedState, Table, Tx }
import tasks
import ./actions { Action }
import ./ballot { Poll, SignedBallot }
import ./ebb { Ebb }
import ./standing { Standing }
import ./tide { beats_per_tide }
import ./view { View }
import ./visitor { Outbox, Visitor }

const gathering_beats = 10  // from the server's start to its first tide
const ebb_beats = 20
const warning_beats = 15

const output_added = tasks.Notify.new()

pub shared port Shared = SharedState<Shore>

// This is never sent to a player.
pub type VisitorId = distinct Int

pub type Shore {
  pub readonly beat: Duration,
  pub readonly beats_to_flood: Int = gathering_beats,
  visitors: Table<VisitorId, Visitor> = Table(),
  left_behind: Table<VisitorId, SignedBallot> = Table(),  // by those who left in this tide
  arrivals: Int = 0,
}
  claim every id: VisitorId {
    if @visitors.has(id) { Int(id) <= @arrivals }
  }

// Those who play a tide, in the order of their seats.
pub type Party = List<VisitorId>
  where every later in 0..it.size {
    every earlier in 0..later { it[earlier] != it[later] }
  }

// What the tide can tell a party. There's a view for each seat.
type News =
  | flood(number: Int, views: [View])
  | beat(views: [View], warning: Text?)
  | ebb(Frozen<Ebb>, Poll, Standing)
  | called_off

pub spec fn Shore.visitor(self, id: VisitorId) -> Visitor? { @visitors.get(id) }

spec fn only_affects(before: Shore, after: Shore, ids: [VisitorId]) -> Bool {
  after.beat == before.beat and every id: VisitorId {
    ids.has(id) or identical(after.visitor(id), before.visitor(id))
  }
}

fn Shore.visit_tables(edit self, edit tables: shared_state.Visitor) {
  @visitors.visit(edit tables)
  @left_behind.visit(edit tables)
}

pub fn new(beat: Duration) -> SharedState<Shore> {
  shared_state.new(Shore { beat }, Shore.visit_tables)
}

// What a visitor's connection waits on for more output.
pub fn output_for(id: VisitorId) -> tasks.Notify { output_added.derive(Int(id)) }

fn in_words(time: Duration) -> Text { time.seconds().with_noun("second", "seconds") }

fn forecast(beat: Duration, beats_to_flood: Int) -> Text {
  "The next tide is due in {in_words(beat * beats_to_flood)}."
}

fn warning(beat: Duration, beats_left: Int) -> Text? {
  if beats_left != warning_beats { return none }
  "The tide is turning. It ebbs in {in_words(beat * beats_left)}."
}

// ## For connections

pub fn Shore.arrive(edit self) -> VisitorId {
  claim (old self).visitor(result) is none and only_affects(old self, self, [result])

  @arrivals += 1
  id = VisitorId(@arrivals)
  var visitor = Visitor()
  visitor.tell(forecast(@beat, @beats_to_flood))
  @visitors.put(id, visitor)
  id
}

pub fn Shore.leave(edit self, id: VisitorId) {
  // **Pledges.** Leaving changes nobody's guesses or pledge, not even the leaver's.
  claim every owner: VisitorId {
    if (old self).ballot_of(owner) is some(signed) { identical(@ballot_of(owner), some(signed)) }
  }

  if @ballot_of(id) is some(signed) { @left_behind.put(id, signed) }
  @visitors.remove(id)
}

pub fn Shore.obey(edit self, id: VisitorId, line: Str) {
  // **Seats.** A line is obeyed by the visitor who typed it, from what that visitor knows.
  claim only_affects(old self, self, [id])
  claim (old self).visitor(id) is some(was) and identical(@visitor(id), some(after_line(was, line)))

  @visitors.at_to_edit(id).obey(line)
}

pub fn Shore.has_output(self, id: VisitorId) -> Bool { @visitors.at(id).has_output() }

pub fn Shore.take_outbox(edit self, id: VisitorId) -> Outbox {
  claim result == (old self).visitor(id)?.unsent() and only_affects(old self, self, [id])

  @visitors.at_to_edit(id).take_outbox()
}

// ## For the tide

// Lets a beat of low water pass, and returns whether the tide is due. It's due even if nobody is
// here, since a tide that waited for someone would tell them that they're alone. The count stops at
// 1, which is the forecast for anyone who comes while a tide waits to be saved.
pub fn Shore.count_down(edit self) -> Bool {
  if @beats_to_flood <= 1 { return true }
  @beats_to_flood -= 1
  false
}

pub fn Shore.everyone(self) -> Party {
  claim every id: VisitorId { result.has(id) == (@visitor(id) is not none) }

  @visitors.keys()
}

// Puts off a tide that's due, until after another low water.
pub fn Shore.hold_back(edit self, edit tx: Tx) {
  claim has_begun_low_water(old self, self, [])

  @begin_low_water(edit tx)
}

pub fn Shore.flood(edit self, edit tx: Tx, number: Int, party: Party, views: [View]) {
  claim was_announced(old self, self, party, :flood(number, views))
  claim sees_by_seat(self, party, views)

  @beats_to_flood = beats_per_tide + ebb_beats
  @announce(edit tx, party, :flood(number, views))
}

// A choice is none for someone who has left.
pub fn Shore.take_choices(edit self, party: Party) -> List<Action?> {
  // **Seats.** The choice for a seat is the next in its own visitor's plan.
  claim result.size == party.size and only_affects(old self, self, party)
  claim every seat, id in party {
    has_given(result[seat], (old self).visitor(id), @visitor(id))
  }

  var choices = List<Action?>()
  for turn, id in party {
    invariant choices.size == turn and only_affects(old self, self, party[..turn])
    invariant every seat in 0..turn {
      has_given(choices[seat], (old self).visitor(party[seat]), @visitor(party[seat]))
    }

    choices.push(@take_choice(id))
  }

  choices
}

fn Shore.take_choice(edit self, id: VisitorId) -> Action? {
  edit visitor = @visitors.get_to_edit(id) else return none
  visitor.take_choice()
}

pub fn Shore.show(edit self, edit tx: Tx, party: Party, views: [View], beats_left: Int) {
  claim was_announced(old self, self, party, :beat(views, warning(@beat, beats_left)))
  claim sees_by_seat(self, party, views)

  @beats_to_flood = beats_left + ebb_beats
  @announce(edit tx, party, :beat(views, warning(@beat, beats_left)))
}

pub fn Shore.ebb(edit self, edit tx: Tx, party: Party, revealed: Frozen<Ebb>) {
  claim has_begun_low_water(old self, self, party)

  // **Standing.** Everyone's ebb is worked out from the same ballots, and has the same standing.
  claim before Visitor.ebb(_, unmasked, ballots, ranked) {
    unmasked.value == revealed.value
      and identical(ballots, (old self).poll(party))
      and last Standing.new(truths, counted) returned made
      and truths == revealed.value
      and identical(counted, ballots)
      and made == ranked
  }

  poll = @poll(party)
  @announce(edit tx, party, :ebb(revealed, poll, Standing(revealed.value, poll)))
  @begin_low_water(edit tx)
}

fn Shore.poll(self, party: Party) -> Poll {
  // **Seats.** What counts under my name is my own ballot, given that nobody else has that name.
  claim every id in party {
    if @ballot_of(id) is some(signed)
        and every other in party { other == id or @ballot_of(other)?.name != signed.name } {
      identical(result.ballots.get(signed.name), some(signed.ballot))
    }
  }

  var poll = Poll {}
  for id in party {
    if @ballot_of(id) is some(signed) { poll.ballots[signed.name] = signed.ballot }
  }

  poll
}

fn Shore.ballot_of(self, id: VisitorId) -> SignedBallot? {
  visitor = @visitors.get(id) else return @left_behind.get(id)
  visitor.ballot()
}

// Ends a tide that a fault has stopped.
pub fn Shore.call_off(edit self, edit tx: Tx, party: Party) {
  claim has_begun_low_water(old self, self, party)

  @announce(edit tx, party, :called_off)
  @begin_low_water(edit tx)
}

fn Shore.begin_low_water(edit self, edit tx: Tx) {
  claim has_begun_low_water(old self, self, [])

  @left_behind = Table()
  @beats_to_flood = ebb_beats
  notice = forecast(@beat, ebb_beats)
  everyone = @everyone()
  for turn, id in everyone {
    invariant every index in 0..turn {
      has_heard(notice, (old self).visitor(everyone[index]), @visitor(everyone[index]))
    }

    invariant only_affects(old self, self, everyone[..turn])

    @visitors.at_to_edit(id).tell(notice)
    tx.wake_all(output_for(id))
  }
}

// Tells those of the party who are still here, and wakes their connections.
fn Shore.announce(edit self, edit tx: Tx, party: Party, news: News) {
  claim was_announced(old self, self, party, news)

  for turn, id in party {
    invariant was_announced(old self, self, party[..turn], news)

    edit visitor = @visitors.get_to_edit(id) else continue
    hear(edit visitor, turn, news)
    tx.wake_all(output_for(id))
  }
}

fn hear(edit visitor: Visitor, seat: Size, news: News) {
  match news {
    :flood(number, views) => visitor.flood(number, views[seat])
    :beat(views, notice) => {
      visitor.show(views[seat])
      if notice is some(text) { visitor.tell(text) }
    }
    :ebb(revealed, poll, standing) => visitor.ebb(revealed, poll, standing)
    :called_off => visitor.call_off()
  }
}

// ## For claims, which can't call a method that edits

fn after_line(take visitor: Visitor, line: Str) -> Visitor {
  visitor.obey(line)
  visitor
}

fn after_choice(take visitor: Visitor) -> Visitor? {
  _ = visitor.take_choice()
  visitor
}

fn after_news(take visitor: Visitor, seat: Int, news: News) -> Visitor? {
  hear(edit visitor, seat, news)
  visitor
}

spec fn has_heard(notice: Str, before: Visitor?, after: Visitor?) -> Bool {
  was = before else return after is none
  after is some(now) and now.was_told(was, notice)
}

// Those who weren't in the party are told the forecast, and nothing else.
spec fn has_begun_low_water(before: Shore, after: Shore, party: [VisitorId]) -> Bool {
  after.beat == before.beat and after.beats_to_flood == ebb_beats and every id: VisitorId {
    party.has(id)
      or has_heard(forecast(after.beat, ebb_beats), before.visitor(id), after.visitor(id))
  }
}

spec fn has_given(choice: Action?, before: Visitor?, after: Visitor?) -> Bool {
  was = before else return choice is none and after is none
  choice == (was.plan().first() else :rest)
    and after is not none
    and identical(after, after_choice(was))
}

// Each of these visitors who is still here has heard it from their own seat, and nobody else has.
spec fn was_announced(before: Shore, after: Shore, party: [VisitorId], news: News) -> Bool {
  only_affects(before, after, party) and every seat, id in party {
    if before.visitor(id) is some(was) {
      after.visitor(id) is not none and identical(after.visitor(id), after_news(was, seat, news))
    } else {
      after.visitor(id) is none
    }
  }
}

// **Seats.** Each visitor's screen is drawn from the view for their own seat.
spec fn sees_by_seat(shore: Shore, party: [VisitorId], views: [View]) -> Bool {
  every seat, id in party {
    if shore.visitor(id) is some(visitor) { seat < views.size and visitor.seen() == views[seat] }
  }
}
